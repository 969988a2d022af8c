// When something that's switched off can still run, and the margin that this has to leave.
import ./percent_slider { PercentSlider }
import ../words
import ../rules/extra_hours/extra_hours { Run }
import ../state/answers
import ../state/home

// A week of 100 appliances can have 8,400 runs, and drawing them all would slow every edit. So past
// this many, the page's list scrolls in a box, and only the rows in view are drawn. The printout's
// can't do that, since it's hidden until it's printed, and would come out blank.
const most_drawn_at_once = 50

pub view ExtraHours() {
  if not answers.is_anything_off { return }
  <section class="panel" id="extra-hours" aria-labelledby="extra-hours-title">
    <hgroup>
      <h2 id="extra-hours-title">"Extra hours"</h2>
      <p>
        "With the list followed, what’s off can still run at these times. "
        "Skip one if the battery’s gauge is lower as it begins."
      </p>
    </hgroup>
    <div>
      <PercentSlider slider={:margin}/>
      <small class="muted">"How much of the battery they leave above its reserve."</small>
    </div>
    <Runs scrolls={answers.extra_runs.size > most_drawn_at_once}/>
  </section>
}

pub view Runs(scrolls: Bool = false) {
  if answers.extra_runs.is_empty() {
    <p class="no-runs">"No extra hours fit."</p>
  } else {
    <div
      class="runs"
      class.long={scrolls}
      role="group"
      aria-label="Runs"
      tabindex={if scrolls { 0 } else { none }}
    >
      for date in 0..home.outage.date_count() { <Day date={date} scrolls={scrolls}/> }
    </div>
  }
}

view Day(date: Size, scrolls: Bool) {
  live runs = answers.extra_runs.filter(it => home.outage.date_at(it.start) == date)

  if @runs.is_empty() { return }
  <div class="day">
    <h3>{words.day(home.outage, date)}</h3>
    <ul>
      if scrolls {
        for run in @runs key (run.start, run.appliance.id) row_height 90 { <RunRow run={run}/> }
      } else {
        for run in @runs key (run.start, run.appliance.id) { <RunRow run={run}/> }
      }
    </ul>
  </div>
}

// It reads as one sentence, whose parts are lined up with those of the other rows.
view RunRow(run: Run) {
  <li class="run">
    <b>"{run.appliance.name}:"</b>
    " "
    <span class="when">
      "{words.moment(home.outage, run.start * 60)} for {run.hours.with_noun("hour", "hours")},"
      if run.appliance.minutes < 60 {
        " " <span class="minutes">"about {run.appliance.minutes} min an hour,"</span>
      }
    </span>
    " "
    <span class="gauge">
      "if the battery shows at least " <b>"{run.gauge}%"</b>
      {if run.is_after_top_up { " after the top-up." } else { "." }}
    </span>
  </li>
}
