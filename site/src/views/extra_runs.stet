// When something that's switched off can still run, and the margin that this has to leave.
import ./system { PercentSlider }
import ../home
import ../words
import ../rules/extra_hours { Run }
import ../rules/plan { max_margin }

pub view ExtraHours() {
  if not home.is_anything_off { return }
  <section class="panel" id="extra-hours" aria-labelledby="extra-hours-title">
    <hgroup>
      <h2 id="extra-hours-title">"Extra hours"</h2>
      <p>
        "With the list followed, what’s off can still run at these times. "
        "Skip one if the battery’s gauge is lower as it begins."
      </p>
    </hgroup>
    <div>
      <PercentSlider
        label="Margin for extra hours"
        percent={home.margin_percent}
        highest={max_margin}
        on.slide={home.slide(plan => plan.supply.margin_percent = value)}
      />
      <small class="muted">"How much of the battery they leave above its reserve."</small>
    </div>
    <Runs/>
  </section>
}

pub view Runs() {
  if home.extra_runs.is_empty() { <p class="no-runs">"No extra hours fit."</p> }
  for date in 0..home.outage.date_count() { <Day date={date}/> }
}

view Day(date: Size) {
  live runs = home.extra_runs.filter(it => home.outage.date_at(it.start) == date)

  if @runs.is_empty() { return }
  <div class="day">
    <h3>{words.day(home.outage, date)}</h3>
    <ul>
      for run in @runs key (run.start, run.appliance.id) { <RunRow run={run}/> }
    </ul>
  </div>
}

// It reads as one sentence, whose parts are lined up with those of the other rows.
view RunRow(run: Run) {
  <li class="run">
    <b>"{run.appliance.name}:"</b>
    " "
    <span class="when">
      "{words.moment(home.outage, run.start * 60)} for {run.hours.with_noun("hour", "hours")},"
      if run.appliance.minutes < 60 {
        " " <span class="minutes">"about {run.appliance.minutes} min an hour,"</span>
      }
    </span>
    " "
    <span class="gauge">"if the battery shows at least " <b>"{run.gauge}%"</b> "."</span>
  </li>
}
