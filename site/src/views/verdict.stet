// The top of the page, for the plan as it stands: whether the energy lasts, any warnings, and
// whether the inverter can carry it.
import icons { Icon }
import ./warnings
import ../words
import ../state/answers
import ../state/home

live forecast = answers.as_it_stands.forecast

pub view Verdict() {
  <div class="verdict" role="status">
    if @forecast.runs_out_after() is some(minutes) {
      <RunsOut minutes={minutes}/>
    } else {
      <Lasts/>
    }
    for warning in warnings.due_for(answers.as_it_stands) { <p class="alert warning">{warning}</p> }
    <PowerCheck/>
  </div>
}

pub view AdviceLink() {
  if not answers.advice.steps.is_empty() {
    <a class="button primary" href="#switch-off">
      "See the {answers.advice.steps.size.with_noun("thing", "things")} to switch off"
      <Icon name={icons.arrow_down}/>
    </a>
  }
}

view RunsOut(minutes: Int) {
  <h2>"The power runs out " <em class="bad">{words.moment(home.outage, minutes)}</em></h2>
  <p class="energy-check">
    "That’s {words.duration(minutes)} into the outage. "
    "The house goes short in {@forecast.dark_hours()} of its {home.outage.hour_count()} hours."
  </p>
}

view Lasts() {
  live lowest = @forecast.percent(@forecast.lowest())

  if answers.overloads.is_empty() {
    <h2>"The power lasts " <em class="good">"the whole outage"</em></h2>
  } else {
    <h2>"There’s enough energy, but " <em class="bad">"too much is on at once"</em></h2>
  }
  <p class="energy-check">
    "The battery’s lowest point is {@lowest}%, and its reserve is {home.equipment.reserve_percent}%."
  </p>
}

view PowerCheck() {
  if not answers.overloads.is_empty() {
    <p class="power-check bad">
      <Icon name={icons.triangle_alert}/>
      "The inverter could overload and cut out: {words.hours(answers.as_it_stands.overloaded_hours)}."
    </p>
  } else if answers.as_it_stands.risky_restart is none {
    <p class="power-check good">
      <Icon name={icons.circle_check}/>
      "The inverter can run and start everything that’s on."
    </p>
  }
}
