// The two answers at the top of the page: does the energy last, and can the inverter carry it?
import icons { Icon }
import ../words
import ../rules/restart { Restart }
import ../state/home

pub view Verdict() {
  <div class="verdict" role="status">
    if home.forecast.runs_out_after() is some(minutes) {
      <RunsOut minutes={minutes}/>
    } else {
      <Lasts/>
    }
    if home.first_close_call is some(elapsed) {
      <p class="alert warning"><CloseCall elapsed={elapsed}/></p>
    }
    if home.risky_restart is some(restart) {
      <p class="alert warning"><RiskyRestart restart={restart}/></p>
    }
    <PowerCheck/>
  </div>
}

pub view CloseCall(elapsed: Size) {
  "It’s a close call {words.moment(home.outage, elapsed * 60)}: "
  "a short burst of use in that hour could take the battery down to its reserve and cut the power."
}

pub view RiskyRestart(restart: Restart) {
  "When the power comes back {words.moment(home.outage, restart.elapsed * 60)}, "
  "the motors starting together could draw {words.watts(restart.watts)}, "
  "over the {words.watts(home.equipment.inverter.surge_limit)} surge limit. "
  "Start them one at a time."
}

pub view AdviceLink() {
  if not home.advised.steps.is_empty() {
    <a class="button primary" href="#switch-off">
      "See the {home.advised.steps.size.with_noun("thing", "things")} to switch off"
      <Icon name={icons.arrow_down}/>
    </a>
  }
}

view RunsOut(minutes: Int) {
  <h2>"The power runs out " <em class="bad">{words.moment(home.outage, minutes)}</em></h2>
  <p class="energy-check">
    "That’s {words.duration(minutes)} into the outage. "
    "The house goes short in {home.forecast.dark_hours()} of its {home.outage.hour_count()} hours."
  </p>
}

view Lasts() {
  live lowest = home.forecast.percent(home.forecast.lowest())

  if home.overloads.is_empty() {
    <h2>"The power lasts " <em class="good">"the whole outage"</em></h2>
  } else {
    <h2>"There’s enough energy, but " <em class="bad">"too much is on at once"</em></h2>
  }
  <p class="energy-check">
    "The battery’s lowest point is {@lowest}%, and its reserve is {home.equipment.reserve_percent}%."
  </p>
}

view PowerCheck() {
  if not home.overloads.is_empty() {
    <p class="power-check bad">
      <Icon name={icons.triangle_alert}/>
      "The inverter could overload and cut out: {words.hours(home.overloaded_hours)}."
    </p>
  } else if home.risky_restart is none {
    <p class="power-check good">
      <Icon name={icons.circle_check}/>
      "The inverter can run and start everything that’s on."
    </p>
  }
}
