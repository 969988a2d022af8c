// The most power that each hour of the day can draw, against the inverter's two limits.
import ../words
import ../state/answers
import ../state/edits
import ../state/home

pub view PowerBars() {
  live inverter = home.equipment.inverter
  live most = max(answers.draws.map(it => it.starting).max() else 0, max(@inverter.surge_limit, 1))

  fn percent(watts: Int) -> F64 { F64(watts) * 100.0 / F64(@most) }

  <div class="power-chart">
    <div class="limit-labels">
      <span class="surge-label" style.bottom="{percent(@inverter.surge_limit)}%">
        "Surge limit {words.watts(@inverter.surge_limit)}"
      </span>
      <span class="running-label" style.bottom="{percent(@inverter.running_limit)}%">
        "Running limit {words.watts(@inverter.running_limit)}"
      </span>
    </div>
    <div class="power-bars" role="group" aria-label="The most power drawn in each hour">
      // For the keyboard, the same figures are in the table of hours.
      for hour, draw in answers.draws key hour {
        figures = "{words.clock(hour)}: {words.watts(draw.running)} running, {words.watts(draw.starting)} starting"
        <div
          class="hour"
          class.overloaded={answers.as_it_stands.overloaded_hours.has(hour)}
          role="img"
          aria-label={figures}
          data-tip={figures}
        >
          <div class="starting" style.height="{percent(draw.starting)}%"></div>
          <div class="running" style.height="{percent(draw.running)}%"></div>
        </div>
      }
      <div class="limit surge-limit" style.bottom="{percent(@inverter.surge_limit)}%"></div>
      <div class="limit running-limit" style.bottom="{percent(@inverter.running_limit)}%"></div>
    </div>
  </div>
}

pub view PowerKey() {
  <div class="power-key">
    <h3>"Power, if it all runs at once"</h3>
    <p><i class="running"></i> "Running" <i class="starting"></i> "Starting surge"</p>
    <label>
      <input
        type="checkbox"
        checked={home.starts == :together}
        on.change={edits.set_motor_starts(if checked { :together } else { :one_at_a_time })}
      />
      "Start every motor together"
    </label>
  </div>
}
