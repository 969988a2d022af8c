// The card that shows the home's system, with sliders for its charge and its reserve.
import icons { Icon }
import ./daily_top_up { DailyTopUp }
import ./equipment_form { EquipmentForm }
import ./percent_slider { PercentSlider }
import ../words
import ../state/answers
import ../state/home

pub view SystemCard() {
  var is_editing = false
  live equipment = home.equipment
  live refills = if home.daily_top_up is none { "sun" } else { "sun or top-up" }

  <section class="panel system" aria-labelledby="system-title">
    <header>
      <h2 id="system-title">"Your system"</h2>
      <button class="small" aria-label="Change your system" on.click={@is_editing = true}>
        <Icon name={icons.pencil}/> "Change"
      </button>
    </header>
    <House/>
    <dl>
      <div><dt>"Solar panels"</dt> <dd>"{words.kilo(@equipment.panels)} kW"</dd></div>
      <div><dt>"Battery"</dt> <dd>"{words.kilo(@equipment.capacity)} kWh"</dd></div>
      <div><dt>"Running limit"</dt> <dd>{words.watts(@equipment.inverter.running_limit)}</dd></div>
      <div><dt>"Surge limit"</dt> <dd>{words.watts(@equipment.inverter.surge_limit)}</dd></div>
    </dl>
    <PercentSlider slider={:charge}/>
    <PercentSlider slider={:reserve}/>
    <p class="muted">
      "That leaves {words.watt_hours(answers.as_it_stands.forecast.start.usable())} to use, before any {@refills}."
    </p>
    <DailyTopUp/>
  </section>
  if @is_editing { <EquipmentForm on.close={@is_editing = false}/> }
}

// Its windows are lit if the plan works, and its battery is as full as the real one.
view House() {
  live works =
    answers.as_it_stands.forecast.runs_out_after() is none and answers.overloads.is_empty()
  live level = F64(home.equipment.charge_percent) * 0.44

  <svg viewBox="0 0 290 128" aria-hidden="true" class.lit={@works}>
    <path class="wall" d="M150 8h14v20h-14zM36 66h148v58H36z"/>
    <path class="roof" d="M20 70 50 18h120l30 52z"/>
    if home.equipment.panels > 0 {
      <path class="panels" d="M44 61 62 27h96l18 34zM53 44h114M86 27l-9 34M110 27v34M134 27l9 34"/>
    }
    <path class="roof" d="M98 84h24v40H98z"/>
    <path class="window" d="M52 84h30v24H52zM67 84v24M138 84h30v24h-30zM153 84v24"/>
    <path class="outline" d="M2 124h286M184 104h44M240 66h12"/>
    <rect class="outline" x="228" y="70" width="36" height="54" rx="6"/>
    <rect class="level" x="233" y={119.0 - @level} width="26" height={@level} rx="2"/>
  </svg>
}
