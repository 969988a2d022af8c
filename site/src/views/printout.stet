// The sheet that's printed in place of the page, for when there's no power to look at a screen.
import ./extra_runs { Runs }
import ./switch_off { Outcome }
import ../words
import ../state/answers
import ../state/home

pub view Printout() {
  <article class="printout">
    <h1>"Power outage plan"</h1>
    <Conditions/>
    <h2>"Switch off"</h2>
    <ToSwitchOff/>
    <Outcome/>
    <h2>"Keep running"</h2>
    <p>"Run what isn’t essential in these hours only."</p>
    <ToKeep/>
    if answers.is_anything_off { <Exceptions/> }
    <p>
      "This is an estimate, so watch the battery’s own gauge. "
      "Have a second plan for anything that someone’s health depends on."
    </p>
  </article>
}

view Conditions() {
  (outage, equipment) = (home.outage, home.equipment)
  skies = List.filled_by(
    outage.date_count(),
    date => "{outage.weekday_of(date).short} {outage.skies[date].label.lower_ascii()}",
  )

  <p class="conditions">
    "{outage.days.with_noun("day", "days")} from {words.moment(outage, 0)}, "
    "with a {words.kilo(equipment.capacity)} kWh battery at {equipment.charge_percent}% "
    "and {words.kilo(equipment.panels)} kW of panels. Weather: {skies.join(", ")}. "
    "This plan counts on the battery’s reserve being set to {equipment.reserve_percent}%."
    if home.daily_top_up is some(top_up) {
      " " <b>"It also counts on a top-up of {words.each_day(top_up)}."</b>
    }
  </p>
}

// What's already off in the plan still has to be switched off in the house, so it's listed too.
view ToSwitchOff() {
  <ul class="to-switch-off">
    for appliance in home.appliances {
      if appliance.status == :off {
        <li><b>{appliance.name}</b> <span>"Off from the start"</span></li>
      }
    }
    for step in answers.advice.steps key step.appliance.id {
      <li><b>{step.appliance.name}</b> <span>{switch_off.benefit(step)}</span></li>
    }
    <li>"Anything else that isn’t listed below"</li>
  </ul>
}

view ToKeep() {
  <ul class="to-keep">
    for appliance in answers.advice.followed {
      if appliance.status == :off { continue }
      <li>
        <b>
          {appliance.name} if appliance.status == :essential { " (essential)" }
        </b>
        <span>
          {words.hours(appliance.schedule)}
          if appliance.minutes < 60 { ", about {appliance.minutes} min an hour" }
        </span>
      </li>
    }
  </ul>
}

view Exceptions() {
  <section class="exceptions">
    <h2>"Extra hours"</h2>
    if not answers.extra_runs.is_empty() {
      <p>
        "These are exceptions to the “Switch off” list. Check the battery’s gauge as each begins, "
        "and skip it if the gauge is lower than its figure. Switch off again when its time is up."
      </p>
    }
    <Runs/>
  </section>
}
