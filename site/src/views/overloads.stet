// Says which appliances are too much together, and by how far.
import icons { Icon }
import ../words
import ../rules/power { Excess, Overload }
import ../rules/remedies
import ../state/answers
import ../state/home

pub view Overloads() {
  if answers.overloads.is_empty() { return }
  <section class="panel overloads" aria-labelledby="overloads-title">
    <h2 id="overloads-title"><Icon name={icons.triangle_alert}/> "Too much at once"</h2>
    for position, overload in answers.overloads key position {
      <details open={position == 0}>
        <summary>{words.hours(overload.hours)}</summary>
        <p>{explain(overload)}</p>
        <p class="muted">"On then: {words.list(overload.appliances.map(it => it.name))}."</p>
      </details>
    }
    <WhatToDo/>
  </section>
}

// Both suggestions may be due, when clearing the others away still leaves an overload.
view WhatToDo() {
  live movable =
    remedies.movable(home.appliances, answers.as_it_stands.overloaded_hours).map(it => it.name)

  <p>
    "A full battery won’t prevent this. "
    if not @movable.is_empty() {
      "Move something that isn’t essential to another hour, or switch it off: "
      "{words.list(@movable, joined_by: "or")}. "
    }
    if answers.once_followed.overloaded_hours.hour_count() > 0 { <EssentialsOverload/> }
  </p>
}

pub view EssentialsOverload() {
  "The essentials alone could overload the inverter: {words.hours(answers.once_followed.overloaded_hours)}. "
  "They need a larger inverter, or another source of power for some of them."
}

fn explain(overload: Overload) -> Text {
  Excess { cause, watts, over } = overload.excess(home.equipment.inverter, home.starts)
  opening = match cause {
    :all_running => "With everything running"
    :all_starting => "When the motors start together"
    :one_starting(motor) => "When “{motor.name}” starts"
  }

  "{opening}, the house draws {words.watts(watts)}. That’s {words.watts(over)} over the {overload.limit.name} limit."
}
