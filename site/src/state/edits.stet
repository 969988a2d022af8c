// Every edit that she can make. Views change the plan only through these, and Undo and Redo.
import extra/sortable
import ./saving
import ../rules/appliance { Appliance }
import ../rules/equipment { Equipment }
import ../rules/example { example_plan, is_example_list }
import ../rules/merging
import ../rules/outage { Days, Season, Sky, Weekday }
import ../rules/plan { leaves_essentials_alone }
import ../rules/power { MotorStarts }
import ../rules/schedule { Hour }
import ../rules/slider { Slider }
import ../rules/top_up { TopUp }

// Another tab may still have a row or a form for something that has gone, so no id may come back.
// A counter in the plan wouldn't do, since Undo would wind it back.
fn fresh_id() -> Int { Random.below(1 << 50) }

pub fn add(appliance: Appliance) {
  id = fresh_id()
  saving.change(plan => plan.add(appliance, id))
}

pub fn remove(id: Int) { saving.change(plan => plan.remove(id)) }

// `shown` is what the form or the row showed, so that only what she changed there is saved.
pub fn update(shown: Appliance, entered: Appliance) {
  saving.change(plan => plan.update(shown, entered))
}

pub fn rank(move: sortable.Move<Int>) {
  saving.change(plan => move.apply(edit plan.appliances, it => it.id))
}

pub fn star(id: Int, is_essential: Bool) { saving.change(plan => plan.star(id, is_essential)) }

pub fn switch(id: Int, is_on: Bool) {
  saving.change(plan => {
    claim leaves_essentials_alone(old plan, plan)

    plan.switch(id, is_on)
  })
}

pub fn follow_advice(listed: [Int]) {
  saving.change(plan => {
    claim leaves_essentials_alone(old plan, plan)

    plan.switch_off(listed)
  })
}

pub fn update_equipment(shown: Equipment, entered: Equipment) {
  saving.change(
    plan => plan.supply.equipment = merging.of_equipment(plan.supply.equipment, shown, entered)
  )
}

pub fn update_top_up(shown: TopUp?, entered: TopUp) {
  saving.change(plan => plan.supply.top_up = merging.of_top_up(plan.supply.top_up, shown, entered))
}

pub fn remove_top_up() { saving.change(plan => plan.supply.top_up = none) }

pub fn set_slider(slider: Slider, percent: Int) {
  saving.change(plan => plan.supply = slider.apply_to(plan.supply, percent))
}

// The moves of one drag are one step for Undo.
pub fn drag_slider(slider: Slider, percent: Int) {
  saving.change_in_open_step(plan => plan.supply = slider.apply_to(plan.supply, percent))
}

pub fn set_motor_starts(starts: MotorStarts) { saving.change(plan => plan.supply.starts = starts) }

pub fn set_weekday(weekday: Weekday) { saving.change(plan => plan.supply.outage.weekday = weekday) }

pub fn set_start(hour: Hour) { saving.change(plan => plan.supply.outage.start = hour) }

pub fn set_days(days: Days) { saving.change(plan => plan.supply.outage.days = days) }

pub fn set_season(season: Season) { saving.change(plan => plan.supply.outage.season = season) }

pub fn set_sky(date: Int, sky: Sky) { saving.change(plan => plan.supply.outage.skies[date] = sky) }

pub fn remove_every_appliance() { saving.change(plan => plan.appliances.clear()) }

pub fn go_back_to_example() {
  example = example_plan(from_id: fresh_id())
  saving.change(plan => {
    plan.supply = example.supply
    if not is_example_list(plan.appliances) { plan.appliances = example.appliances }
  })
}
