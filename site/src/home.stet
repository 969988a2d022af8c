// The page's state: one plan, which is saved in the browser, and what's worked out from it.
import storage
import extra/undo
import ./rules/advice { Advice }
import ./rules/appliance { Appliance }
import ./rules/close_call
import ./rules/equipment { Equipment }
import ./rules/example { example_plan, is_example_list }
import ./rules/extra_hours
import ./rules/forecast { Forecast }
import ./rules/merging
import ./rules/plan { Plan, Supply, leaves_essentials_alone }
import ./rules/power
import ./rules/remedies
import ./rules/restart
import ./rules/slider { Slider }
import ./rules/top_up { TopUp }
import ./state/sliding

pub var history = undo.History<Plan>.new()

// Whether the newest step for Undo is a drag that may have more moves to come.
var is_step_open = false

// Undo would erase what another tab has done, so a change from there ends the history.
live saved = storage.slot(
  "plan",
  example_plan(),
  from_text: Plan.from_saved,
  on.outside_change: forget_history(),
)

fn forget_history() {
  sliding.close_step_and_drop_preview()
  @history.clear()
}

pub live supply = sliding.with_preview(@saved.value.supply)
live shown = Plan { ..@saved.value, supply: @supply }

pub live is_unreadable = @saved.is_unreadable
pub live is_example = is_example_list(@appliances)
pub live appliances = @saved.value.appliances
pub live equipment = @supply.equipment
pub live outage = @supply.outage
pub live starts = @supply.starts
pub live daily_top_up = @supply.top_up

pub live top_ups = List.filled_by(@outage.hour_count(), at => @supply.top_up_at(at))
pub live forecast = Forecast(@supply, @appliances)
pub live first_close_call = close_call.first(@supply, @appliances)
pub live risky_restart = restart.first_too_large(@supply, @appliances)
pub live draws = List.filled_by(24, hour => power.draw_at(@appliances, hour, @starts))
pub live overloads = power.overloads(@appliances, @equipment.inverter, @starts)
pub live overloaded_hours = power.overloaded_hours(@appliances, @equipment.inverter, @starts)

pub live advised = Advice(@shown)
pub live advised_forecast = Forecast(@supply, @advised.followed)
pub live advised_close_call = close_call.first(@supply, @advised.followed)
pub live advised_risky_restart = restart.first_too_large(@supply, @advised.followed)
pub live advised_remedies = remedies.for_shortfall(@shown)

pub live advised_overloaded_hours =
  power.overloaded_hours(@advised.followed, @equipment.inverter, @starts)

pub live is_anything_off = @advised.followed.any(it => it.status == :off)
pub live extra_runs = extra_hours.runs(@supply, @advised.followed)

// Every edit comes through here, and is one step for Undo unless it changes nothing.
pub fn change(make_change: pure fn(edit Plan)) {
  sliding.close_step_and_drop_preview()
  edit_newest(plan => @history.change(edit plan, make_change))
}

fn edit_newest(make_change: fn(edit Plan)) {
  @saved.read_again()
  before = copy @saved.value
  var plan = copy before
  make_change(edit plan)
  save_edit(before, plan)
}

// The page's claims are about this call. They compare the plan with what it was before the edit.
fn save_edit(_before: Plan, plan: Plan) { @saved.set(plan) }

// This saves at once, but only a drag's first move begins a step for Undo.
pub fn drag_slider(slider: Slider, percent: Int) {
  edit_newest(plan => {
    if @is_step_open {
      slider.set(edit plan.supply, percent)
    } else {
      @history.change(edit plan, it => slider.set(edit it.supply, percent))
    }
  })

  // A first move that only matched another tab's save has begun no step.
  @is_step_open = @history.can_undo()
}

pub fn close_step() { @is_step_open = false }

pub fn set_slider(slider: Slider, percent: Int) {
  change(plan => slider.set(edit plan.supply, percent))
}

// Another tab may still have a row or a form for something that has gone, so no id may come back.
// A counter in the plan wouldn't do, since Undo would wind it back.
fn fresh_id() -> Int { Random.below(1 << 50) }

pub fn add(appliance: Appliance) {
  id = fresh_id()
  change(plan => plan.add(appliance, id))
}

pub fn remove_every_appliance() { change(plan => plan.appliances.clear()) }

pub fn go_back_to_example() {
  example = example_plan(from_id: fresh_id())
  change(plan => {
    plan.supply = example.supply
    if not is_example_list(plan.appliances) { plan.appliances = example.appliances }
  })
}

pub fn update(shown: Appliance, entered: Appliance) { change(plan => plan.update(shown, entered)) }

pub fn update_equipment(shown: Equipment, entered: Equipment) {
  change(
    plan => plan.supply.equipment = merging.of_equipment(plan.supply.equipment, shown, entered)
  )
}

pub fn update_top_up(shown: TopUp?, entered: TopUp) {
  change(plan => plan.supply.top_up = merging.of_top_up(plan.supply.top_up, shown, entered))
}

pub fn remove_top_up() { change(plan => plan.supply.top_up = none) }

pub fn switch(id: Int, is_on: Bool) {
  change(plan => {
    claim leaves_essentials_alone(old plan, plan)

    plan.switch(id, is_on)
  })
}

pub fn star(id: Int, is_essential: Bool) { change(plan => plan.star(id, is_essential)) }

pub fn remove(id: Int) { change(plan => plan.remove(id)) }

pub fn follow_advice(listed: [Int]) {
  change(plan => {
    claim leaves_essentials_alone(old plan, plan)

    plan.switch_off(listed)
  })
}

// A tab that was frozen may have missed another's change, so these look for one first.
pub fn undo_change() {
  sliding.close_step_and_drop_preview()
  @saved.read_again()
  var plan = copy @saved.value
  if @history.undo(edit plan) { @saved.set(plan) }
}

pub fn redo_change() {
  sliding.close_step_and_drop_preview()
  @saved.read_again()
  var plan = copy @saved.value
  if @history.redo(edit plan) { @saved.set(plan) }
}
