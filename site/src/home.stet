// The page's state: one plan, which is saved in the browser, and what's worked out from it.
import storage
import extra/undo
import ./rules/appliance { Appliance }
import ./rules/example { example_plan }
import ./rules/forecast { Forecast }
import ./rules/plan { Plan }
import ./rules/power
import ./rules/schedule { Schedule }

pub var history = undo.History<Plan>.new()

// Undo would erase what another tab has done, so a change from there ends the history.
live saved = storage.slot("plan", example_plan(), on.outside_change: @history.clear())

pub live is_unreadable = @saved.is_unreadable
pub live appliances = @saved.value.appliances
pub live equipment = @saved.value.supply.equipment
pub live outage = @saved.value.supply.outage
pub live starts = @saved.value.supply.starts

pub live forecast = Forecast(@saved.value.supply, @appliances)
pub live overloads = power.overloads(@appliances, @equipment.inverter, @starts)
pub live overloaded_hours = Schedule.of(hour => @overloads.any(it => it.hours.has(hour)))

// Every edit comes through here, and is one step for Undo unless it changes nothing.
pub fn change(make_change: pure fn(edit Plan)) {
  @saved.read_again()
  var plan = copy @saved.value
  @history.change(edit plan, make_change)
  @saved.set(plan)
}

pub fn update(appliance: Appliance) { change(plan => plan.update(appliance)) }

pub fn undo_change() {
  var plan = copy @saved.value
  if @history.undo(edit plan) { @saved.set(plan) }
}

pub fn redo_change() {
  var plan = copy @saved.value
  if @history.redo(edit plan) { @saved.set(plan) }
}
