// The page's state: one plan, which is saved in the browser, and what's worked out from it.
import storage
import ./rules/example { example_plan }
import ./rules/forecast { Forecast }
import ./rules/power
import ./rules/schedule { Schedule }

live saved = storage.slot("plan", example_plan())

pub live appliances = @saved.value.appliances
pub live equipment = @saved.value.supply.equipment
pub live outage = @saved.value.supply.outage
pub live starts = @saved.value.supply.starts

pub live forecast = Forecast(@saved.value.supply, @appliances)
pub live overloads = power.overloads(@appliances, @equipment.inverter, @starts)
pub live overloaded_hours = Schedule.of(hour => @overloads.any(it => it.hours.has(hour)))
