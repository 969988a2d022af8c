// When the power comes back after a blackout, every motor that's on starts at once. This looks for
// an hour in which that could trip the inverter, though the power check has passed it.
import ./appliance { Appliance }
import ./forecast { Forecast }
import ./plan { Supply }
import ./power

// How many hours have passed when the power comes back, and what the house then draws.
pub data Restart { elapsed: Size, watts: Int }

pub fn first_too_large(supply: Supply, appliances: [Appliance]) -> Restart? {
  spec planned = Forecast(supply, appliances)
  claim if result is some(found) {
    1 <= found.elapsed < planned.hours.size
      and needs_warning(supply, appliances, planned, found.elapsed)
      and found.watts == peak_at(supply, appliances, found.elapsed)
  }

  claim every elapsed in 1..(result?.elapsed else planned.hours.size) {
    not needs_warning(supply, appliances, planned, elapsed)
  }

  forecast = Forecast(supply, appliances)
  inverter = supply.equipment.inverter
  for elapsed in 1..forecast.hours.size {
    invariant every earlier in 1..elapsed {
      not needs_warning(supply, appliances, forecast, earlier)
    }

    if not comes_back(forecast, elapsed) { continue }
    hour = supply.outage.hour_at(elapsed)
    if power.broken_limit(appliances, hour, inverter, supply.starts) is not none { continue }
    watts = power.draw_at(appliances, hour, :together).starting
    prove watts == peak_at(supply, appliances, elapsed)
    if watts > inverter.surge_limit { return Restart { elapsed, watts } }
  }

  none
}

fn comes_back(forecast: Forecast, elapsed: Size) -> Bool {
  has_charge = forecast.stored_once_topped_up(elapsed) > forecast.start.reserve
  forecast.hours[elapsed - 1].unmet > 0 and (forecast.hours[elapsed].unmet == 0 or has_charge)
}

// The rule under "Restarts" in README.md, for any hour but the outage's first.
spec fn needs_warning(
  supply: Supply,
  appliances: [Appliance],
  forecast: Forecast,
  elapsed: Int,
) -> Bool {
  (before, now, inverter) =
    (forecast.hours[elapsed - 1], forecast.hours[elapsed], supply.equipment.inverter)
  before.unmet > 0
    and (now.unmet == 0 or before.stored + now.topped_up > supply.equipment.battery().reserve)
    and power.can_carry(appliances, supply.outage.hour_at(elapsed), inverter, supply.starts)
    and peak_at(supply, appliances, elapsed) > inverter.surge_limit
}

// All that's on in an hour, each at the larger of the two figures that were entered for it.
spec fn peak_at(supply: Supply, appliances: [Appliance], elapsed: Int) -> Int {
  hour = supply.outage.hour_at(elapsed)
  appliances.sum(it => if it.runs_at(hour) { max(it.watts, it.starting_watts else 0) } else { 0 })
}

// The harm to rule out is a house that's told nothing, and whose inverter trips as soon as it has
// power again, whether the sun covers the house or the battery gives it anything at all.
pub proof fn no_restart_trips_untold(supply: Supply, appliances: [Appliance], elapsed: Size) {
  spec hours = Forecast(supply, appliances).hours
  spec inverter = supply.equipment.inverter

  require 1 <= elapsed < hours.size and hours[elapsed - 1].unmet > 0
  require hours[elapsed].solar >= hours[elapsed].demand or hours[elapsed].supplied > 0
  require first_too_large(supply, appliances) is none
  require power.broken_limit(appliances, supply.outage.hour_at(elapsed), inverter, supply.starts)
    is none

  claim peak_at(supply, appliances, elapsed) <= inverter.surge_limit
}
