// The forecast spreads an hour's energy evenly, so this looks for a burst that could cut the power.
// It supposes that all that's on begins at the hour's first minute.
import ./appliance { Appliance }
import ./equipment { Inverter }
import ./forecast { Forecast }
import ./plan { Supply }
import ./schedule { Hour }

part close_call_promises

// So that nothing is rounded, a burst's energy is in ten-thousandths of a watt-minute. That's what
// a minute of `Outage.sun_share` gives. The spec functions spell it out, to check these figures.
const per_watt_minute = 10_000
pub const per_watt_hour = 60 * per_watt_minute

// How many hours pass before the first close call, if there's one before the power runs out.
pub fn first(supply: Supply, appliances: [Appliance]) -> Size? {
  spec planned = Forecast(supply, appliances)
  spec powered_hours = planned.lasts_for() / 60
  claim if result is some(elapsed) {
    elapsed < powered_hours and is_close_in_forecast(supply, appliances, planned, elapsed)
  }

  claim every elapsed in 0..(result else powered_hours) {
    not is_close_in_forecast(supply, appliances, planned, elapsed)
  }

  forecast = Forecast(supply, appliances)
  (equipment, outage) = (supply.equipment, supply.outage)
  drawn = List.filled_by(24, hour => drawn_by_minute(appliances, hour, equipment.inverter))
  for elapsed, flow in forecast.hours {
    invariant every earlier in 0..elapsed {
      not is_close_in_forecast(supply, appliances, forecast, earlier)
    }

    if flow.unmet > 0 { return none }
    prove forecast.hours[..elapsed + 1].all(it => it.unmet == 0)
    sun = equipment.panels * outage.sun_share(elapsed)
    usable = max(0, forecast.stored_once_topped_up(elapsed) - forecast.start.reserve)
    if outruns(drawn[outage.hour_at(elapsed)], sun, usable * per_watt_hour) { return elapsed }
  }

  none
}

// What the house has drawn after each of 0 to 60 minutes.
pub fn drawn_by_minute(appliances: [Appliance], hour: Hour, inverter: Inverter) -> List<Int> {
  claim result.size == 61
  claim every minute in 0..=60 {
    result[minute] == drawn_by(appliances, hour, inverter, minute, 1)
  }

  List.filled_by(61, minute => {
    used = appliances.sum(it => it.watts_at(hour) * min(minute, it.minutes))
    used * (100 + inverter.loss_percent) * 100 + inverter.standby * minute * per_watt_minute
  })
}

fn outruns(drawn: [Int], sun: Int, usable: Int) -> Bool {
  claim result == any minute in 0..drawn.size { drawn[minute] - sun * minute > usable }

  for minute, energy in drawn {
    if energy - sun * minute > usable { return true }
  }

  false
}

pub spec fn is_close_in_forecast(
  supply: Supply,
  appliances: [Appliance],
  forecast: Forecast,
  elapsed: Size,
) -> Bool {
  any minute in 0..=60 {
    is_overdrawn(supply, appliances, forecast, elapsed, minute, 1)
  }
}

// The rule under "Close calls" in README.md, for the moment that's `ticks / per_minute` minutes
// into an hour.
spec fn is_overdrawn(
  supply: Supply,
  appliances: [Appliance],
  forecast: Forecast,
  elapsed: Size,
  ticks: Int,
  per_minute: Int,
) -> Bool {
  (equipment, outage) = (supply.equipment, supply.outage)
  drawn = drawn_by(appliances, outage.hour_at(elapsed), equipment.inverter, ticks, per_minute)
  sun = equipment.panels * outage.sun_share(elapsed)
  held = max(0, forecast.stored_once_topped_up(elapsed) - forecast.start.reserve)
  drawn - sun * ticks > held * 60 * 10_000 * per_minute
}

pub spec fn drawn_by(
  appliances: [Appliance],
  hour: Hour,
  inverter: Inverter,
  ticks: Int,
  per_minute: Int,
) -> Int {
  used_by(appliances, hour, ticks, per_minute) * (100 + inverter.loss_percent) * 100
    + inverter.standby * ticks * 10_000
}

spec fn used_by(appliances: [Appliance], hour: Hour, ticks: Int, per_minute: Int) -> Int {
  appliances.sum(it => it.watts_at(hour) * min(ticks, it.minutes * per_minute))
}
