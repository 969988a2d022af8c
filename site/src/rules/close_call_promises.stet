// Why it's enough to look at whole minutes.
part of close_call

// Until the hour that she's warned of, or the one in which the power runs out, there's no moment
// at which the house needs energy from the reserve, however finely a minute is divided.
pub proof fn no_moment_is_missed(
  supply: Supply,
  appliances: [Appliance],
  elapsed: Size,
  ticks: Int,
  per_minute: Int,
) {
  spec forecast = Forecast(supply, appliances)

  require elapsed < (first(supply, appliances) else (forecast.lasts_for() / 60))
  require per_minute > 0 and 0 <= ticks <= 60 * per_minute

  claim not is_overdrawn(supply, appliances, forecast, elapsed, ticks, per_minute)

  minute = min(ticks / per_minute, 59)
  past = ticks - minute * per_minute
  hour = supply.outage.hour_at(elapsed)
  inverter = supply.equipment.inverter
  prove not is_close_in_forecast(supply, appliances, forecast, elapsed)
  prove not is_overdrawn(supply, appliances, forecast, elapsed, minute, 1)
  prove not is_overdrawn(supply, appliances, forecast, elapsed, minute + 1, 1)
  is_steady_within_a_minute(appliances, hour, minute, past, per_minute)
  start = drawn_by(appliances, hour, inverter, minute, 1)
  end = drawn_by(appliances, hour, inverter, minute + 1, 1)
  prove drawn_by(appliances, hour, inverter, ticks, per_minute)
    == start * (per_minute - past) + end * past
  stays_under(
    start,
    end,
    supply.equipment.panels * supply.outage.sun_share(elapsed),
    max(0, forecast.stored_once_topped_up(elapsed) - forecast.start.reserve) * 60 * 10_000,
    minute,
    past,
    per_minute,
  )
}

// A straight line that's under a limit at both ends of a minute is under it in between.
proof fn stays_under(
  start: Int,
  end: Int,
  sun: Int,
  usable: Int,
  minute: Int,
  past: Int,
  per_minute: Int,
) {
  require 0 <= past <= per_minute
  require start - sun * minute <= usable and end - sun * (minute + 1) <= usable

  claim start * (per_minute - past) + end * past - sun * (minute * per_minute + past)
    <= usable * per_minute
}

// Nothing stops partway through a minute.
proof fn is_steady_within_a_minute(
  appliances: [Appliance],
  hour: Hour,
  minute: Int,
  past: Int,
  per_minute: Int,
) {
  require 0 <= past <= per_minute

  claim used_by(appliances, hour, minute * per_minute + past, per_minute)
    == used_by(appliances, hour, minute, 1) * (per_minute - past)
      + used_by(appliances, hour, minute + 1, 1) * past

  if appliances.size > 0 {
    // The first appliance runs for all of this minute, or for none of it.
    minutes = appliances[0].minutes
    prove min(minute * per_minute + past, minutes * per_minute)
      == min(minute, minutes) * (per_minute - past) + min(minute + 1, minutes) * past

    is_steady_within_a_minute(appliances[1..], hour, minute, past, per_minute)
  }
}
