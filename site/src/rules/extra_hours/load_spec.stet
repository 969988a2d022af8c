// Ties a load's sums to the forecast's rules for demand, overloads and close calls.
part of load

// An appliance as it is during an extra hour.
pub spec fn running(appliance: Appliance) -> Appliance {
  Appliance { ..appliance, status: :on, schedule: Schedule { is_on: [true; 24] } }
}

pub spec fn carries_outage_hour(supply: Supply, house: [Appliance], elapsed: Size) -> Bool {
  power.can_carry(house, supply.outage.hour_at(elapsed), supply.equipment.inverter, supply.starts)
}

// The sun less the demand, in this hour of the outage.
pub spec fn gain_in(supply: Supply, house: [Appliance], elapsed: Size) -> Int {
  supply.outage.solar_at(elapsed, supply.equipment.panels)
    - forecast.needed_at(house, supply.outage.hour_at(elapsed), supply.equipment.inverter)
}

// Whether it's a close call, if the battery has `usable` above the reserve once it's topped up.
pub spec fn is_close_with_usable(
  supply: Supply,
  house: [Appliance],
  elapsed: Size,
  usable: Int,
) -> Bool {
  (equipment, outage) = (supply.equipment, supply.outage)
  sun = equipment.panels * outage.sun_share(elapsed)
  any minute in 0..=60 {
    close_call.drawn_by(house, outage.hour_at(elapsed), equipment.inverter, minute, 1)
        - sun * minute
      > usable * 60 * 10_000
  }
}

// The headroom is just enough for the hour neither to go short nor to be a close call.
pub spec fn is_toll_of(toll: Toll, supply: Supply, house: [Appliance], elapsed: Size) -> Bool {
  toll.top_up == supply.top_up_at(elapsed)
    and toll.gain == gain_in(supply, house, elapsed)
    and not is_close_with_usable(supply, house, elapsed, toll.headroom)
    and (toll.headroom == max(0, -toll.gain)
      or is_close_with_usable(supply, house, elapsed, toll.headroom - 1))
}

pub spec fn is_load_of(load: Load, supply: Supply, house: [Appliance], hour: Hour) -> Bool {
  is_draw_in(load.draw, supply, house, hour)
    and load.energy == house.sum(it => it.energy_at(hour))
    and load.drawn.size == 61
    and every minute in 0..=60 {
      load.drawn[minute] == close_call.drawn_by(house, hour, supply.equipment.inverter, minute, 1)
    }
}

spec fn is_draw_in(draw: Draw, supply: Supply, house: [Appliance], hour: Hour) -> Bool {
  surge = draw.starting - draw.running
  draw.running == house.sum(it => it.watts_at(hour)) and match supply.starts {
    :together => surge == house.sum(it => it.surge_at(hour))
    :one_at_a_time => house.all(it => it.surge_at(hour) <= surge)
      and (surge == 0 or house.any(it => it.surge_at(hour) == surge))
  }
}

spec fn adds_to_draw(before: Draw, after: Draw, supply: Supply, appliance: Appliance) -> Bool {
  (was, now) = (before.starting - before.running, after.starting - after.running)
  after.running == before.running + appliance.watts
    and now
      == if supply.starts == :together {
        was + appliance.surge()
      } else {
        max(was, appliance.surge())
      }
}

pub spec fn adds_to_load(before: Load, after: Load, supply: Supply, appliance: Appliance) -> Bool {
  per_minute = appliance.watts * (100 + supply.equipment.inverter.loss_percent) * 100
  adds_to_draw(before.draw, after.draw, supply, appliance)
    and after.energy == before.energy + appliance.hourly_energy()
    and after.drawn.size == before.drawn.size
    and every minute, energy in before.drawn {
      after.drawn[minute] == energy + per_minute * min(minute, appliance.minutes)
    }
}

pub spec fn is_toll_for(toll: Toll, load: Load, supply: Supply, elapsed: Size) -> Bool {
  (equipment, outage) = (supply.equipment, supply.outage)
  demand =
    (load.energy * (100 + equipment.inverter.loss_percent) + 99) / 100 + equipment.inverter.standby
  sun = equipment.panels * outage.sun_share(elapsed)
  toll.top_up == supply.top_up_at(elapsed)
    and toll.gain == outage.solar_at(elapsed, equipment.panels) - demand
    and every minute in 0..load.drawn.size {
      load.drawn[minute] - sun * minute <= toll.headroom * 60 * 10_000
    }
    and (toll.headroom == max(0, -toll.gain) or any minute in 0..load.drawn.size {
      load.drawn[minute] - sun * minute > (toll.headroom - 1) * 60 * 10_000
    })
}

pub proof fn toll_is_right(
  toll: Toll,
  load: Load,
  supply: Supply,
  house: [Appliance],
  elapsed: Size,
) {
  require is_load_of(load, supply, house, supply.outage.hour_at(elapsed))
  require is_toll_for(toll, load, supply, elapsed)

  claim is_toll_of(toll, supply, house, elapsed)
}

pub proof fn plus_is_right(
  before: Load,
  after: Load,
  supply: Supply,
  house: [Appliance],
  hour: Hour,
  rank: Size,
) {
  require rank < house.size and house[rank].status == :off
  require is_load_of(before, supply, house, hour)
    and adds_to_load(before, after, supply, house[rank])

  claim is_load_of(after, supply, house.with_item_at(rank, running(house[rank])), hour)
}

// It's the same close call as the one that the headline warns of.
pub proof fn close_calls_agree(
  supply: Supply,
  house: [Appliance],
  planned: Forecast,
  elapsed: Size,
) {
  require elapsed < planned.hours.size and supply.outage.sun_share(elapsed) returns _

  spec usable = max(0, planned.stored_once_topped_up(elapsed) - planned.start.reserve)
  claim is_close_with_usable(supply, house, elapsed, usable)
    == close_call.is_close_in_forecast(supply, house, planned, elapsed)
}
