// All that's on in an hour, added up so that one more appliance can be tried on top of it.
import ./runway { Toll }
import ../appliance { Appliance }
import ../close_call { per_watt_hour }
import ../forecast { Forecast }
import ../plan { Supply }
import ../power { Draw }
import ../schedule { Hour, Schedule }

part load_spec

// `energy` is the appliances' watt-hours. `drawn` is what a burst has taken after 0 to 60 minutes.
pub data Load { draw: Draw, energy: Size, drawn: List<Int> }

pub fn Load.new(supply: Supply, appliances: [Appliance], hour: Hour) -> Load {
  claim is_load_of(result, supply, appliances, hour)

  Load {
    draw: power.draw_at(appliances, hour, supply.starts),
    energy: appliances.sum(it => it.energy_at(hour)),
    drawn: close_call.drawn_by_minute(appliances, hour, supply.equipment.inverter),
  }
}

// The next three suppose that the appliance runs too, whatever its switch and its hours say.
fn Load.draw_with(self, supply: Supply, appliance: Appliance) -> Draw {
  claim adds_to_draw(@draw, result, supply, appliance)

  running = @draw.running + appliance.watts
  surge = match supply.starts {
    :one_at_a_time => max(@draw.starting - @draw.running, appliance.surge())
    :together => @draw.starting - @draw.running + appliance.surge()
  }

  Draw { running, starting: running + surge }
}

pub fn Load.overloads_with(self, supply: Supply, appliance: Appliance) -> Bool {
  (draw, inverter) = (@draw_with(supply, appliance), supply.equipment.inverter)
  draw.running > inverter.running_limit or draw.starting > inverter.surge_limit
}

pub fn Load.plus(self, supply: Supply, appliance: Appliance) -> Load {
  claim adds_to_load(self, result, supply, appliance)

  per_minute = appliance.watts * (100 + supply.equipment.inverter.loss_percent) * 100
  var drawn = copy @drawn
  for minute in 0..drawn.size { drawn[minute] += per_minute * min(minute, appliance.minutes) }

  Load { draw: @draw_with(supply, appliance), energy: @energy + appliance.hourly_energy(), drawn }
}

// What it does to the battery in this hour of the outage.
pub fn Load.toll(self, supply: Supply, elapsed: Size) -> Toll {
  claim is_toll_for(result, self, supply, elapsed)

  (equipment, outage) = (supply.equipment, supply.outage)
  demand = @energy + equipment.inverter.overhead(@energy)
  gain = outage.solar_at(elapsed, equipment.panels) - demand
  burst = deepest_dip(@drawn, equipment.panels * outage.sun_share(elapsed))
  Toll {
    top_up: supply.top_up_at(elapsed),
    gain,
    headroom: max(-gain, burst.ceil_div(per_watt_hour)),
  }
}

// The furthest that a burst gets ahead of the sun.
fn deepest_dip(drawn: [Int], sun: Int) -> Int {
  claim result >= 0 and every minute in 0..drawn.size { drawn[minute] - sun * minute <= result }
  claim result == 0 or any minute in 0..drawn.size { drawn[minute] - sun * minute == result }

  var deepest = 0
  for minute, energy in drawn { deepest = max(deepest, energy - sun * minute) }

  deepest
}
