// The itemized total of the energy that the house asks for.
import ./appliance { Appliance }
import ./equipment { Inverter }
import ./forecast { needed_at }
import ./schedule { Hour }

// Each figure is the watt-hours of one day. An outage is whole days, so they're all alike.
pub data Tally { items: List<Appliance>, overhead: Int, total: Int }

pub fn Tally.new(appliances: [Appliance], inverter: Inverter) -> Tally {
  // It has a line for everything that's on, and its lines add up to its total.
  claim result.items == appliances.filter(it => it.status is :essential | :on)
  claim result.total == result.items.sum(it => it.daily_energy()) + result.overhead

  // That's just what the forecast asks for, over the 24 hours of a day.
  claim result.total == range_list(0, 24).sum(hour => needed_at(appliances, hour, inverter))

  proof adds_up_either_way(appliances)
  items = appliances.filter(it => it.status != :off)
  var overhead = 0
  for hour in 0..24 {
    invariant overhead + range_list(0, hour).sum(earlier => used_at(appliances, earlier))
      == range_list(0, hour).sum(earlier => needed_at(appliances, earlier, inverter))

    overhead += inverter.overhead(appliances.sum(it => it.energy_at(hour)))
  }

  Tally { items, overhead, total: items.sum(it => it.daily_energy()) + overhead }
}

spec fn used_at(appliances: [Appliance], hour: Hour) -> Int {
  appliances.sum(it => it.energy_at(hour))
}

// Adding a day up by appliance and adding it up by hour give the same total.
proof fn adds_up_either_way(appliances: [Appliance]) {
  claim appliances.filter(it => it.status != :off).sum(it => it.daily_energy())
    == range_list(0, 24).sum(hour => used_at(appliances, hour))

  if appliances.last() is some(last) {
    others = appliances[..appliances.size - 1]
    adds_up_either_way(others)
    adds_up_by_the_hour(last, 24)
    prove every hour in 0..24 {
      used_at(appliances, hour) == used_at(others, hour) + last.energy_at(hour)
    }

    own = range_list(0, 24).sum(hour => last.energy_at(hour))
    prove own == if last.status == :off { 0 } else { last.daily_energy() }
    prove range_list(0, 24).sum(hour => used_at(appliances, hour))
      == range_list(0, 24).sum(hour => used_at(others, hour)) + own
  }
}

proof fn adds_up_by_the_hour(appliance: Appliance, hours: Int) {
  require 0 <= hours <= 24

  spec hours_on = if appliance.status == :off {
    0
  } else {
    appliance.schedule.is_on[..hours].count(is_on => is_on)
  }

  claim range_list(0, hours).sum(hour => appliance.energy_at(hour))
    == appliance.hourly_energy() * hours_on

  if hours > 0 { adds_up_by_the_hour(appliance, hours - 1) }
}
