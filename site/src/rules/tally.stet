// The itemized total of the energy that the house asks for.
import ./appliance { Appliance }
import ./equipment { Inverter }

// Each figure is the watt-hours of one day. An outage is whole days, so they're all alike.
pub data Tally { items: List<Appliance>, overhead: Int, total: Int }

pub fn Tally.new(appliances: [Appliance], inverter: Inverter) -> Tally {
  items = appliances.filter(it => it.status != :off)
  var overhead = 0
  for hour in 0..24 {
    overhead += inverter.overhead(appliances.sum(it => it.energy_at(hour)))
  }

  Tally { items, overhead, total: items.sum(it => it.daily_energy()) + overhead }
}
