// The house that a first visit shows. It runs out and it overloads, so there's something to mend.
import ./appliance { Appliance }
import ./catalog { Kind }
import ./equipment { Equipment, Inverter }
import ./outage { Outage }
import ./plan { Plan, Supply }

pub fn example_plan(from_id: Int = 1) -> Plan {
  inverter = Inverter { running_limit: 7000, surge_limit: 8500, standby: 25, loss_percent: 10 }
  equipment = Equipment {
    panels: 6000,
    capacity: 13_500,
    reserve_percent: 10,
    charge_percent: 100,
    inverter,
  }

  outage = Outage {
    weekday: :friday,
    start: 16,
    days: 3,
    season: :spring_or_fall,
    skies: [:stormy, :overcast, :overcast, :sunny, :sunny, :partly_cloudy, :sunny, :sunny],
  }

  var plan = Plan { supply: Supply { equipment, outage }, appliances: [] }
  for kind in [Kind.sump_pump, :refrigerator, :furnace] {
    plan.add(Appliance { ..kind.typical(), status: :essential }, from_id)
  }

  for kind in [
    Kind.well_pump,
    :lights,
    :router,
    :microwave,
    :coffee_maker,
    :cooktop,
    :television,
    :space_heater,
  ] {
    plan.add(kind.typical(), from_id)
  }

  plan
}

pub fn is_example_list(appliances: [Appliance]) -> Bool {
  without_ids(appliances) == without_ids(example_plan().appliances)
}

fn without_ids(appliances: [Appliance]) -> List<Appliance> {
  appliances.map(it => Appliance { ..it, id: 0 })
}
