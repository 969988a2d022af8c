// Sample appliances and houses for tests, most with figures that are easy to work out by hand.
import ./appliance { Appliance }
import ./catalog { Kind }
import ./equipment { Equipment, Inverter }
import ./example { example_plan }
import ./outage { Outage, Sky }
import ./plan { Plan, Supply }
import ./presets { Preset }
import ./schedule { Hour, all_day, between, during }
import ./top_up { TopUp }

pub const ideal_inverter = Inverter {
  running_limit: 2000,
  surge_limit: 3500,
  standby: 0,
  loss_percent: 0,
}

// It uses 50 Wh in every hour.
pub const fridge = Appliance {
  id: 1,
  name: "Fridge",
  watts: 150,
  starting_watts: 1200,
  minutes: 20,
  schedule: all_day,
  status: :essential,
}

// It uses 250 Wh at 7 AM, and again at 6 PM.
pub const pump = Appliance {
  id: 2,
  name: "Pump",
  watts: 1000,
  starting_watts: 3000,
  minutes: 15,
  schedule: during([7, 18]),
}

// It uses 100 Wh at 7 AM.
pub const kettle = Appliance {
  id: 3,
  name: "Kettle",
  watts: 1500,
  minutes: 4,
  schedule: during([7]),
}

// It uses 500 Wh in each of four hours.
pub const heater = Appliance { id: 4, name: "Heater", watts: 500, schedule: between(18, 22) }

// It uses 10 Wh in each of two hours.
pub const lamp = Appliance { id: 5, name: "Lamp", watts: 10, schedule: between(20, 22) }

// A full battery with a tenth in reserve, for a clear winter's day that begins on Friday at 6 PM.
pub fn one_day(capacity: Int, panels: Int = 0) -> Supply {
  Supply {
    equipment: Equipment {
      panels,
      capacity,
      reserve_percent: 10,
      charge_percent: 100,
      inverter: ideal_inverter,
    },
    outage: Outage { weekday: :friday, start: 18, days: 1, season: :winter, skies: [Sky.sunny; 8] },
  }
}

// It has 1,800 Wh to use from Friday at 4 PM, and a television that takes 100 in every hour.
pub fn television_house() -> Plan {
  var supply = one_day(2000)
  supply.equipment.inverter.running_limit = Preset.portable.running
  supply.equipment.inverter.surge_limit = Preset.portable.surge
  supply.outage.start = 16
  Plan { supply, appliances: [Appliance { ..Kind.television.typical(), schedule: all_day }] }
}

// The example with a portable station. Any one of its motors can start, but together they draw
// 3,400 W against a surge limit of 2,700.
pub fn three_motors() -> Plan {
  var plan = Plan { ..example_plan(), appliances: [] }
  plan.supply.equipment = Preset.portable.apply_to(plan.supply.equipment)
  for kind in [Kind.refrigerator, :freezer, :furnace] {
    plan.add(Appliance { ..kind.typical(), status: :essential }, 1)
  }

  plan
}

// A portable station for a clear summer's day, and a starred pump that draws 895 W with the losses
// and the standby, for three minutes of every hour.
pub fn sump_pump_house(charge_percent: Int, start: Hour) -> Plan {
  var supply = one_day(2000)
  supply.equipment = Preset.portable.apply_to(supply.equipment)
  supply.equipment.inverter.loss_percent = 10
  supply.equipment.charge_percent = charge_percent
  supply.outage.start = start
  supply.outage.season = :summer
  Plan { supply, appliances: [Appliance { ..Kind.sump_pump.typical(), status: :essential }] }
}

pub fn with_top_up(plan: Plan, amount: Int, hour: Hour) -> Plan {
  Plan { ..plan, supply: Supply { ..plan.supply, top_up: TopUp { amount, hour } } }
}
