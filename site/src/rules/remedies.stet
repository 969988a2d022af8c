// What the page may suggest besides its list. None of it takes anything from an essential.
import ./advice { Advice, essentials_only }
import ./appliance { Appliance }
import ./equipment { Equipment, max_capacity }
import ./forecast { Forecast }
import ./plan { Plan, Supply }
import ./schedule { Schedule }

pub table Remedy | label: Str {
  more_charge    | "more charge at the start"
  lower_reserve  | "a lower reserve"
  larger_battery | "a larger battery"
  another_source | "another source of power"
}

// The ways to find more energy, when switching things off isn't enough.
pub fn for_shortfall(plan: Plan) -> List<Remedy> {
  spec hers = plan.supply.equipment
  spec doubled = min(2 * hers.capacity, max_capacity)
  claim result.has(:more_charge) == gains_time(plan, Equipment { ..hers, charge_percent: 100 })
  claim result.has(:lower_reserve) == gains_time(plan, Equipment { ..hers, reserve_percent: 0 })
  claim result.has(:larger_battery) == gains_time(plan, Equipment { ..hers, capacity: doubled })
  claim result.has(:another_source)

  equipment = plan.supply.equipment
  var offered = List<Remedy>()
  if equipment.charge_percent < 100 { offered.push(:more_charge) }
  if equipment.reserve_percent > 0 { offered.push(:lower_reserve) }
  offered + [Remedy.larger_battery, :another_source]
}

// Whether the essentials would last at least a minute longer on this equipment than on her own.
spec fn gains_time(plan: Plan, equipment: Equipment) -> Bool {
  bare = essentials_only(plan.appliances)
  Forecast(Supply { ..plan.supply, equipment }, bare).lasts_for()
    > Forecast(plan.supply, bare).lasts_for()
}

// What could be moved or switched off to ease an overload.
pub fn movable(appliances: [Appliance], overloaded: Schedule) -> List<Appliance> {
  claim every appliance in result { appliance.status != :essential and appliances.has(appliance) }
  claim every appliance in appliances {
    appliance.status == :essential
      or result.has(appliance)
        == any hour in 0..24 { overloaded.has(hour) and appliance.runs_at(hour) }
  }

  appliances.filter(it => it.status == :on and it.schedule.overlaps(overloaded))
}
