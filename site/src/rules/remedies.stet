// What the page may suggest besides its list. None of it takes anything from an essential.
import ./appliance { Appliance }
import ./equipment { Equipment }
import ./schedule { Schedule }

pub table Remedy | label: Str {
  more_charge    | "more charge at the start"
  lower_reserve  | "a lower reserve"
  larger_battery | "a larger battery"
  another_source | "another source of power"
}

// The ways to find more energy, when switching things off isn't enough.
pub fn for_shortfall(equipment: Equipment) -> List<Remedy> {
  // The battery has to have room for more charge, or energy that it holds back.
  spec battery = equipment.battery()
  claim result.has(:more_charge) == (battery.stored < battery.capacity)
  claim result.has(:lower_reserve) == (battery.reserve > 0)
  claim result.has(:larger_battery) and result.has(:another_source)

  var offered = List<Remedy>()
  if equipment.charge_percent < 100 { offered.push(:more_charge) }
  if equipment.reserve_percent > 0 { offered.push(:lower_reserve) }
  offered + [Remedy.larger_battery, :another_source]
}

// What could be moved or switched off to ease an overload.
pub fn movable(appliances: [Appliance], overloaded: Schedule) -> List<Appliance> {
  claim every appliance in result { appliance.status != :essential and appliances.has(appliance) }
  claim every appliance in appliances {
    appliance.status == :essential
      or result.has(appliance)
        == any hour in 0..24 { overloaded.has(hour) and appliance.runs_at(hour) }
  }

  appliances.filter(it => it.status == :on and it.schedule.overlaps(overloaded))
}
