// Common sizes of system, to start from. None is any maker's product.
import ./equipment { Capacity, Equipment, Inverter, Watts }

pub table Preset | label: Str | capacity: Capacity | panels: Watts | running: Watts | surge: Watts
    | standby: Watts {
  portable | "Portable station" | 2000   | 400    | 1800   | 2700   | 15
  small    | "Small battery"    | 5000   | 3000   | 3800   | 6000   | 20
  typical  | "Home battery"     | 13_500 | 6000   | 7000   | 8500   | 25
  large    | "Two batteries"    | 27_000 | 10_000 | 14_000 | 17_000 | 50
}

// The charge, the reserve and the losses stay as they were.
pub fn Preset.apply_to(self, equipment: Equipment) -> Equipment {
  inverter = Inverter {
    ..equipment.inverter,
    running_limit: @running,
    surge_limit: @surge,
    standby: @standby,
  }

  Equipment { ..equipment, capacity: @capacity, panels: @panels, inverter }
}
