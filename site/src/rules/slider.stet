// The percentages that she sets with a slider.
import ./equipment { Equipment }
import ./plan { Supply, max_margin }

pub table Slider | label: Str               | highest: Int {
  charge         | "Charge at the start"    | 100
  reserve        | "Kept in reserve"        | 100
  margin         | "Margin for extra hours" | max_margin
}

pub fn Slider.percent_in(self, supply: Supply) -> Int {
  match self {
    :charge => supply.equipment.charge_percent
    :reserve => supply.equipment.reserve_percent
    :margin => supply.margin_percent
  }
}

// This builds a new record. The page calls it for a live value, and editing one in place there
// makes the advice slower to work out.
pub fn Slider.apply_to(self, supply: Supply, percent: Int) -> Supply {
  equipment = supply.equipment
  match self {
    :charge => Supply { ..supply, equipment: Equipment { ..equipment, charge_percent: percent } }
    :reserve => Supply { ..supply, equipment: Equipment { ..equipment, reserve_percent: percent } }
    :margin => Supply { ..supply, margin_percent: percent }
  }
}
