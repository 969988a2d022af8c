// The percentages that she sets with a slider.
import ./plan { Supply, max_margin }

pub table Slider | label: Str               | highest: Int {
  charge         | "Charge at the start"    | 100
  reserve        | "Kept in reserve"        | 100
  margin         | "Margin for extra hours" | max_margin
}

pub fn Slider.percent_in(self, supply: Supply) -> Int {
  match self {
    :charge => supply.equipment.charge_percent
    :reserve => supply.equipment.reserve_percent
    :margin => supply.margin_percent
  }
}

pub fn Slider.set(self, edit supply: Supply, percent: Int) {
  match self {
    :charge => supply.equipment.charge_percent = percent
    :reserve => supply.equipment.reserve_percent = percent
    :margin => supply.margin_percent = percent
  }
}
