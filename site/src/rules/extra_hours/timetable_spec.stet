// The house with its extra hours, in the terms of the forecast's own rules.
part of timetable

// The appliances as they are in an hour for which `is_extra` says which of them have it.
pub spec fn house(appliances: [Appliance], is_extra: [Bool]) -> [Appliance] {
  range_list(0, appliances.size).map(rank => if is_extra.get(rank) == true {
    load.running(appliances[rank])
  } else {
    appliances[rank]
  })
}

pub spec fn floor_of(supply: Supply) -> Int {
  (supply.equipment.capacity * (supply.equipment.reserve_percent + supply.margin_percent) + 99)
    / 100
}
