import ./samples { fridge, heater, one_day }
import ./schedule { all_day }

fn offered(supply: Supply, appliances: List<Appliance>) -> List<Remedy> {
  for_shortfall(Plan { supply, appliances })
}

// An essential that draws this much all day.
fn steady(watts: Int) -> Appliance {
  Appliance { ..fridge, watts, minutes: 60, schedule: all_day }
}

test "a remedy has to gain a whole minute" {
  // The reserve's 10 Wh run 600 W for a minute.
  var supply = one_day(1000)
  supply.equipment.charge_percent = 1
  supply.equipment.reserve_percent = 1
  expect offered(supply, [steady(600)]) == [:more_charge, :lower_reserve, :another_source]
  expect offered(supply, [steady(601)]) == [:more_charge, :another_source]
}

test "a remedy is offered if it makes the power last, even from the outage's last minute" {
  // The fridge takes 1,200 Wh, and a steady 50 W more take as much again.
  var supply = one_day(2399)
  supply.equipment.reserve_percent = 0
  expect Forecast(supply, [fridge, steady(50)]).runs_out_after() == 23 * 60 + 59
  expect offered(supply, [fridge, steady(50)]) == [:larger_battery, :another_source]
}

test "no battery is tried that's larger than the page accepts" {
  // Going from 990 to 1,000 kWh passes the next whole minute at 900 kW, but not at 990 kW.
  expect offered(one_day(990_000), [steady(900_000)]).has(:larger_battery)
  expect not offered(one_day(990_000), [steady(990_000)]).has(:larger_battery)
  expect offered(one_day(1_000_000), [steady(900_000)]) == [:lower_reserve, :another_source]
}

test "each is tried with only the essentials on" {
  // With this on, the reserve's 100 Wh wouldn't last for a minute.
  welder = Appliance { ..heater, watts: 100_000 }
  expect offered(one_day(1000), [welder, fridge])
    == [:lower_reserve, :larger_battery, :another_source]
}
