const inverter = Inverter { running_limit: 1800, surge_limit: 2700, standby: 15, loss_percent: 10 }

test "the reserve is rounded up, and the first charge down" {
  equipment = Equipment {
    panels: 0,
    capacity: 1024,
    reserve_percent: 10,
    charge_percent: 90,
    inverter,
  }

  battery = equipment.battery()
  expect (battery.reserve, battery.stored, battery.usable()) == (103, 921, 818)
}

test "the inverter takes its standby power, and a share of the load" {
  expect inverter.overhead(0) == 15
  expect inverter.overhead(200) == 35
  expect inverter.overhead(201) == 36
}
