test "charging stops at the capacity" {
  var battery = Battery(1000, 200, 900)
  expect battery.charge(60) == 60
  expect battery.charge(60) == 40
  expect battery.stored == 1000
}

test "supplying stops at the reserve" {
  var battery = Battery(1000, 200, 500)
  expect battery.supply(250) == 250
  expect battery.supply(250) == 50
  expect battery.stored == 200
}

test "a battery that begins below its reserve supplies nothing until it's charged past it" {
  var battery = Battery(1000, 200, 50)
  expect battery.supply(10) == 0
  expect battery.charge(180) == 180
  expect battery.supply(100) == 30
}
