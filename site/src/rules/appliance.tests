import ./samples { fridge, lamp, pump }

test "energy follows the minutes that it runs for, and power doesn't" {
  expect (pump.energy_at(7), pump.watts_at(7), pump.surge_at(7)) == (250, 1000, 2000)
  expect (pump.energy_at(8), pump.watts_at(8), pump.surge_at(8)) == (0, 0, 0)
  expect fridge.daily_energy() == 1200
}

test "a part of a watt-hour counts as a whole one" {
  expect Appliance { ..lamp, minutes: 1 }.hourly_energy() == 1
}

test "something that's switched off draws nothing" {
  off = Appliance { ..pump, status: :off }
  expect (off.energy_at(7), off.watts_at(7), off.surge_at(7)) == (0, 0, 0)
}
