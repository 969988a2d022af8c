import ./samples { fridge, heater, one_day }

test "the power runs out partway through an hour" {
  // There are 1,800 Wh to use. Three hours take 550 each, and the other 150 last for 16 minutes.
  forecast = Forecast(one_day(2000), [fridge, heater])
  expect forecast.hours[..5].map(flow => flow.stored) == [1450, 900, 350, 200, 200]
  expect forecast.runs_out_after() == 3 * 60 + 16
  expect (forecast.shortfall(), forecast.dark_hours()) == (3200 - 1800, 21)
}

test "a battery that just reaches its reserve has lasted" {
  forecast = Forecast(one_day(1334), [fridge])
  expect forecast.runs_out_after() is none
  expect forecast.lowest() == forecast.start.reserve
  expect Forecast(one_day(1333), [fridge]).runs_out_after() == 23 * 60 + 58
}

test "the sun brings the power back, and then fills the battery" {
  // From 7 AM the panels make 20, 140, 310, 470, 560, 560 and 470 Wh, and the fridge takes 50.
  hours = Forecast(one_day(2000, panels: 1000), [fridge, heater]).hours[13..20]
  expect hours.map(flow => flow.unmet) == [30, 0, 0, 0, 0, 0, 0]
  expect hours.map(flow => flow.stored) == [200, 290, 550, 970, 1480, 1990, 2000]
  expect hours.map(flow => flow.spilled) == [0, 0, 0, 0, 0, 0, 410]
}

test "a battery that begins below its reserve is out at once, and isn't drained further" {
  var supply = one_day(2000)
  supply.equipment.charge_percent = 5
  forecast = Forecast(supply, [fridge])
  expect forecast.runs_out_after() == 0
  expect forecast.hours.all(flow => flow.stored == 100)
}

test "the inverter drains the battery with nothing plugged in" {
  var supply = one_day(2000)
  supply.equipment.inverter.standby = 25
  expect Forecast(supply, []).lowest() == 2000 - 24 * 25
}

test "the standby and the losses bring the time for running out forward" {
  // An hour takes 550 + 55 + 25 Wh. Two leave 540 of the 1,800 Wh, which last for 51 minutes.
  var supply = one_day(2000)
  supply.equipment.inverter.standby = 25
  supply.equipment.inverter.loss_percent = 10
  expect Forecast(supply, [fridge, heater]).runs_out_after() == 2 * 60 + 51
}

test "one more appliance never leaves the house better off" (
  supply: Supply,
  appliances: List<Appliance>,
  another: Appliance,
) {
  (fewer, more) = (Forecast(supply, appliances), Forecast(supply, appliances + [another]))
  for elapsed, flow in more.hours {
    expect flow.stored <= fewer.hours[elapsed].stored and flow.unmet >= fewer.hours[elapsed].unmet
  }
}
