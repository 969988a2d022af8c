import ./samples { fridge, heater, ideal_inverter, kettle, pump }
import ./schedule { between, during }

test "the largest motor starts while everything else runs" {
  expect draw_at([fridge, pump, heater], 18, :one_at_a_time)
    == Draw { running: 1650, starting: 3650 }
  expect draw_at([fridge, pump, heater], 19, :one_at_a_time)
    == Draw { running: 650, starting: 1700 }
  expect draw_at([], 19, :one_at_a_time) == Draw { running: 0, starting: 0 }
}

test "motors that fit one at a time may not fit together" {
  expect broken_limit([fridge, pump], 7, ideal_inverter, :one_at_a_time) is none
  expect draw_at([fridge, pump], 7, :together).starting == 4200
  expect broken_limit([fridge, pump], 7, ideal_inverter, :together) is some(:surge)
}

test "a draw may equal a limit, and not pass it by a watt" {
  exact = Inverter { ..ideal_inverter, running_limit: 1150, surge_limit: 3150 }
  weak = Inverter { ..exact, running_limit: 1149 }
  stiff = Inverter { ..exact, surge_limit: 3149 }
  expect broken_limit([fridge, pump], 7, exact, :one_at_a_time) is none
  expect broken_limit([fridge, pump], 7, weak, :one_at_a_time) is some(:running)
  expect broken_limit([fridge, pump], 7, stiff, :one_at_a_time) is some(:surge)
}

test "each combination that's too much is listed with its appliances" {
  found = overloads([fridge, pump, kettle, heater], ideal_inverter, :one_at_a_time)
  expect found.map(it => (it.hours, it.limit))
    == [(during([7]), Limit.running), (during([18]), Limit.surge)]
  expect found[1].appliances == [fridge, pump, heater]
}

test "a combination that lasts for hours is listed once" {
  small = Inverter { ..ideal_inverter, running_limit: 600 }
  expect overloads([fridge, heater], small, :one_at_a_time).map(it => it.hours) == [between(18, 22)]
}
