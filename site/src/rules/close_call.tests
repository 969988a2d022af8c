import random
import ./close_call_model { draw_house_near_reserve, slow_close_call }
import ./plan { Plan }
import ./samples { heater, one_day, pump }
import ./schedule { during }
import ./top_up { TopUp }

// From 11 AM in winter, the panels make 56% of their rating. There are `usable` Wh to draw on.
fn at_midday(panels: Int, usable: Int) -> Supply {
  var supply = one_day(100, panels: panels)
  supply.equipment.reserve_percent = 100 - usable
  supply.outage.start = 11
  supply
}

fn burst(watts: Int, minutes: Int, hours: [Hour] = [11]) -> Appliance {
  Appliance { ..pump, watts, minutes, schedule: during(hours) }
}

test "a burst may take exactly what the battery has to use, and no more" {
  // Six minutes of 300 W beyond the sun take 30 Wh.
  expect first(at_midday(1000, 30), [burst(860, 6)]) is none
  expect first(at_midday(1000, 30), [burst(861, 6)]) == 0
}

test "neither the sun nor the losses are rounded" {
  // The panels make 560.56 W, and the forecast counts 560. With 1% lost, 555 W draw 560.55.
  var supply = at_midday(1001, 0)
  supply.equipment.inverter.loss_percent = 1
  expect first(supply, [burst(555, 6)]) is none
  expect first(supply, [burst(556, 6)]) == 0
}

test "the worst moment may come after the shortest burst has ended" {
  // The house is 24 Wh behind the sun after 1 minute, and 60 Wh behind after 10.
  house = [burst(1200, 1), burst(800, 10)]
  expect first(at_midday(1000, 60), house) is none
  expect first(at_midday(1000, 59), house) == 0
}

test "a battery below its reserve has nothing to use, and the sun alone may do" {
  var supply = at_midday(1000, 0)
  supply.equipment.charge_percent = 5
  expect first(supply, [burst(560, 6)]) is none
  expect first(supply, [burst(561, 6)]) == 0
}

test "only the first is named, and none from the hour when the power runs out" {
  supply = at_midday(1000, 10)
  expect first(supply, [burst(1000, 6, hours: [12, 14])]) == 1
  expect first(supply, [burst(1000, 6, hours: [14]), burst(1000, 60, hours: [12])]) is none
  expect first(supply, [burst(1000, 6, hours: [12]), heater]) == 1
  expect first(supply, [Appliance { ..burst(1000, 6), status: :off }]) is none
  expect first(supply, []) is none
}

test "the outage's last hour counts too" {
  var supply = at_midday(1000, 10)
  supply.outage.start = 12
  expect first(supply, [burst(1000, 6)]) == 23
}

test "it agrees with the slow model, in houses that are near their reserves" {
  var rng = random.new(1)
  for _ in 0..300 {
    Plan { supply, appliances } = draw_house_near_reserve(edit rng)
    expect first(supply, appliances) == slow_close_call(supply, appliances)
  }
}

test "it agrees with the slow model, when a small top-up comes early in the outage" {
  var rng = random.new(2), changed = 0
  for _ in 0..300 {
    Plan { supply, appliances } = draw_house_near_reserve(edit rng)
    top_up = TopUp { amount: 100 + rng.below(20), hour: supply.outage.hour_at(rng.below(3)) }
    topped_up = Supply { ..supply, top_up }
    expect first(topped_up, appliances) == slow_close_call(topped_up, appliances)
    if first(topped_up, appliances) != first(supply, appliances) { changed += 1 }
  }

  expect changed > 10
}

test "it agrees with the slow model, in any house" (supply: Supply, appliances: List<Appliance>) {
  expect first(supply, appliances) == slow_close_call(supply, appliances)
}
