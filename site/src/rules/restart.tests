import random
import ./plan { Plan }
import ./restart_model { draw_house_with_motors, slow_restart }
import ./samples { fridge, one_day, three_motors, with_top_up }
import ./schedule { between, during }

fn first_hour(plan: Plan) -> Int? { first_too_large(plan.supply, plan.appliances)?.elapsed }

// Two refrigerators that start at 2,400 W together, with no sun, from Friday at 6 PM.
fn two_fridges(charge_percent: Int) -> Plan {
  var supply = one_day(1000)
  supply.equipment.charge_percent = charge_percent
  supply.equipment.inverter.surge_limit = 2399
  Plan { supply, appliances: [fridge, Appliance { ..fridge, id: 2 }] }
}

test "the outage's first hour isn't a restart, though a top-up then lifts an empty battery" {
  expect first_hour(with_top_up(two_fridges(0), 500, 18)) is none
  expect first_hour(with_top_up(two_fridges(0), 500, 19)) == 1
}

test "a top-up has to lift the battery above its reserve, and not just up to it" {
  expect first_hour(with_top_up(two_fridges(0), 100, 8)) is none
  expect first_hour(with_top_up(two_fridges(0), 101, 8)) == 14
}

test "a battery that just reaches its reserve as the top-up comes has never cut the power" {
  expect first_hour(with_top_up(two_fridges(30), 900, 20)) is none
  expect first_hour(with_top_up(two_fridges(29), 900, 20)) == 2
}

test "a restart that's safe, or that's flagged already, doesn't hide a later one" {
  var plan = with_top_up(three_motors(), 100, 8)
  plan.supply.equipment.panels = 3000
  expect first_hour(plan) == 16
  var safe = copy plan, flagged = copy plan
  safe.appliances[2].schedule = between(9, 8)
  flagged.appliances.push(Appliance { ..fridge, id: 9, watts: 1500, schedule: during([8]) })
  expect first_hour(safe) is some(later) and later > 16
  expect first_hour(flagged) is some(later) and later > 16
}

test "the first restart that's too large is the slow model's" {
  var rng = random.new(2), warned = 0
  for _ in 0..1000 {
    plan = draw_house_with_motors(edit rng)
    found = first_too_large(plan.supply, plan.appliances).map(it => (it.elapsed, it.watts))
    expect found == slow_restart(plan.supply, plan.appliances)
    if found is not none { warned += 1 }
  }

  expect 100 < warned < 900
}
