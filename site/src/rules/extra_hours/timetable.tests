import random
import ./extra_hours_model { draw_house_with_spare, slow_extra_hours }
import ../plan { Plan }
import ../samples { heater, kettle, lamp, one_day, pump }
import ../schedule { Hour, all_day, during }

fn ranks_by_hour(supply: Supply, appliances: [Appliance]) -> List<List<Int>> {
  ranks = List.filled_by(appliances.size, rank => Int(rank))
  Timetable(supply, appliances).is_extra.map(row => ranks.filter(rank => row[rank]))
}

// The hours on the clock that the last appliance is given.
fn hours_given(supply: Supply, appliances: [Appliance]) -> List<Int> {
  var hours = List<Int>()
  for elapsed, ranks in ranks_by_hour(supply, appliances) {
    if ranks.has(appliances.size - 1) { hours.push(supply.outage.hour_at(elapsed)) }
  }

  hours
}

fn off_at(appliance: Appliance, hours: [Hour]) -> Appliance {
  Appliance { ..appliance, schedule: during(hours), status: :off }
}

// The kettle can't run beside this.
fn pump_at(hours: [Hour]) -> Appliance { Appliance { ..pump, schedule: during(hours) } }

test "spare energy is spent late, and the margin isn't rounded" {
  // Four hours of the heater leave 500 Wh of 2,500, which is 20%. Of 2,499, 499 Wh are 19.97%.
  house = [Appliance { ..heater, status: :off }]
  expect hours_given(one_day(2500), house) == [18, 19, 20, 21]
  expect hours_given(one_day(2499), house) == [19, 20, 21]
}

test "an overloaded hour moves to the one before, or else the one after" {
  supply = one_day(100_000)
  expect hours_given(supply, [pump_at([7]), off_at(kettle, [7])]) == [6]
  expect hours_given(supply, [pump_at([6, 7]), off_at(kettle, [7])]) == [8]
  expect hours_given(supply, [pump_at([6, 7, 8]), off_at(kettle, [7])]) == []
}

test "it doesn't move to an hour that's painted, taken or outside the outage" {
  supply = one_day(100_000)
  expect hours_given(supply, [pump_at([7]), off_at(kettle, [6, 7])]) == [6, 8]
  expect hours_given(supply, [pump_at([6, 7, 9]), off_at(kettle, [7, 9])]) == [8]
  expect hours_given(supply, [pump_at([18]), off_at(kettle, [18])]) == [19]
  expect hours_given(supply, [pump_at([16, 17]), off_at(kettle, [17])]) == []
}

test "another appliance's extra hour can be what overloads it" {
  expect hours_given(one_day(100_000), [off_at(pump, [7]), off_at(kettle, [7])]) == [6]
}

test "a lack of energy moves nothing, but may send an overloaded hour later" {
  // The battery begins at its reserve, and the sun has it past the margin by 9 AM.
  var supply = one_day(2000, panels: 2000)
  supply.equipment.charge_percent = 10
  supply.outage.start = 6
  expect hours_given(supply, [off_at(kettle, [8])]) == []
  expect hours_given(supply, [off_at(kettle, [9])]) == [9]
  blocker = Appliance { ..pump_at([8]), minutes: 1 }
  expect hours_given(supply, [blocker, off_at(kettle, [8])]) == [9]
}

test "nothing fits if the reserve and the margin come to more than the battery" {
  var supply = one_day(100_000)
  supply.equipment.reserve_percent = 90
  house = [Appliance { ..lamp, watts: 0, schedule: all_day, status: :off }]
  expect hours_given(supply, house).size == 24
  supply.margin_percent = 11
  expect hours_given(supply, house) == []
}

test "it agrees with the slow model, in houses with a little to spare" {
  set_time_limit(120s)
  has_top_up = each(false, true)
  var rng = random.new(1), with_extras = 0
  for _ in 0..300 {
    Plan { supply, appliances } = draw_house_with_spare(edit rng, has_top_up)
    expected = slow_extra_hours(supply, appliances)
    expect ranks_by_hour(supply, appliances) == expected
    if expected.any(it => not it.is_empty()) { with_extras += 1 }
  }

  expect with_extras > 100
}

type Few = List<Appliance> where it.size <= 4

test "it agrees with the slow model, in any house" (supply: Supply, appliances: Few) {
  set_time_limit(120s)
  expect ranks_by_hour(supply, appliances) == slow_extra_hours(supply, appliances)
}
