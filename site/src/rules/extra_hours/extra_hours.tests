import random
import ./extra_hours_model { draw_house_with_spare, slow_extra_hours, slow_gauge, slow_outage }
import ../../words
import ../advice { Advice }
import ../catalog { Kind }
import ../example { example_plan }
import ../outage { Sky }
import ../plan { Plan }
import ../samples { sump_pump_house, television_house, with_top_up }

fn listed(plan: Plan) -> List<Text> {
  runs(plan.supply, Advice(plan).followed).map(run => {
    start = words.moment(plan.supply.outage, run.start * 60)
    note = if run.is_after_top_up { " after the top-up" } else { "" }
    "{run.appliance.name}, {start}, {run.hours} h, {run.gauge}%{note}"
  })
}

fn with_margin(plan: Plan, percent: Int) -> Plan {
  Plan { ..plan, supply: Supply { ..plan.supply, margin_percent: percent } }
}

test "the example's cooktop moves to 5 PM, and the margin decides how often" {
  expect listed(example_plan()) == [
    "Induction cooktop, Friday at 5 PM, 1 h, 87%",
    "Induction cooktop, Saturday at 5 PM, 1 h, 71%",
    "Induction cooktop, Sunday at 5 PM, 1 h, 55%",
  ]
  expect listed(with_margin(example_plan(), 20)) == [
    "Induction cooktop, Saturday at 5 PM, 1 h, 71%",
    "Induction cooktop, Sunday at 5 PM, 1 h, 55%",
  ]
  expect listed(with_margin(example_plan(), 50)) == []
  expect listed(with_margin(example_plan(), 0)) == [
    "Induction cooktop, Friday at 5 PM, 1 h, 95%",
    "Induction cooktop, Saturday at 5 PM, 1 h, 79%",
    "Induction cooktop, Sunday at 5 PM, 1 h, 63%",
    "Space heater, Sunday at 9 PM, 1 h, 42%",
  ]
}

test "the cooktop moves later if the hour before is outside the outage" {
  var plan = example_plan()
  plan.supply.outage.start = 18
  plan.supply.outage.days = 1
  expect Advice(plan).steps.map(it => it.appliance.name) == ["Induction cooktop"]
  expect listed(plan) == ["Induction cooktop, Friday at 7 PM, 1 h, 74%"]
}

test "one bad night doesn't cost the sunny days after it" {
  var plan = example_plan()
  plan.supply.equipment.charge_percent = 20
  plan.supply.outage.skies = [Sky.sunny; 8]
  plan.supply.outage.skies[0] = :stormy
  expect listed(plan).size == 21 and not listed(plan).any(it => it.contains("Friday"))
  expect listed(plan)[..9] == [
    "Wi-Fi router, Saturday at 8 AM, 56 h, 10%",
    "Well pump, Saturday at 12 PM, 1 h, 11%",
    "Microwave, Saturday at 12 PM, 1 h, 11%",
    "Lights, Saturday at 5 PM, 6 h, 78%",
    "Induction cooktop, Saturday at 5 PM, 1 h, 78%",
    "Well pump, Saturday at 6 PM, 1 h, 70%",
    "Microwave, Saturday at 6 PM, 1 h, 70%",
    "Television, Saturday at 7 PM, 3 h, 64%",
    "Space heater, Saturday at 7 PM, 3 h, 64%",
  ]
}

test "a run may end with exactly the margin left, and may cross midnight" {
  plan = television_house()
  expect listed(plan) == ["Television, Saturday at 12 AM, 16 h, 90%"]
  expect listed(with_margin(plan, 11)) == ["Television, Saturday at 1 AM, 15 h, 85%"]
  expect listed(with_margin(plan, 0)) == ["Television, Friday at 10 PM, 18 h, 100%"]
}

test "what she switched off herself takes its turn by rank" {
  var plan = television_house()
  plan.add(Appliance { ..Kind.laptop.typical(), status: :off }, 1)
  expect listed(plan) == ["Television, Saturday at 12 AM, 16 h, 90%"]
  plan.appliances.reverse()
  expect listed(plan)
    == ["Television, Saturday at 4 AM, 12 h, 88%", "Laptop, Saturday at 9 AM, 6 h, 63%"]
}

test "an hour that would be a close call isn't given" {
  var plan = with_margin(sump_pump_house(charge_percent: 11, start: 10), 0)
  plan.appliances[0].status = :off
  expect listed(plan) == ["Sump pump, Friday at 11 AM, 23 h, 12%"]
  plan.supply.equipment.charge_percent = 12
  expect listed(plan) == ["Sump pump, Friday at 10 AM, 24 h, 12%"]
}

test "nothing fits before a shortage, even on a sunny day" {
  var plan = example_plan()
  plan.supply.equipment.charge_percent = 80
  plan.supply.outage.start = 8
  plan.supply.outage.days = 4
  plan.supply.outage.skies = [Sky.snowed_over; 8]
  plan.supply.outage.skies[0] = :sunny
  expect listed(plan) == []
}

test "a top-up lowers the figures before it, and makes room for more" {
  expect listed(with_top_up(example_plan(), 1000, 6)) == [
    "Induction cooktop, Friday at 5 PM, 1 h, 85%",
    "Induction cooktop, Saturday at 5 PM, 1 h, 76%",
    "Induction cooktop, Sunday at 5 PM, 1 h, 67%",
    "Space heater, Sunday at 8 PM, 2 h, 49%",
  ]
}

test "a run that begins with a top-up has a figure for just after it" {
  var snowed_in = with_top_up(example_plan(), 6000, 8)
  snowed_in.supply.equipment.charge_percent = 50
  snowed_in.supply.outage.skies = [Sky.snowed_over; 8]
  expect listed(snowed_in) == [
    "Wi-Fi router, Monday at 8 AM, 8 h, 29% after the top-up",
    "Well pump, Monday at 12 PM, 1 h, 21%",
    "Microwave, Monday at 12 PM, 1 h, 21%",
  ]

  var plan = with_top_up(television_house(), 1300, 4)
  plan.supply.equipment.charge_percent = 15
  expect listed(plan) == ["Television, Saturday at 4 AM, 12 h, 70% after the top-up"]
}

test "the margin has to be left just before a top-up, and what won't fit is no help" {
  // The battery is full again at 8 PM, which leaves 16 of the next 20 hours for the television.
  expect listed(with_top_up(television_house(), 100_000, 20))
    == ["Television, Friday at 4 PM, 4 h, 30%", "Television, Saturday at 12 AM, 16 h, 90%"]
  expect listed(with_top_up(television_house(), 100_000, 12))
    == ["Television, Friday at 8 PM, 20 h, 90%"]
}

test "the runs are the slow model's hours, joined and in order, with its figures" (seed: u8) {
  set_time_limit(120s)
  var rng = random.new(seed)
  Plan { supply, appliances } = draw_house_with_spare(edit rng, has_top_up: each(false, true))
  extras = slow_extra_hours(supply, appliances)
  found = runs(supply, appliances)
  expect found == found.sorted_by(it => (it.start, it.rank))
  for elapsed, ranks in extras {
    expect found
        .filter(it => it.start <= elapsed < it.start + it.hours)
        .map(it => Int(it.rank))
        .sorted()
      == ranks
  }

  for run in found {
    expect run.appliance == appliances[run.rank] and run.hours > 0
    expect not found.any(it => it.rank == run.rank and it.start == run.start + run.hours)
    expect slow_gauge(supply, appliances, extras, run.start) == Int(run.gauge)
    expect run.is_after_top_up == (supply.top_up?.hour == supply.outage.hour_at(run.start))
  }
}

test "running them does no harm, and following the list leaves them as they were" (seed: u8) {
  set_time_limit(120s)
  var rng = random.new(seed)
  var plan = draw_house_with_spare(edit rng, has_top_up: each(false, true))
  (supply, advice) = (copy plan.supply, Advice(plan))
  found = runs(supply, advice.followed)
  without = List.filled(supply.outage.hour_count(), List<Int>())
  var extras = copy without
  for run in found {
    for elapsed in run.start..run.start + run.hours { extras[elapsed].push(run.rank) }
  }

  before = slow_outage(supply, advice.followed, without)
  for elapsed, hour in slow_outage(supply, advice.followed, extras) {
    expect extras[elapsed].is_empty() or not hour.is_overloaded
    expect hour.short == before[elapsed].short
      and hour.is_close_call == before[elapsed].is_close_call
  }

  plan.switch_off(advice.steps.map(it => it.appliance.id))
  expect runs(supply, Advice(plan).followed) == found
}
