import ./catalog { Kind }
import ./example { example_plan }
import ./samples { fridge, lamp, one_day }

test "a second of the same thing gets its own id and name" {
  var plan = Plan { supply: one_day(1000), appliances: [lamp, fridge] }
  plan.add(fridge, 5)
  plan.add(fridge, 5)
  expect plan.appliances.map(it => it.id) == [5, 1, 6, 7]
  expect plan.appliances.map(it => it.name) == ["Lamp", "Fridge", "Fridge 2", "Fridge 3"]
}

test "an update keeps the rank, and doesn't bring back what's been removed" {
  var plan = Plan { supply: one_day(1000), appliances: [lamp, fridge] }
  brighter = Appliance { ..lamp, watts: 20 }
  plan.update(lamp, brighter)
  expect plan.appliances == [brighter, fridge]
  plan.remove(lamp.id)
  plan.update(brighter, lamp)
  expect plan.appliances == [fridge]
}

test "everything in the catalog has hours, and its motors surge" {
  for kind in Kind.all {
    expect kind.typical().daily_energy() > 0
    if kind.starting is some(starting) { expect starting > kind.watts }
  }
}

test "a saved plan reads back the same" {
  expect Plan.from_saved(json.encode(example_plan())) == example_plan()
}

test "a saved plan can repeat even the largest id" {
  appliances = [fridge, lamp].map(it => Appliance { ..it, id: Int.max_value() })
  text = json.encode(Plan { supply: one_day(1000), appliances })
  plan = Plan.from_saved(text) else panic("it's a plan")
  expect plan.appliances.map(it => it.name) == ["Fridge", "Lamp"]
  expect plan.appliances[0].id != plan.appliances[1].id
}

// The page wrote this before there was a margin.
const saved_without_margin = """
  \{"supply":\{"equipment":\{"panels":0,"capacity":1000,"reserve_percent":10,"charge_percent":100,
  "inverter":\{"running_limit":2000,"surge_limit":3500,"standby":0,"loss_percent":0}},
  "outage":\{"weekday":"friday","start":18,"days":1,"season":"winter","skies":["sunny","sunny",
  "sunny","sunny","sunny","sunny","sunny","sunny"]},"starts":"one_at_a_time"},
  "appliances":[\{"id":1,"name":"Fridge","kind":"other","watts":150,"starting_watts":1200,
  "minutes":20,"schedule":\{"is_on":[true,true,true,true,true,true,true,true,true,true,true,true,
  true,true,true,true,true,true,true,true,true,true,true,true]},"status":"essential"},\{"id":5,
  "name":"Lamp","kind":"other","watts":10,"minutes":60,"schedule":\{"is_on":[false,false,false,
  false,false,false,false,false,false,false,false,false,false,false,false,false,false,false,false,
  false,true,true,false,false]},"status":"on"}]}
  """

test "a plan that was saved without a margin opens as it was, with 10%" {
  plan = Plan.from_saved(saved_without_margin) else panic("it's a plan")
  expect plan == Plan { supply: one_day(1000), appliances: [fridge, lamp] }
  expect plan.supply.margin_percent == 10
}

test "a saved margin is kept, up to 50%" {
  var plan = example_plan()
  plan.supply.margin_percent = 50
  text = json.encode(plan)
  expect Plan.from_saved(text) == plan
  expect Plan.from_saved(text.replace(`"margin_percent":50`, `"margin_percent":51`)) is none
}

test "a plan that was saved before there were top-ups has none" {
  with_margin =
    saved_without_margin.replace(`"one_at_a_time"`, `"one_at_a_time","margin_percent":25`)
  supply = Supply { ..one_day(1000), margin_percent: 25, top_up: none }
  expect Plan.from_saved(with_margin) == Plan { supply, appliances: [fridge, lamp] }
  expect example_plan().supply.top_up is none
}

test "a saved top-up is kept, from 0.1 to 100 kWh" {
  (amount, beyond) = each((100, 99), (100_000, 100_001))
  var plan = example_plan()
  plan.supply.top_up = TopUp { amount, hour: 23 }
  text = json.encode(plan)
  expect Plan.from_saved(text) == plan
  expect Plan.from_saved(text.replace(`"amount":` + "{amount}", `"amount":` + "{beyond}")) is none
  expect Plan.from_saved(text.replace(`"hour":23`, `"hour":24`)) is none
}
