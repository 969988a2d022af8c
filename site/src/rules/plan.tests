import ./catalog { Kind }
import ./example { example_plan }
import ./samples { fridge, lamp, one_day }

test "a second of the same thing gets its own id and name" {
  var plan = Plan { supply: one_day(1000), appliances: [lamp, fridge] }
  plan.add(fridge, 5)
  plan.add(fridge, 5)
  expect plan.appliances.map(it => it.id) == [5, 1, 6, 7]
  expect plan.appliances.map(it => it.name) == ["Lamp", "Fridge", "Fridge 2", "Fridge 3"]
}

test "an update keeps the rank, and doesn't bring back what's been removed" {
  var plan = Plan { supply: one_day(1000), appliances: [lamp, fridge] }
  brighter = Appliance { ..lamp, watts: 20 }
  plan.update(lamp, brighter)
  expect plan.appliances == [brighter, fridge]
  plan.remove(lamp.id)
  plan.update(brighter, lamp)
  expect plan.appliances == [fridge]
}

test "everything in the catalog has hours, and its motors surge" {
  for kind in Kind.all {
    expect kind.typical().daily_energy() > 0
    if kind.starting is some(starting) { expect starting > kind.watts }
  }
}

test "a saved plan reads back the same" {
  expect Plan.from_saved(json.encode(example_plan())) == example_plan()
}

test "a saved plan can repeat even the largest id" {
  appliances = [fridge, lamp].map(it => Appliance { ..it, id: Int.max_value() })
  text = json.encode(Plan { supply: one_day(1000), appliances })
  plan = Plan.from_saved(text) else panic("it's a plan")
  expect plan.appliances.map(it => it.name) == ["Fridge", "Lamp"]
  expect plan.appliances[0].id != plan.appliances[1].id
}
