import ./appliance { Status }
import ./samples { fridge, heater, kettle, lamp, one_day, pump }
import ./schedule { Hour, between }

fn suggested(supply: Supply, appliances: List<Appliance>) -> List<Text> {
  Advice(Plan { supply, appliances }).steps.map(step => step.appliance.name)
}

test "a plan that works needs nothing switched off" {
  expect suggested(one_day(4000), [fridge, heater, lamp]).is_empty()
  expect suggested(one_day(4000), []).is_empty()
}

test "a small appliance stays on when a larger one is the problem" {
  expect suggested(one_day(2000), [fridge, heater, lamp]) == ["Heater"]
}

test "the ranking decides which of two gets the last of the energy" {
  // There are 1,305 Wh to use, and the fridge takes 1,200.
  expect suggested(one_day(1450), [fridge, kettle, lamp]) == ["Lamp"]
  expect suggested(one_day(1450), [fridge, lamp, kettle]) == ["Kettle"]
}

test "an overload is cured even when there's energy to spare" {
  advice = Advice(Plan { supply: one_day(100_000), appliances: [fridge, pump, kettle] })
  expect advice.steps == [Step { appliance: kettle, would_overload: true, runs_out_after: none }]
}

test "an essential stays on, though it's ranked last and drains the battery" {
  expect suggested(one_day(2000), [lamp, Appliance { ..heater, status: :essential }]) == ["Lamp"]
}

test "each step says how long the power lasts once it's done" {
  // The 900 Wh last for 1 h 38 min with the heater, and for 18 hours with only the fridge.
  advice = Advice(Plan { supply: one_day(1000), appliances: [fridge, heater, lamp] })
  expect advice.steps == [
    Step { appliance: lamp, would_overload: false, runs_out_after: 98 },
    Step { appliance: heater, would_overload: false, runs_out_after: 18 * 60 },
  ]
}

test "something that runs on spare sun stays on, even if the nights are dark" {
  at_noon = Appliance { ..heater, schedule: between(12, 13) }
  expect suggested(one_day(500, panels: 3000), [fridge, at_noon, lamp]) == ["Lamp"]
}

// Houses are built from the samples, since freely generated appliances nearly always overload.
type Sample = Int where 0 <= it < 5

test "the advice is what the ranking calls for, and no more" (
  picks: List<(Sample, Status, Hour, Hour)>,
  size: u8,
  panels: u8,
) {
  supply = one_day(500 + Int(size) * 200, panels: Int(panels) * 50)
  appliances = picks.map(((sample, status, from, to)) => Appliance {
    ..[fridge, pump, kettle, heater, lamp][sample],
    status,
    schedule: between(from, to),
  })

  advice = Advice(Plan { supply, appliances })
  bare = Forecast(supply, appliances.filter(it => it.status == :essential))
  expect Forecast(supply, advice.followed).runs_out_after() == bare.runs_out_after()
  expect Advice(Plan { supply, appliances: advice.followed }).steps.is_empty()

  var switched_off = List<Appliance>()
  for rank, appliance in reverse appliances {
    if advice.followed[rank] == appliance { continue }
    switched_off.push(appliance)

    // It wouldn't fit even if everything ranked below it gave way.
    house = advice.followed[..rank]
      + [appliance]
      + appliances[rank + 1..].filter(it => it.status == :essential)
    overloads = power.overloads(house, supply.equipment.inverter, supply.starts)
    expect Forecast(supply, house).shortfall() > bare.shortfall()
      or overloads.any(it => it.appliances.has(appliance))
  }

  expect advice.steps.map(step => step.appliance) == switched_off
}
