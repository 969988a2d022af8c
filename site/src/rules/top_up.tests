import ./advice { Advice }
import ./appliance { Appliance }
import ./close_call
import ./example { example_plan }
import ./forecast { Forecast }
import ./outage { Sky }
import ./plan { Plan, Supply }
import ./remedies
import ./samples { sump_pump_house, television_house, with_top_up }
import ../words

fn planned(plan: Plan) -> Forecast { Forecast(plan.supply, plan.appliances) }

fn at_best(plan: Plan) -> Forecast { Forecast(plan.supply, Advice(plan).followed) }

fn runs_out(plan: Plan, forecast: Forecast) -> Text {
  words.moment(plan.supply.outage, forecast.runs_out_after() else return "never")
}

fn listed(plan: Plan) -> List<Text> { Advice(plan).steps.map(it => it.appliance.name) }

fn starred_television(charge_percent: Int) -> Plan {
  var plan = television_house()
  plan.supply.equipment.charge_percent = charge_percent
  plan.appliances[0].status = :essential
  plan
}

test "1 kWh at 6 AM carries the example past midnight, with the same list" {
  plan = with_top_up(example_plan(), 1000, 6)
  forecast = planned(plan)
  expect runs_out(plan, forecast) == "Sunday at 1:09 AM"
  expect (forecast.dark_hours(), forecast.shortfall()) == (15, 5733)
  expect forecast.hours[14].stored == 5328
  expect listed(plan) == listed(example_plan())
}

test "a top-up that's too late for the headline still shortens the list" {
  var without = example_plan()
  without.supply.equipment.charge_percent = 50
  without.supply.outage.skies = [Sky.snowed_over; 8]
  expect runs_out(without, planned(without)) == "Friday at 9:01 PM"
  expect runs_out(without, at_best(without)) == "Saturday at 2:02 PM"

  plan = with_top_up(without, 6000, 8)
  expect runs_out(plan, planned(plan)) == "Friday at 9:01 PM"
  expect runs_out(plan, at_best(plan)) == "never"
  expect listed(plan).size == 7 and listed(plan) == listed(without).filter(it => it != "Lights")
}

test "a top-up comes before its hour's use, and may be just enough" {
  house = starred_television(100)
  enough = planned(with_top_up(house, 600, 10))
  expect enough.runs_out_after() is none and enough.percent(enough.lowest()) == 10

  small = planned(with_top_up(house, 550, 10))
  expect (runs_out(house, small), small.shortfall()) == ("Saturday at 3:30 PM", 50)

  late = planned(with_top_up(house, 600, 11))
  expect (runs_out(house, late), late.shortfall(), late.dark_hours())
    == ("Saturday at 10 AM", 100, 1)
}

test "it comes in the outage's first hour, and not again as the grid comes back" {
  house = starred_television(50)
  expect runs_out(house, planned(house)) == "Saturday at 12 AM"
  forecast = planned(with_top_up(house, 500, 16))
  expect runs_out(house, forecast) == "Saturday at 5 AM"
  expect forecast.hours.map(it => Int(it.topped_up)) == [500] + List.filled(23, 0)
}

test "what a full battery has no room for is lost, and doesn't run the house" {
  first = planned(with_top_up(starred_television(90), 100_000, 16)).hours[0]
  expect (first.topped_up, first.supplied, first.stored) == (200, 100, 1900)
}

test "a top-up has no losses, and fills the reserve first" {
  var house = starred_television(0)
  house.supply.equipment.inverter.loss_percent = 100
  forecast = planned(with_top_up(house, 300, 16))
  expect forecast.hours[0].topped_up == 300 and forecast.runs_out_after() == 30
}

test "a top-up prevents a close call in its own hour, but not in the one before" {
  house = sump_pump_house(charge_percent: 14, start: 5)
  expect runs_out(house, planned(house)) == "never"
  expect close_call.first(house.supply, house.appliances) == 1
  expect close_call.first(with_top_up(house, 100, 6).supply, house.appliances) is none
  expect close_call.first(with_top_up(house, 100, 7).supply, house.appliances) == 1
}

test "more charge isn't offered if the top-up fills the battery anyway" {
  house = starred_television(50)
  expect remedies.for_shortfall(house).has(:more_charge)
  expect remedies.for_shortfall(with_top_up(house, 1000, 16))
    == [:lower_reserve, :larger_battery, :another_source]
}

type Few = List<Appliance> where it.size <= 4

test "adding a top-up or raising it never makes the power run out sooner" (
  supply: Supply,
  appliances: Few,
  amounts: (Amount, Amount),
  hour: Hour,
) {
  without = Plan { supply: Supply { ..supply, top_up: none }, appliances }
  smaller = with_top_up(without, min(amounts.0, amounts.1), hour)
  larger = with_top_up(without, max(amounts.0, amounts.1), hour)
  expect minutes(planned(without)) <= minutes(planned(smaller)) <= minutes(planned(larger))
  expect minutes(at_best(without)) <= minutes(at_best(smaller)) <= minutes(at_best(larger))
}

fn minutes(forecast: Forecast) -> Int { forecast.runs_out_after() else (forecast.hours.size * 60) }
