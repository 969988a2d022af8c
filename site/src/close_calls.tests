// The warning that a short burst could cut the power, in each of the three places that give it.
import random
import test_tabs { BrowserTab, css, open_tab }
import ./helpers/visits { enter_top_up, headline, open_house, open_plan, save_elsewhere }
import ./rules/advice { Advice }
import ./rules/appliance { Appliance }
import ./rules/close_call_model { draw_house_near_reserve, slow_close_call }
import ./rules/plan { Supply }
import ./rules/samples { one_day, sump_pump_house }
import ./words

with test_tabs

// The headline and the outcome each warn of just this hour, if any. The printout has the outcome's.
fn expect_close_calls(tab: BrowserTab, as_it_stands: Str?, once_followed: Str?) {
  expect warnings(tab, ".verdict") == due(as_it_stands)
  expect warnings(tab, "#switch-off") == due(once_followed)
  tab.set_printing(true)
  expect warnings(tab, ".printout") == due(once_followed)
  tab.set_printing(false)
}

fn warnings(tab: BrowserTab, part: Str) -> List<Text> {
  tab.texts(css("{part} .warning")).filter(text => text.contains("close call"))
}

fn due(hour: Str?) -> List<Text> {
  named = hour else return []
  [
    "It’s a close call {named}: a short burst of use in that hour could take the battery down to its reserve and cut the power.",
  ]
}

test "a pump that only the reserve could run is a close call" {
  tab = open_plan(sump_pump_house(charge_percent: 10, start: 10))
  expect headline(tab) == "The power lasts the whole outage"

  // Three minutes of 895 W against 280 W of sun need 30.75 Wh, and each percent is 20 Wh.
  expect_close_calls(tab, "Friday at 10 AM", "Friday at 10 AM")
  tab.type("Charge at the start", "11")
  expect_close_calls(tab, "Friday at 10 AM", "Friday at 10 AM")
  tab.type("Charge at the start", "12")
  expect_close_calls(tab, none, none)
}

test "a top-up takes away the warning for its own hour, and not for the one before" {
  tab = open_plan(sump_pump_house(charge_percent: 14, start: 5))
  expect_close_calls(tab, "Friday at 6 AM", "Friday at 6 AM")
  enter_top_up(tab, "0.1", "6 AM")
  expect_close_calls(tab, none, none)
  enter_top_up(tab, "0.1", "7 AM")
  expect_close_calls(tab, "Friday at 6 AM", "Friday at 6 AM")
}

test "the list warns of a close call that following it leads into" {
  tab = open_tab("/")
  tab.type("Charge at the start", "50")
  expect headline(tab) == "The power runs out Friday at 9:05 PM"
  expect tab.texts(css(".steps b"))
    == ["Space heater", "Television", "Induction cooktop", "Microwave"]
  expect tab.is_visible("With these off, the power lasts until the grid is back on Monday at 4 PM.")
  expect_close_calls(tab, none, "Sunday at 7 AM")
  tab.click("Switch these off")
  expect_close_calls(tab, "Sunday at 7 AM", "Sunday at 7 AM")
}

test "the headline warns of a close call before the power runs out" {
  tab = open_tab("/")
  expect_close_calls(tab, none, none)
  tab.type("Charge at the start", "82")
  expect headline(tab) == "The power runs out Saturday at 8:21 PM"
  expect_close_calls(tab, "Saturday at 7 AM", none)
}

test "whatever the headline and the outcome say, each warns of just its own first close call" {
  set_time_limit(120s)
  var rng = random.new(4), warned_beside = Set<Text>()
  tab = open_house(one_day(1000), [])
  for _ in 0..40 {
    plan = draw_house_near_reserve(edit rng)
    save_elsewhere(tab, plan)
    as_it_stands = first_close_call(plan.supply, plan.appliances)
    once_followed = first_close_call(plan.supply, Advice(plan).followed)
    expect_close_calls(tab, as_it_stands, once_followed)
    if as_it_stands is not none { warned_beside.add(headline(tab)) }
    if once_followed is not none { warned_beside.add(tab.texts(css("#switch-off .outcome"))[0]) }
  }

  // The houses have to reach every form of the headline and of the outcome.
  openings: List<Text> = [
    "The power lasts", "The power runs out", "There’s enough energy",
    "Nothing more has to go", "With these off", "At best", "The essentials alone",
  ]
  expect openings.filter(opening => not warned_beside.any(it => it.starts_with(opening))) == []
}

fn first_close_call(supply: Supply, appliances: [Appliance]) -> Text? {
  slow_close_call(supply, appliances).map(elapsed => words.moment(supply.outage, elapsed * 60))
}
