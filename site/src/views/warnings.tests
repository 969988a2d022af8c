// The warnings of a close call and of a restart, in each of the three places that give them.
import random
import test_tabs { BrowserTab, css, open_tab }
import ../helpers/visits {
  enter_top_up, headline, open_house, open_plan, outcome, save_elsewhere, shown_and_printed,
}
import ../rules/advice { Advice }
import ../rules/appliance { Appliance }
import ../rules/catalog { Kind }
import ../rules/close_call_model { draw_house_near_reserve, slow_close_call }
import ../rules/example { example_plan }
import ../rules/outage { Sky }
import ../rules/plan { Supply }
import ../rules/power
import ../rules/restart_model { draw_house_with_motors, slow_restart }
import ../rules/samples { one_day, sump_pump_house, three_motors, with_top_up }
import ../words

with test_tabs

const all_is_well = "The inverter can run and start everything that’s on."

// Of the warnings that have this phrase, the headline and the outcome each give just the one that's
// due, if any. The printout has the outcome's.
fn expect_warnings(tab: BrowserTab, phrase: Str, as_it_stands: Str?, once_followed: Str?) {
  under_headline = tab.texts(css(".verdict .warning"))
  with_outcome = shown_and_printed(tab, "#switch-off", ".warning")
  expect under_headline.filter(it => it.contains(phrase)) == due(as_it_stands)
  expect with_outcome.filter(it => it.contains(phrase)) == due(once_followed)
}

fn due(warning: Str?) -> List<Text> { [warning else return []] }

fn expect_close_calls(tab: BrowserTab, as_it_stands: Str?, once_followed: Str?) {
  expect_warnings(tab, "close call", as_it_stands, once_followed)
}

fn expect_restarts(tab: BrowserTab, as_it_stands: Str?, once_followed: Str?) {
  expect_warnings(tab, "comes back", as_it_stands, once_followed)
  expect as_it_stands is none or not tab.has_text(css("body"), "start everything")
}

fn close_call(moment: Str) -> Text {
  "It’s a close call {moment}: a short burst of use in that hour could take the battery down to its reserve and cut the power."
}

fn restart(moment: Str, watts: Str = "3,400", limit: Str = "2,700") -> Text {
  "When the power comes back {moment}, the motors starting together could draw {watts} W, over the {limit} W surge limit. Start them one at a time."
}

test "a pump that only the reserve could run is a close call" {
  tab = open_plan(sump_pump_house(charge_percent: 10, start: 10))
  expect headline(tab) == "The power lasts the whole outage"

  // Three minutes of 895 W against 280 W of sun need 30.75 Wh, and each percent is 20 Wh.
  expect_close_calls(tab, close_call("Friday at 10 AM"), close_call("Friday at 10 AM"))
  tab.type("Charge at the start", "11")
  expect_close_calls(tab, close_call("Friday at 10 AM"), close_call("Friday at 10 AM"))
  tab.type("Charge at the start", "12")
  expect_close_calls(tab, none, none)
}

test "a top-up takes away the warning for its own hour, and not for the one before" {
  tab = open_plan(sump_pump_house(charge_percent: 14, start: 5))
  expect_close_calls(tab, close_call("Friday at 6 AM"), close_call("Friday at 6 AM"))
  enter_top_up(tab, "0.1", "6 AM")
  expect_close_calls(tab, none, none)
  enter_top_up(tab, "0.1", "7 AM")
  expect_close_calls(tab, close_call("Friday at 6 AM"), close_call("Friday at 6 AM"))
}

test "the list warns of a close call that following it leads into" {
  tab = open_tab("/")
  tab.type("Charge at the start", "50")
  expect headline(tab) == "The power runs out Friday at 9:05 PM"
  expect tab.texts(css(".steps b"))
    == ["Space heater", "Television", "Induction cooktop", "Microwave"]
  expect tab.is_visible("With these off, the power lasts until the grid is back on Monday at 4 PM.")
  expect_close_calls(tab, none, close_call("Sunday at 7 AM"))
  tab.click("Switch these off")
  expect_close_calls(tab, close_call("Sunday at 7 AM"), close_call("Sunday at 7 AM"))
}

test "the headline warns of a close call before the power runs out" {
  tab = open_tab("/")
  expect_close_calls(tab, none, none)
  tab.type("Charge at the start", "82")
  expect headline(tab) == "The power runs out Saturday at 8:21 PM"
  expect_close_calls(tab, close_call("Saturday at 7 AM"), none)
}

test "whatever the headline and the outcome say, each warns of just its own first close call" {
  set_time_limit(120s)
  var rng = random.new(4), warned_beside = Set<Text>()
  tab = open_house(one_day(1000), [])
  for _ in 0..40 {
    plan = draw_house_near_reserve(edit rng)
    save_elsewhere(tab, plan)
    as_it_stands = slow_close_call_warning(plan.supply, plan.appliances)
    once_followed = slow_close_call_warning(plan.supply, Advice(plan).followed)
    expect_close_calls(tab, as_it_stands, once_followed)
    if as_it_stands is not none { warned_beside.add(headline(tab)) }
    if once_followed is not none { warned_beside.add(tab.texts(css("#switch-off .outcome"))[0]) }
  }

  // The houses have to reach every form of the headline and of the outcome.
  openings: List<Text> = [
    "The power lasts", "The power runs out", "There’s enough energy",
    "Nothing more has to go", "With these off", "At best", "The essentials alone",
  ]
  expect openings.filter(opening => not warned_beside.any(it => it.starts_with(opening))) == []
}

fn slow_close_call_warning(supply: Supply, appliances: [Appliance]) -> Text? {
  elapsed = try slow_close_call(supply, appliances)
  close_call(words.moment(supply.outage, elapsed * 60))
}

test "three motors that restart together get a warning, unless they just meet the surge limit" {
  plan = with_top_up(three_motors(), 2000, 8)
  tab = open_plan(plan)
  expect headline(tab) == "The power runs out Friday at 11:41 PM"
  expect tab.has_text(css("#switch-off"), "8,617 Wh short")
  expect_restarts(tab, restart("Saturday at 8 AM"), restart("Saturday at 8 AM"))

  set_surge_limit(tab, "3399")
  just_over = restart("Saturday at 8 AM", limit: "3,399")
  expect_restarts(tab, just_over, just_over)
  set_surge_limit(tab, "3400")
  expect_restarts(tab, none, none)
  expect tab.is_visible(all_is_well)
}

fn set_surge_limit(tab: BrowserTab, watts: Str) {
  tab.click("Change your system")
  tab.type(css("[name=surge_limit]"), watts)
  tab.click("Save")
}

test "the power comes back with the sun, or with a top-up that doesn't last its hour" {
  var plan = three_motors()
  tab = open_plan(plan)
  expect_restarts(tab, restart("Monday at 10 AM"), restart("Monday at 10 AM"))
  plan.supply.outage.skies = [Sky.snowed_over; 8]
  save_elsewhere(tab, plan)
  expect_restarts(tab, none, none)
  enter_top_up(tab, "0.1", "8 AM")
  expect_restarts(tab, restart("Saturday at 8 AM"), restart("Saturday at 8 AM"))
}

test "an hour that's flagged as an overload gets no second warning" {
  plan = with_top_up(three_motors(), 2000, 8)
  tab = open_plan(plan)
  tab.click("Start every motor together")
  expect tab.is_visible("The inverter could overload and cut out: all day.")
  expect_restarts(tab, none, none)
}

test "the example is warned as it stands, and not once its list is followed" {
  tab = open_tab("/")
  expect_restarts(tab, restart("Monday at 7 AM", "10,015", "8,500"), none)
  expect tab.is_visible("The inverter could overload and cut out: 6 PM to 7 PM.")
  expect tab.texts(css(".steps b")) == ["Space heater", "Induction cooktop"]
}

test "with every motor starting together, the example has three overloads and no restart" {
  tab = open_tab("/")
  tab.click("Start every motor together")
  expect tab.texts(css(".overloads summary")) == ["7 AM to 8 AM", "12 PM to 1 PM", "6 PM to 7 PM"]
  expect_restarts(tab, none, none)
  expect tab.texts(css(".steps b")) == ["Space heater", "Well pump"]
  expect shown_and_printed(tab, "#extra-hours", ".run") == [
    "Space heater: Sunday at 8 PM for 2 hours, about 40 min an hour, if the battery shows at least 51%.",
  ]
}

test "a restart that only following the list brings is in the outcome alone" {
  var plan = three_motors()
  plan.add(Kind.laptop.typical(), 1)
  tab = open_plan(plan)
  expect headline(tab) == "The power runs out Friday at 11:41 PM"
  expect tab.is_visible(all_is_well) and tab.is_visible("No overload")
  expect tab.texts(css(".steps b")) == ["Laptop"]
  expect outcome(tab)[0].contains("is still 12,369 Wh short")
  expect_restarts(tab, none, restart("Monday at 10 AM"))
}

test "in any house, the headline and the outcome each warn of just their own first restart" {
  set_time_limit(120s)
  var rng = random.new(1), seen = Set<(Bool, Bool)>()
  tab = open_house(one_day(1000), [])
  for _ in 0..40 {
    plan = draw_house_with_motors(edit rng)
    save_elsewhere(tab, plan)
    as_it_stands = slow_restart_warning(plan.supply, plan.appliances)
    once_followed = slow_restart_warning(plan.supply, Advice(plan).followed)
    overloads = power.overloads(plan.appliances, plan.supply.equipment.inverter, plan.supply.starts)
    expect tab.is_visible(all_is_well) == (as_it_stands is none and overloads.is_empty())
    expect_restarts(tab, as_it_stands, once_followed)
    seen.add((as_it_stands is none, once_followed is none))
  }

  // The houses have to give each warning with the other and without it, and also neither.
  expect seen.size == 4
}

fn slow_restart_warning(supply: Supply, appliances: [Appliance]) -> Text? {
  (elapsed, watts) = try slow_restart(supply, appliances)
  limit = supply.equipment.inverter.surge_limit
  restart(words.moment(supply.outage, elapsed * 60), watts.with_commas(), limit.with_commas())
}

test "a house with every trouble is told of each, in order" {
  var plan = example_plan()
  plan.supply.equipment.charge_percent = 82
  for edit appliance in plan.appliances { appliance.status = :essential }

  tab = open_plan(plan)
  both: List<Text> = [close_call("Saturday at 7 AM"), restart("Monday at 7 AM", "10,015", "8,500")]
  expect headline(tab) == "The power runs out Saturday at 8:21 PM"
  expect tab.texts(css(".verdict > p:not(.energy-check)"))
    == both + ["The inverter could overload and cut out: 6 PM to 7 PM."]
  expect tab.count(css(".steps li")) == 0
  paragraphs = outcome(tab)
  expect paragraphs[0].starts_with(
    "At best, the power runs out Saturday at 8:21 PM. Over the whole outage, the house is still 10,245 Wh short."
  )
  expect paragraphs[1].starts_with(
    "The essentials alone could overload the inverter: 6 PM to 7 PM."
  )
  expect paragraphs[2..] == both
}
