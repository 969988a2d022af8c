// The warning that the motors could trip the inverter when the power comes back.
import random
import test_tabs { BrowserTab, css, open_tab }
import ./helpers/visits { enter_top_up, headline, open_house, open_plan, save_elsewhere }
import ./rules/advice { Advice }
import ./rules/appliance { Appliance }
import ./rules/outage { Sky }
import ./rules/plan { Supply }
import ./rules/power
import ./rules/restart_model { draw_house_with_motors, slow_restart }
import ./rules/samples { one_day, three_motors, with_top_up }
import ./words

with test_tabs

const all_is_well = "The inverter can run and start everything that’s on."

// The headline and the outcome each give just this warning, if any. The printout has the outcome's.
fn expect_restarts(tab: BrowserTab, as_it_stands: Str?, once_followed: Str?) {
  expect warnings(tab, ".verdict") == due(as_it_stands)
  expect as_it_stands is none or not tab.has_text(css("body"), "start everything")
  expect warnings(tab, "#switch-off") == due(once_followed)
  tab.set_printing(true)
  expect warnings(tab, ".printout") == due(once_followed)
  tab.set_printing(false)
}

fn warnings(tab: BrowserTab, part: Str) -> List<Text> {
  tab.texts(css("{part} .warning")).filter(text => text.contains("comes back"))
}

fn due(warning: Str?) -> List<Text> { [warning else return []] }

fn warning(moment: Str, watts: Str = "3,400", limit: Str = "2,700") -> Text {
  "When the power comes back {moment}, the motors starting together could draw {watts} W, over the {limit} W surge limit. Start them one at a time."
}

test "three motors that restart together get a warning, unless they just meet the surge limit" {
  plan = with_top_up(three_motors(), 2000, 8)
  tab = open_plan(plan)
  expect headline(tab) == "The power runs out Friday at 11:41 PM"
  expect tab.has_text(css("#switch-off"), "8,617 Wh short")
  expect_restarts(tab, warning("Saturday at 8 AM"), warning("Saturday at 8 AM"))

  set_surge_limit(tab, "3399")
  just_over = warning("Saturday at 8 AM", limit: "3,399")
  expect_restarts(tab, just_over, just_over)
  set_surge_limit(tab, "3400")
  expect_restarts(tab, none, none)
  expect tab.is_visible(all_is_well)
}

fn set_surge_limit(tab: BrowserTab, watts: Str) {
  tab.click("Change your system")
  tab.type(css("[name=surge_limit]"), watts)
  tab.click("Save")
}

test "the power comes back with the sun, or with a top-up that doesn't last its hour" {
  var plan = three_motors()
  tab = open_plan(plan)
  expect_restarts(tab, warning("Monday at 10 AM"), warning("Monday at 10 AM"))
  plan.supply.outage.skies = [Sky.snowed_over; 8]
  save_elsewhere(tab, plan)
  expect_restarts(tab, none, none)
  enter_top_up(tab, "0.1", "8 AM")
  expect_restarts(tab, warning("Saturday at 8 AM"), warning("Saturday at 8 AM"))
}

test "an hour that's flagged as an overload gets no second warning" {
  plan = with_top_up(three_motors(), 2000, 8)
  tab = open_plan(plan)
  tab.click("Start every motor together")
  expect tab.is_visible("The inverter could overload and cut out: all day.")
  expect_restarts(tab, none, none)
}

test "the example is warned as it stands, and not once its list is followed" {
  tab = open_tab("/")
  expect_restarts(tab, warning("Monday at 7 AM", "10,015", "8,500"), none)
  expect tab.is_visible("The inverter could overload and cut out: 6 PM to 7 PM.")
  expect tab.texts(css(".steps b")) == ["Space heater", "Induction cooktop"]
}

test "in any house, the headline and the outcome each warn of just their own first restart" {
  set_time_limit(120s)
  var rng = random.new(1), seen = Set<(Bool, Bool)>()
  tab = open_house(one_day(1000), [])
  for _ in 0..40 {
    plan = draw_house_with_motors(edit rng)
    save_elsewhere(tab, plan)
    as_it_stands = slow_warning(plan.supply, plan.appliances)
    once_followed = slow_warning(plan.supply, Advice(plan).followed)
    overloads = power.overloads(plan.appliances, plan.supply.equipment.inverter, plan.supply.starts)
    expect tab.is_visible(all_is_well) == (as_it_stands is none and overloads.is_empty())
    expect_restarts(tab, as_it_stands, once_followed)
    seen.add((as_it_stands is none, once_followed is none))
  }

  // The houses have to give each warning with the other and without it, and also neither.
  expect seen.size == 4
}

fn slow_warning(supply: Supply, appliances: [Appliance]) -> Text? {
  (elapsed, watts) = try slow_restart(supply, appliances)
  limit = supply.equipment.inverter.surge_limit
  warning(words.moment(supply.outage, elapsed * 60), watts.with_commas(), limit.with_commas())
}
