// The warning that the motors could trip the inverter when the power comes back.
import test_tabs { BrowserTab, css }
import ./rules/samples { three_motors, with_top_up }
import ./visits { headline, open_house }

with test_tabs

const all_is_well = "The inverter can run and start everything that’s on."

// The headline and the outcome each give just this warning, if any. The printout has the outcome's.
fn expect_restarts(tab: BrowserTab, as_it_stands: Str?, once_followed: Str?) {
  expect warnings(tab, ".verdict") == due(as_it_stands)
  expect as_it_stands is none or not tab.has_text(css("body"), "start everything")
  expect warnings(tab, "#switch-off") == due(once_followed)
  tab.set_printing(true)
  expect warnings(tab, ".printout") == due(once_followed)
  tab.set_printing(false)
}

fn warnings(tab: BrowserTab, part: Str) -> List<Text> {
  tab.texts(css("{part} .warning")).filter(text => text.contains("comes back"))
}

fn due(warning: Str?) -> List<Text> { [warning else return []] }

fn warning(moment: Str, watts: Str = "3,400", limit: Str = "2,700") -> Text {
  "When the power comes back {moment}, the motors starting together could draw {watts} W, over the {limit} W surge limit. Start them one at a time."
}

test "three motors that restart together get a warning, unless they just meet the surge limit" {
  plan = with_top_up(three_motors(), 2000, 8)
  tab = open_house(plan.supply, plan.appliances)
  expect headline(tab) == "The power runs out Friday at 11:41 PM"
  expect tab.has_text(css("#switch-off"), "8,617 Wh short")
  expect_restarts(tab, warning("Saturday at 8 AM"), warning("Saturday at 8 AM"))

  set_surge_limit(tab, "3399")
  just_over = warning("Saturday at 8 AM", limit: "3,399")
  expect_restarts(tab, just_over, just_over)
  set_surge_limit(tab, "3400")
  expect_restarts(tab, none, none)
  expect tab.is_visible(all_is_well)
}

fn set_surge_limit(tab: BrowserTab, watts: Str) {
  tab.click("Change your system")
  tab.type(css("[name=surge_limit]"), watts)
  tab.click("Save")
}
