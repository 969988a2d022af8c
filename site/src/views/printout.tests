import test_tabs { css, open_tab }
import ../helpers/visits { enter_top_up, open_house }
import ../rules/catalog { Kind }
import ../rules/samples { fridge, heater, lamp, one_day }

with test_tabs

test "the printout has the list, and nothing of the planner" {
  tab = open_house(one_day(2000), [fridge, heater, lamp])
  expect not tab.is_visible("Power outage plan")
  tab.click("Print the list")
  tab.set_printing(true)
  expect tab.is_visible("Power outage plan") and not tab.is_visible("Print the list")
  expect tab.texts(css(".conditions")) == [
    "1 day from Friday at 6 PM, with a 2 kWh battery at 100% and 0 kW of panels. Weather: Fri sunny, Sat sunny. This plan counts on the battery’s reserve being set to 10%.",
  ]
  expect tab.texts(css(".to-switch-off li > *")) == ["Heater", "Saves 2,000 Wh a day"]
  expect tab.texts(css(".to-keep li > *"))
    == ["Fridge (essential)", "all day, about 20 min an hour", "Lamp", "8 PM to 10 PM"]
}

test "the printout states the plan's own reserve, even if there's none" {
  tab = open_tab("/")
  for reserve in [10, 0, 35] {
    tab.type("Kept in reserve", "{reserve}")
    tab.set_printing(true)
    expect tab.has_text(
      css(".conditions"),
      "Mon sunny. This plan counts on the battery’s reserve being set to {reserve}%.",
    )
    tab.set_printing(false)
  }
}

test "the printout says that it counts on the top-up, even with nothing to switch off" {
  tab = open_house(one_day(2000), [fridge])
  enter_top_up(tab, "0.55", "12 PM")
  tab.set_printing(true)
  expect tab.texts(css(".conditions")) == [
    "1 day from Friday at 6 PM, with a 2 kWh battery at 100% and 0 kW of panels. Weather: Fri sunny, Sat sunny. This plan counts on the battery’s reserve being set to 10%. It also counts on a top-up of 0.55 kWh at 12 PM each day.",
  ]
}

test "what's been switched off in the plan is still printed, with what's still wrong" {
  tab = open_house(one_day(1000), [fridge, heater, lamp])
  tab.click("Switch these off")
  tab.set_printing(true)
  expect tab.texts(css(".to-switch-off b")) == ["Heater", "Lamp"]
  expect tab.has_text(css(".printout .outcome"), "runs out Saturday at 12 PM")
}

test "a CPAP machine isn't held to its planned hours" {
  tab = open_house(one_day(2000), [Kind.cpap.typical(), lamp])
  tab.set_printing(true)
  expect tab.texts(css(".printout h2")) == ["Switch off", "Keep running"]
  expect tab.is_visible("Run what isn’t essential in these hours only.")
  expect tab.texts(css(".to-keep li > *"))
    == ["CPAP machine (essential)", "10 PM to 6 AM", "Lamp", "8 PM to 10 PM"]
}

test "extra hours come last, as exceptions to be skipped if the gauge is lower" {
  tab = open_tab("/")
  tab.set_printing(true)
  expect tab.texts(css(".printout h2")) == ["Switch off", "Keep running", "Extra hours"]
  expect tab.texts(css(".exceptions > p")) == [
    "These are exceptions to the “Switch off” list. Check the battery’s gauge as each begins, and skip it if the gauge is lower than its figure. Switch off again when its time is up.",
  ]
  expect tab.texts(css(".to-switch-off b")) == ["Space heater", "Induction cooktop"]
}
