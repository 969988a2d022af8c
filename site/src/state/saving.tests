import test_tabs { css, open_blank_tab, open_tab, role }
import ../helpers/visits { headline, open_house, saved_plan, start_over }
import ../rules/appliance { Appliance }
import ../rules/plan { Plan }
import ../rules/samples { fridge, heater, one_day }

with test_tabs

test "a change is kept through a reload" {
  tab = open_tab("/")
  tab.type("Lasting for", "5 days")
  tab.reload()
  expect tab.value("Lasting for") == "5"
}

test "starting over can be undone, and done again" {
  tab = open_tab("/")
  start_over(tab, "Remove every appliance")
  expect tab.is_visible("Energy lasts") and tab.is_visible("No overload")
  tab.click("Undo")
  expect tab.is_visible("Runs out after 29 h 55 min") and tab.is_visible("Overload")
  expect tab.is_disabled("Undo")
  tab.click("Redo")
  expect tab.is_visible("Energy lasts")
  start_over(tab, "Go back to the example house")
  expect tab.is_visible("Overload")
}

test "going back to the example is known as that, and a second time changes nothing" {
  tab = open_house(one_day(2000), [fridge])
  for _ in 0..2 { start_over(tab, "Go back to the example house") }

  tab.click("Undo")
  expect saved_plan(tab) == Plan { supply: one_day(2000), appliances: [fridge] }
  tab.click("Redo")
  tab.reload()
  expect tab.has_text(css(".introduction"), "example house")
  expect headline(tab) == "The power runs out Saturday at 9:55 PM"
}

test "the page goes on working when it can't save" {
  tab = open_tab("/")
  tab.set_storage_full(true)
  tab.type("Lasting for", "5 days")
  tab.type("In the season", "summer")
  expect (tab.value("In the season"), tab.value("Lasting for")) == ("summer", "5")
  tab.click("Undo")
  expect (tab.value("In the season"), tab.value("Lasting for")) == ("spring_or_fall", "5")
}

test "a saved plan that can't be read isn't passed off as the example" {
  tab = open_blank_tab()
  tab.store(:local, "plan", "[1, 2")
  tab.visit("/")
  expect tab.has_text(role(:alert), "couldn’t be read")
  expect headline(tab) == "The power runs out Saturday at 9:55 PM"
}

test "two appliances that were saved under one id are still told apart" {
  tab = open_house(one_day(2000), [fridge, Appliance { ..heater, id: fridge.id }])
  tab.click("Edit Heater")
  tab.click("Remove")
  expect saved_plan(tab).appliances == [fridge]
}
