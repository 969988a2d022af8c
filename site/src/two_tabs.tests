// What one tab's controls do to a plan that another tab has changed.
import test_tabs { css, open_tab }
import ./rules/appliance { Appliance }
import ./rules/samples { fridge, heater, one_day }
import ./rules/schedule { during }
import ./visits { open_house, saved_plan, set_house_unheard }

with test_tabs

test "painting an hour keeps the watts and the hours that this tab hasn't heard of" {
  tab = open_house(one_day(2000), [heater])
  corrected = Appliance { ..heater, watts: 1500, schedule: during([1]) }
  set_house_unheard(tab, one_day(2000), [corrected])
  tab.click("Heater at 3 AM")
  expect saved_plan(tab).appliances == [Appliance { ..corrected, schedule: during([1, 3]) }]
}

test "an hour that's ticked in a form keeps one that another tab paints meanwhile" {
  first = open_house(one_day(2000), [heater])
  second = open_tab("/")
  first.click("Edit Heater")
  first.click(css(".hour-choices label", text: "12 PM"))
  second.click("Heater at 3 AM")
  first.click("Save")
  expect saved_plan(first).appliances[0].schedule == during([3, 12, 18, 19, 20, 21])
}

test "the equipment form keeps a battery and a reserve that this tab hasn't heard of" {
  tab = open_house(one_day(9000), [fridge])
  tab.click("Change your system")
  var supply = one_day(2000)
  supply.equipment.reserve_percent = 50
  set_house_unheard(tab, supply, [fridge])
  tab.type(css("[name=standby]"), "40")
  tab.click("Save")
  supply.equipment.inverter.standby = 40
  expect saved_plan(tab).supply == supply
}
