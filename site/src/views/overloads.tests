import test_tabs { css }
import ../helpers/visits { open_house }
import ../rules/appliance { Appliance }
import ../rules/samples { fridge, heater, kettle, one_day, pump }

with test_tabs

test "each overload names its cause, and goes when something moves to another hour" {
  tab = open_house(one_day(100_000), [fridge, pump, kettle, heater])
  tab.click(css("summary", text: "6 PM to 7 PM"))
  expect tab.texts(css(".overloads details > *")) == [
    "7 AM to 8 AM",
    "With everything running, the house draws 2,650 W. That’s 650 W over the running limit.",
    "On then: Fridge, Pump and Kettle.",
    "6 PM to 7 PM",
    "When “Pump” starts, the house draws 3,650 W. That’s 150 W over the surge limit.",
    "On then: Fridge, Pump and Heater.",
  ]
  tab.click("Kettle at 7 AM")
  tab.click("Kettle at 8 AM")
  expect tab.texts(css(".overloads summary")) == ["6 PM to 7 PM"]
  expect tab.count(css(".flagged[aria-pressed=true]")) == 3
  expect tab.name_of(css("#hours-4 .flagged")) == "Heater at 6 PM"
  tab.click("Heater is on")
  expect tab.count(css(".overloads, .flagged")) == 0
}

test "starting every motor together finds an overload that one at a time doesn't" {
  tab = open_house(one_day(100_000), [fridge, pump])
  expect tab.is_visible("No overload")
  tab.click("Start every motor together")
  expect tab.is_visible(
    "When the motors start together, the house draws 4,200 W. That’s 700 W over the surge limit."
  )
}

test "a lone motor is named, even when all motors start together" {
  var supply = one_day(100_000)
  supply.starts = :together
  supply.equipment.inverter.surge_limit = 3499
  tab = open_house(supply, [heater, pump, Appliance { ..fridge, status: :off }])
  expect tab.texts(css(".overloads details p")) == [
    "When “Pump” starts, the house draws 3,500 W. That’s 1 W over the surge limit.",
    "On then: Heater and Pump.",
  ]
}
