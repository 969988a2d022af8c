import test_tabs { css }
import ../helpers/visits { open_house }
import ../rules/samples { fridge, heater, kettle, one_day, pump }

with test_tabs

test "it says when the power runs out" {
  tab = open_house(one_day(2000), [fridge, heater])
  expect tab.texts(css(".verdict > *")) == [
    "The power runs out Friday at 9:16 PM",
    "That’s 3 h 16 min into the outage. The house goes short in 21 of its 24 hours.",
    "The inverter can run and start everything that’s on.",
  ]
}

test "it says how low the battery gets when the power lasts" {
  // The fridge takes 650 Wh overnight, and 30 more at dawn.
  tab = open_house(one_day(2000, panels: 1000), [fridge])
  expect tab.texts(css(".verdict h2")) == ["The power lasts the whole outage"]
  expect tab.is_visible("The battery’s lowest point is 66%, and its reserve is 10%.")
}

test "an overload is flagged when plenty of energy remains" {
  tab = open_house(one_day(100_000), [fridge, pump, kettle, heater])
  expect tab.texts(css(".verdict > *")) == [
    "There’s enough energy, but too much is on at once",
    "The battery’s lowest point is 96%, and its reserve is 10%.",
    "The inverter could overload and cut out: 7 AM to 8 AM and 6 PM to 7 PM.",
  ]
}
