import test_tabs { css }
import ../rules/appliance { Appliance }
import ../rules/samples { fridge, heater, kettle, lamp, one_day, pump }
import ../visits { headline, open_house }

with test_tabs

test "following the list gives the line and the result that it promised" {
  tab = open_house(one_day(2000), [fridge, heater, lamp])
  expect tab.texts(css(".steps li > *"))
    == ["Heater", "Saves 2,000 Wh a day", "Energy for the whole outage"]
  expect tab.is_visible(
    "With these off, the power lasts until the grid is back on Saturday at 6 PM."
  )
  expect tab.is_visible("See the 1 thing to switch off")
  promised = tab.attribute(css("path.advised"), "d")
  tab.click("Switch these off")
  expect tab.attribute(css("path.charge"), "d") == promised
  expect headline(tab) == "The power lasts the whole outage"
  expect tab.is_visible("Already off: Heater.") and not tab.is_visible("Switch these off")
  tab.click("Undo")
  expect tab.is_checked("Heater is on")
}

test "starring something takes it off the list" {
  tab = open_house(one_day(2000), [fridge, lamp, heater])
  tab.click("Heater is essential")
  expect tab.texts(css(".steps b")) == ["Lamp"]
  tab.click("Switch these off")
  expect tab.is_checked("Heater is on") and not tab.is_checked("Lamp is on")
}

test "dragging something up the ranking saves it" {
  tab = open_house(one_day(1450), [fridge, kettle, lamp])
  expect tab.texts(css(".steps b")) == ["Lamp"]
  tab.drag(css(".ranking > li:last-child > button"), css(".ranking > li:first-child > button"))
  expect tab.texts(css(".steps b")) == ["Kettle"]
}

test "it says so when even the essentials don't last" {
  tab = open_house(one_day(1000), [fridge, heater, lamp])
  expect tab.texts(css(".steps span"))
    == ["Energy until Friday at 7:38 PM", "Energy until Saturday at 12 PM"]
  expect tab.has_text(css("#switch-off .outcome"), "At best, the power runs out Saturday at 12 PM.")
}

test "an overload is on the list, until only essentials cause it" {
  tab = open_house(one_day(100_000), [Appliance { ..pump, status: :essential }, kettle])
  expect tab.texts(css(".steps small")) == ["Saves 100 Wh a day, and eases an overload"]
  tab.click("Kettle is essential")
  expect tab.count(css(".steps li")) == 0
  expect tab.has_text(
    css("#switch-off .outcome"),
    "The essentials alone could overload the inverter: 7 AM to 8 AM.",
  )
}
