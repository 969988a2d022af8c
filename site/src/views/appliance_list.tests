import test_tabs { css }
import ../helpers/visits { headline, open_house }
import ../rules/samples { fridge, heater, lamp, one_day }

with test_tabs

test "each row has its ratings and a day's energy" {
  tab = open_house(one_day(2000), [fridge, heater])
  expect tab.texts(css(".identity small")) == ["150 W · 1,200 to start · 20 min/h", "500 W"]
  expect tab.texts(css(".daily")) == ["1,200 Wh a day", "2,000 Wh a day"]
}

test "switching something off changes the answer, and starring it switches it back on" {
  tab = open_house(one_day(2000), [fridge, heater])
  tab.click("Heater is on")
  expect headline(tab) == "The power lasts the whole outage"
  expect tab.texts(css(".daily")) == ["1,200 Wh a day", "Off"]
  tab.click("Heater is essential")
  expect headline(tab) == "The power runs out Friday at 9:16 PM"
  expect tab.is_checked("Heater is on") and tab.is_disabled("Heater is on")
}

test "a switch goes back on, and an essential can go off once its star is removed" {
  tab = open_house(one_day(2000), [fridge, heater])
  tab.click("Fridge is essential")
  expect tab.is_checked("Fridge is on") and tab.is_enabled("Fridge is on")
  tab.click("Fridge is on")
  expect tab.texts(css(".daily")) == ["Off", "2,000 Wh a day"]
  tab.click("Fridge is on")
  expect tab.texts(css(".daily")) == ["1,200 Wh a day", "2,000 Wh a day"]
}

test "the keys change the ranking, and it's saved" {
  tab = open_house(one_day(2000), [fridge, heater, lamp])
  tab.press_in(css(".ranking > li:last-child > button"), "space")
  tab.press("up")
  tab.press("space")
  tab.reload()
  expect tab.texts(css(".identity b")) == ["Fridge", "Lamp", "Heater"]
}
