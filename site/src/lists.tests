// The rules' lists are proved, but no claim covers how they reach the page. So this reads them
// back.
import test_tabs { BrowserTab, css }
import ./helpers/visits { open_house }
import ./rules/appliance { Appliance }
import ./rules/samples { fridge, heater, kettle, lamp, one_day, pump }

with test_tabs

// It has an essential that's ranked last, something that's off, three to go and one to stay. Of its
// 1,260 Wh, the fridge takes 1,200, which leaves enough for the lamp alone.
fn open_crowded_house() -> BrowserTab {
  radio = Appliance { ..lamp, id: 6, name: "Radio", status: :off }
  open_house(one_day(1400), [heater, radio, pump, lamp, kettle, fridge])
}

test "the page shows every step, in order, and counts them" {
  tab = open_crowded_house()
  expect tab.is_visible("See the 3 things to switch off")
  expect tab.is_visible("Already off: Radio.")

  // The first hour takes 800 Wh, or 550 without the pump. The next two take 550 and 560.
  expect tab.texts(css(".steps li > *")).chunks(3).map(parts => parts.join(" | ")) == [
    "Kettle | Saves 100 Wh a day | Energy until Friday at 7:50 PM",
    "Pump | Saves 500 Wh a day | Energy until Friday at 8:17 PM",
    "Heater | Saves 2,000 Wh a day | Energy for the whole outage",
  ]
  tab.click("Switch these off")
  expect tab.is_visible("Already off: Heater, Radio, Pump and Kettle.")
}

test "the printout has every appliance once, under the right heading" {
  tab = open_crowded_house()
  tab.set_printing(true)
  expect tab.texts(css(".to-switch-off li > *")).chunks(2).map(parts => parts.join(" | ")) == [
    "Radio | Off from the start",
    "Kettle | Saves 100 Wh a day",
    "Pump | Saves 500 Wh a day",
    "Heater | Saves 2,000 Wh a day",
  ]
  expect tab.texts(css(".to-keep b")) == ["Lamp", "Fridge (essential)"]
}

test "every part of the page flags an overload that only starting together causes" {
  var supply = one_day(100_000)
  supply.starts = :together
  tab = open_house(supply, [fridge, pump])
  hours = "7 AM to 8 AM and 6 PM to 7 PM"
  expect tab.texts(css(".summary span")) == ["Energy lasts", "Overload"]
  expect tab.is_visible("The inverter could overload and cut out: {hours}.")
  expect tab.texts(css(".overloads summary")) == [hours]
  expect tab.name_of(css(`.overloaded[aria-label^="7 AM"]`))
    == "7 AM: 1,150 W running, 4,200 W starting"
  expect (tab.count(css(".hour.overloaded")), tab.count(css(".overload-mark"))) == (2, 2)
  expect tab.count(css(".system .lit")) == 0
  tab.set_printing(true)
  expect tab.texts(css(".to-switch-off li > *"))
    == ["Pump", "Saves 500 Wh a day, and eases an overload"]
}
