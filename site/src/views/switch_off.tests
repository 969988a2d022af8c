import test_tabs { BrowserTab, css, open_tab }
import ../helpers/visits { headline, open_house, open_plan, outcome, save_elsewhere, start_over }
import ../rules/appliance { Appliance }
import ../rules/example { example_plan }
import ../rules/outage { Sky }
import ../rules/samples { fridge, heater, kettle, lamp, one_day, pump }

with test_tabs

test "following the list gives the line and the result that it promised" {
  tab = open_house(one_day(2000), [fridge, heater, lamp])
  expect tab.texts(css(".steps li > *"))
    == ["Heater", "Saves 2,000 Wh a day", "Energy for the whole outage"]
  expect tab.is_visible(
    "With these off, the power lasts until the grid is back on Saturday at 6 PM."
  )
  expect tab.is_visible("See the 1 thing to switch off")
  promised = tab.attribute(css("path.advised"), "d")
  tab.click("Switch these off")
  expect tab.attribute(css("path.charge"), "d") == promised
  expect headline(tab) == "The power lasts the whole outage"
  expect tab.is_visible("Already off: Heater.") and not tab.is_visible("Switch these off")
  tab.click("Undo")
  expect tab.is_checked("Heater is on")
}

test "starring something takes it off the list" {
  tab = open_house(one_day(2000), [fridge, lamp, heater])
  tab.click("Heater is essential")
  expect tab.texts(css(".steps b")) == ["Lamp"]
  tab.click("Switch these off")
  expect tab.is_checked("Heater is on") and not tab.is_checked("Lamp is on")
}

test "dragging something up the ranking saves it" {
  tab = open_house(one_day(1450), [fridge, kettle, lamp])
  expect tab.texts(css(".steps b")) == ["Lamp"]
  tab.drag(css(".ranking > li:last-child > button"), css(".ranking > li:first-child > button"))
  expect tab.texts(css(".steps b")) == ["Kettle"]
}

test "it says so when even the essentials don't last" {
  tab = open_house(one_day(1000), [fridge, heater, lamp])
  expect tab.texts(css(".steps span"))
    == ["Energy until Friday at 7:38 PM", "Energy until Saturday at 12 PM"]
  expect tab.has_text(css("#switch-off .outcome"), "At best, the power runs out Saturday at 12 PM.")
}

test "an overload is on the list, until only essentials cause it" {
  tab = open_house(one_day(100_000), [Appliance { ..pump, status: :essential }, kettle])
  expect tab.texts(css(".steps small")) == ["Saves 100 Wh a day, and eases an overload"]
  tab.click("Kettle is essential")
  expect tab.count(css(".steps li")) == 0
  expect tab.has_text(
    css("#switch-off .outcome"),
    "The essentials alone could overload the inverter: 7 AM to 8 AM.",
  )
}

// The example's outage on a portable station, with only these appliances from the catalog.
fn open_portable_station(names: [Str]) -> BrowserTab {
  tab = open_tab("/")
  start_over(tab, "Remove every appliance")
  tab.click("Change your system")
  tab.click("Portable station")
  tab.click("Save")
  tab.click("Add appliances")
  for name in names { tab.click(css(".kind", text: name)) }

  tab.click("Done")
  tab
}

fn runs_out(moment: Str, short: Str, needs: Str) -> Text {
  "At best, the power runs out {moment}. Over the whole outage, the house is still {short} short. To last longer, it needs {needs}."
}

const all_but_charge = "a lower reserve, a larger battery or another source of power"

test "an oxygen concentrator that doesn't last keeps its hours" {
  tab = open_portable_station(["Oxygen concentrator"])
  expect outcome(tab) == [runs_out("Friday at 8:31 PM", "24,249 Wh", all_but_charge)]
}

test "more charge and a lower reserve are offered only when there's some to be had" {
  tab = open_portable_station(["Oxygen concentrator"])
  always_offered = "a larger battery or another source of power"
  tab.type("Kept in reserve", "0")
  expect outcome(tab) == [runs_out("Friday at 9:01 PM", "24,049 Wh", always_offered)]
  tab.type("Charge at the start", "50")
  expect outcome(tab)
    == [runs_out("Friday at 6:31 PM", "25,049 Wh", "more charge at the start, {always_offered}")]
}

test "more charge isn't offered when the sun fills the battery anyway" {
  var plan = example_plan()
  plan.supply.equipment.charge_percent = 80
  plan.supply.outage.start = 8
  plan.supply.outage.days = 4
  plan.supply.outage.skies = [Sky.snowed_over; 8]
  tab = open_plan(plan)
  expect outcome(tab)
    == [runs_out("Saturday at 10:34 PM", "14,070 Wh", "more charge at the start, {all_but_charge}")]
  plan.supply.outage.skies[0] = :sunny
  save_elsewhere(tab, plan)
  expect outcome(tab) == [runs_out("Sunday at 7:19 PM", "8,985 Wh", all_but_charge)]
}

test "a larger battery isn't offered when it too would start below its reserve" {
  (charge, reserve, needs) = each(
    ("50", "100", "a lower reserve or another source of power"),
    ("5", "10", "more charge at the start, a lower reserve or another source of power"),
  )
  tab = open_tab("/")
  tab.type("Charge at the start", charge)
  tab.type("Kept in reserve", reserve)
  expect outcome(tab).map(text => text.cut_text("To last longer, ").1)
    == [some("it needs {needs}.")]
}

test "another source of power is offered when nothing else would help" {
  var supply = one_day(1_000_000)
  supply.equipment.reserve_percent = 0
  supply.equipment.inverter.running_limit = 500_000
  supply.equipment.inverter.surge_limit = 500_000
  tab = open_house(supply, [Appliance { ..heater, watts: 500_000, status: :essential }])
  expect outcome(tab) == [runs_out("Friday at 8 PM", "1,000,000 Wh", "another source of power")]
}

test "the shortfall is what's left once the list is followed" {
  tab = open_portable_station(["Oxygen concentrator", "Television"])
  expect tab.texts(css(".steps b")) == ["Television"]
  expect outcome(tab) == [runs_out("Friday at 8:31 PM", "24,249 Wh", all_but_charge)]
}

test "an empty house that runs out hears nothing of essentials" {
  tab = open_portable_station([])
  tab.type("Charge at the start", "10")
  needs = "more charge at the start, a lower reserve or another source of power"
  expect outcome(tab) == [runs_out("Friday at 4 PM", "215 Wh", needs)]
}

test "essentials that overload the inverter aren't moved or switched off" {
  tab = open_portable_station(["Oxygen concentrator", "Sump pump"])
  tab.click("Sump pump is essential")
  warning = "The essentials alone could overload the inverter: all day. They need a larger inverter, or another source of power for some of them."
  expect tab.texts(css(".overloads summary, .overloads p")) == [
    "all day",
    "When “Sump pump” starts, the house draws 2,750 W. That’s 50 W over the surge limit.",
    "On then: Oxygen concentrator and Sump pump.",
    "A full battery won’t prevent this. {warning}",
  ]
  expect outcome(tab) == [runs_out("Friday at 8:04 PM", "27,417 Wh", all_but_charge), warning]
}

test "of two that overload the inverter, only the unstarred one has to give way" {
  tab = open_portable_station(["Oxygen concentrator", "Sump pump"])
  expect tab.texts(css(".steps b")) == ["Sump pump"]
  expect tab.texts(css(".overloads > p")) == [
    "A full battery won’t prevent this. Move something that isn’t essential to another hour, or switch it off: Sump pump.",
  ]
  expect outcome(tab) == [runs_out("Friday at 8:31 PM", "24,249 Wh", all_but_charge)]
}
