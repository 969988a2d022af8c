import test_tabs { css, open_tab, role }
import ../helpers/visits { enter_top_up, open_house, open_plan }
import ../rules/samples { fridge, heater, kettle, one_day, pump, television_house, with_top_up }

with test_tabs

test "the charge falls to the reserve at the minute when the power runs out" {
  tab = open_house(one_day(2000, panels: 1000), [fridge, heater])
  line = tab.attribute(css("path.charge"), "d") else ""
  expect line.starts_with("M0 0 L60 275 L120 550 L180 825 L196 900 L240 900 L300 900 ")
  expect line.ends_with(" L1200 0 L1260 0 L1320 0 L1380 15 L1440 40")
  expect tab.attribute(css("path.reserve"), "d") == "M0 900 H1440"

  // The house is short from 9:16 PM until 8 AM.
  expect tab.attribute(css(".blackout rect"), "x") == "196"
  expect tab.attribute(css(".blackout rect"), "width") == "644"
  expect (tab.attribute(css(".runs-out"), "style") else "").contains("13.61")
}

test "the sun and the demand share one scale, and one axis" {
  tab = open_house(one_day(2000, panels: 1000), [fridge, heater])
  expect tab.texts(css(".flow-plot .scale span")) == ["1", "kWh", "0"]
  expect tab.texts(css(".axis span")) == ["6 PM", "Sat", "6 AM", "12 PM"]
  expect (tab.attribute(css("path.demand"), "d") else "").contains("V450 H240 V950 H300")
  expect (tab.attribute(css("path.solar"), "d") else "").contains("H780 V980 H840 V860 H900")
}

test "an overloaded hour is marked, though the battery is nearly full" {
  tab = open_house(one_day(100_000), [fridge, pump, kettle])
  expect (tab.attribute(css(".overload-mark"), "style") else "").contains("56.25%")
  expect tab.count(css(".blackout rect, .runs-out")) == 0
}

test "pointing at an hour reads out its figures" {
  tab = open_house(one_day(2000), [fridge, heater])
  tab.point_at(css(".plots"), tab.bounding_box(css(".plots")).width * 3.5 / 24.0, 40.0)
  expect tab.texts(css(".chart figcaption > *"))
    == ["Friday at 9 PM", "Battery 17% → 10%", "Solar 0 Wh", "House 550 Wh", "Short by 400 Wh"]
}

test "a winter's night is shaded from 5 PM to 7 AM" {
  tab = open_house(one_day(2000), [fridge])
  expect tab.attribute(css(".charge-plot .night rect:first-child"), "width") == "780"
  expect tab.attribute(css(".charge-plot .night rect:last-child"), "x") == "1380"
}

test "each top-up is marked as its hour begins, and has a key" {
  tab = open_tab("/")
  expect tab.count(css(".top-up-mark, .top-up-key")) == 0
  enter_top_up(tab, "1", "6 AM")
  expect tab.count(css(".top-up-mark")) == 3 and tab.texts(css(".top-up-key")) == ["Top-up"]
  for (day, across) in [("Saturday", "19.44"), ("Sunday", "52.77"), ("Monday", "86.11")] {
    expect (tab.attribute(role(:img, "Top-up {day} at 6 AM"), "style") else "").contains(across)
  }
}

test "the charge rises at once at a top-up, even in the outage's first hour" {
  var plan = with_top_up(television_house(), 500, 16)
  plan.supply.equipment.charge_percent = 50
  tab = open_plan(plan)
  expect (tab.attribute(css("path.charge"), "d") else "").starts_with(
    "M0 500 V250 L60 300 L120 350 "
  )
  expect (tab.attribute(css("path.advised"), "d") else "").starts_with("M0 500 V250 L60 250 ")
  expect tab.count(css(".top-up-mark")) == 1
  tab.point_at(css(".plots"), 5.0, 40.0)
  expect tab.texts(css(".chart figcaption > *"))
    == ["Friday at 4 PM", "Battery 50% → 70%", "Top-up 500 Wh", "Solar 0 Wh", "House 100 Wh"]

  // A full battery takes none of it.
  tab.type("Charge at the start", "100")
  tab.point_at(css(".plots"), 6.0, 40.0)
  expect tab.count(css(".top-up-mark")) == 1 and tab.is_visible("Top-up 0 Wh")
}
