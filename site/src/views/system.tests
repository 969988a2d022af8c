import test_tabs { css }
import ../helpers/visits { headline, open_house, saved_plan, slide_by_touch }
import ../rules/equipment { Equipment, Inverter }
import ../rules/samples { fridge, one_day }

with test_tabs

test "the sliders set how much of the battery there is to use" {
  tab = open_house(one_day(2000), [fridge])
  tab.type("Charge at the start", "50")
  tab.type("Kept in reserve", "25")
  expect tab.is_visible("That leaves 500 Wh to use, before any sun.")
  expect headline(tab) == "The power runs out Saturday at 4 AM"
  tab.type("Kept in reserve", "80")
  expect headline(tab) == "The power runs out Friday at 6 PM"
}

test "each drag of a slider is one step to undo" {
  tab = open_house(one_day(2000), [fridge])
  slider = "Charge at the start"
  var stops = List<Text>()
  for (from, to) in [(250.0, 200.0), (150.0, 100.0)] {
    tab.point_at(slider, from, 8.0)
    tab.pointer_down()
    tab.point_at(slider, to, 8.0)
    tab.pointer_up()
    stops.push(tab.value(slider))
  }

  expect stops[0] != stops[1]
  tab.click("Undo")
  expect tab.value(slider) == stops[0]
  tab.click("Undo")
  expect tab.value(slider) == "100"
}

test "a drag can be undone, even after one that came back to where it began" {
  tab = open_house(one_day(2000), [fridge], device: :touch_screen)
  slider = "Charge at the start"
  tab.type("Lasting for", "2 days")
  slide_by_touch(tab, slider, [60, 100])
  tab.tap("Undo")
  slide_by_touch(tab, slider, [80, 40])
  expect tab.value(slider) != "100" and tab.is_disabled("Redo")
  tab.tap("Undo")
  expect tab.value(slider) == "100"
}

test "a slider's last move is what's saved" {
  tab = open_house(one_day(2000), [fridge])
  slider = "Kept in reserve"
  tab.point_at(slider, 100.0, 8.0)
  tab.pointer_down()
  tab.point_at(slider, tab.bounding_box(slider).width - 1.0, 8.0)
  tab.pointer_up()
  expect saved_plan(tab).supply.equipment.reserve_percent == 100
  expect tab.is_visible("That leaves 0 Wh to use, before any sun.")
}

test "the form saves each figure as it's typed, and keeps the charge and the reserve" {
  var supply = one_day(9000)
  supply.equipment.charge_percent = 70
  supply.equipment.reserve_percent = 30
  tab = open_house(supply, [fridge])
  tab.click("Change your system")
  tab.type(css("[name=capacity]"), "5.12")
  tab.type(css("[name=panels]"), "0.8")
  tab.type(css("[name=running_limit]"), "3000")
  tab.type(css("[name=surge_limit]"), "4500")
  tab.type(css("[name=standby]"), "40")
  tab.type(css("[name=loss_percent]"), "17")
  tab.click("Save")
  expect saved_plan(tab).supply.equipment == Equipment {
    panels: 800,
    capacity: 5120,
    reserve_percent: 30,
    charge_percent: 70,
    inverter: Inverter { running_limit: 3000, surge_limit: 4500, standby: 40, loss_percent: 17 },
  }
}

test "a preset overwrites what was typed, and can then be corrected" {
  tab = open_house(one_day(9000), [fridge])
  tab.click("Change your system")
  tab.type(css("[name=running_limit]"), "123")
  tab.click("Portable station")
  tab.type(css("[name=capacity]"), "1.001")
  tab.type(css("[name=loss_percent]"), "10")
  tab.click("Save")
  expect tab.texts(css(".system dd")) == ["0.4 kW", "1.001 kWh", "1,800 W", "2,700 W"]

  // The 900 Wh go at 70 an hour: 50 for the fridge, 5 in losses and 15 on standby.
  expect headline(tab) == "The power runs out Saturday at 6:51 AM"
}

test "a figure in the wrong unit is refused" {
  (field, typed, message) = each(
    ("capacity", "13500", "Enter from 0.1 to 1,000 kWh."),
    ("panels", "400", "Enter from 0 to 99 kW. A 400 W panel is 0.4 kW."),
    ("running_limit", "5", "Enter from 100 to 1,000,000 watts. 5 kW is 5000."),
    ("surge_limit", "1999", "This can’t be less than the running limit."),
  )
  tab = open_house(one_day(9000), [fridge])
  tab.click("Change your system")
  tab.type(css("[name={field}]"), typed)
  tab.click("Save")
  expect tab.texts(css(".field-error")) == [message]
}

test "a field's message is beneath it, and its neighbor is still beside it" {
  (name, typed, neighbor_name) =
    each(("capacity", "13500", "panels"), ("surge_limit", "1999", "running_limit"))
  tab = open_house(one_day(9000), [fridge])
  tab.resize(1280, 900)
  tab.click("Change your system")
  tab.type(css("[name={name}]"), typed)
  tab.click("Save")
  field = tab.bounding_box(css("[name={name}]"))
  neighbor = tab.bounding_box(css("[name={neighbor_name}]"))
  message = tab.bounding_box(css(".field-error"))
  expect message.x == field.x
  expect message.y >= field.y + field.height
  expect neighbor.y == field.y
}
