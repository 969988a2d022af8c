import test_tabs { css }
import ../helpers/visits { headline, open_house, saved_plan }
import ../rules/equipment { Equipment, Inverter }
import ../rules/samples { fridge, one_day }

with test_tabs

test "the form saves each figure as it's typed, and keeps the charge and the reserve" {
  var supply = one_day(9000)
  supply.equipment.charge_percent = 70
  supply.equipment.reserve_percent = 30
  tab = open_house(supply, [fridge])
  tab.click("Change your system")
  tab.type(css("[name=capacity]"), "5.12")
  tab.type(css("[name=panels]"), "0.8")
  tab.type(css("[name=running_limit]"), "3000")
  tab.type(css("[name=surge_limit]"), "4500")
  tab.type(css("[name=standby]"), "40")
  tab.type(css("[name=loss_percent]"), "17")
  tab.click("Save")
  expect saved_plan(tab).supply.equipment == Equipment {
    panels: 800,
    capacity: 5120,
    reserve_percent: 30,
    charge_percent: 70,
    inverter: Inverter { running_limit: 3000, surge_limit: 4500, standby: 40, loss_percent: 17 },
  }
}

test "a preset overwrites what was typed, and can then be corrected" {
  tab = open_house(one_day(9000), [fridge])
  tab.click("Change your system")
  tab.type(css("[name=running_limit]"), "123")
  tab.click("Portable station")
  tab.type(css("[name=capacity]"), "1.001")
  tab.type(css("[name=loss_percent]"), "10")
  tab.click("Save")
  expect tab.texts(css(".system dd")) == ["0.4 kW", "1.001 kWh", "1,800 W", "2,700 W"]

  // The 900 Wh go at 70 an hour: 50 for the fridge, 5 in losses and 15 on standby.
  expect headline(tab) == "The power runs out Saturday at 6:51 AM"
}

test "a figure in the wrong unit is refused" {
  (field, typed, message) = each(
    ("capacity", "13500", "Enter from 0.1 to 1,000 kWh."),
    ("panels", "400", "Enter from 0 to 99 kW. A 400 W panel is 0.4 kW."),
    ("running_limit", "5", "Enter from 100 to 1,000,000 watts. 5 kW is 5000."),
    ("surge_limit", "1999", "This can’t be less than the running limit."),
  )
  tab = open_house(one_day(9000), [fridge])
  tab.click("Change your system")
  tab.type(css("[name={field}]"), typed)
  tab.click("Save")
  expect tab.texts(css(".field-error")) == [message]
}

test "a field's message is beneath it, and its neighbor is still beside it" {
  (name, typed, neighbor_name) =
    each(("capacity", "13500", "panels"), ("surge_limit", "1999", "running_limit"))
  tab = open_house(one_day(9000), [fridge])
  tab.resize(1280, 900)
  tab.click("Change your system")
  tab.type(css("[name={name}]"), typed)
  tab.click("Save")
  field = tab.bounding_box(css("[name={name}]"))
  neighbor = tab.bounding_box(css("[name={neighbor_name}]"))
  message = tab.bounding_box(css(".field-error"))
  expect message.x == field.x
  expect message.y >= field.y + field.height
  expect neighbor.y == field.y
}
