import test_tabs { BrowserTab, css }
import ../helpers/visits { open_house }
import ../rules/samples { heater, one_day }

with test_tabs

const strip = css(".hour-strip")

fn middle_of(tab: BrowserTab, hour: Int) -> F64 {
  tab.bounding_box(strip).width * (F64(hour) + 0.5) / 24.0
}

fn drag(tab: BrowserTab, from: Int, to: Int) {
  tab.point_at(strip, middle_of(tab, from), 10.0)
  tab.pointer_down()
  tab.point_at(strip, middle_of(tab, to), 10.0)
  tab.pointer_up()
}

test "a click switches one hour, and a second click switches it back" {
  tab = open_house(one_day(9000), [heater])
  tab.click("Heater at 10 PM")
  expect tab.name_of(strip) == "Heater: 6 PM to 11 PM"
  tab.click("Heater at 10 PM")
  expect tab.name_of(strip) == "Heater: 6 PM to 10 PM"
}

test "a drag paints or erases every hour that it crosses, as one step" {
  tab = open_house(one_day(9000), [heater])
  drag(tab, 9, 6)
  expect tab.name_of(strip) == "Heater: 6 AM to 10 AM and 6 PM to 10 PM"
  drag(tab, 8, 26)
  expect tab.name_of(strip) == "Heater: 6 AM to 8 AM"
  tab.click("Undo")
  expect tab.name_of(strip) == "Heater: 6 AM to 10 AM and 6 PM to 10 PM"
}

test "a tap switches an hour, but a touch that's interrupted changes nothing" {
  tab = open_house(one_day(9000), [heater], device: :touch_screen)
  tab.tap("Heater at 5 PM")
  tab.finger_down(strip, middle_of(tab, 2), 10.0)
  tab.finger_move(strip, middle_of(tab, 5), 10.0)
  expect tab.count(css(".hour-strip [aria-pressed=true]")) == 9
  tab.cancel_touch()
  expect tab.count(css(".hour-strip [aria-pressed=true]")) == 5
  expect tab.name_of(strip) == "Heater: 5 PM to 10 PM"
}

test "the arrows move between hours, and Space switches one" {
  tab = open_house(one_day(9000), [heater])
  tab.press_in("Heater at 12 AM", "left")
  tab.press("space")
  expect tab.name_of(strip) == "Heater: 6 PM to 10 PM and 11 PM to 12 AM"
}
