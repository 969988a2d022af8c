import test_tabs { css, open_tab }
import ../helpers/visits { enter_top_up, open_house }
import ../rules/power { MotorStarts }
import ../rules/samples { fridge, heater, kettle, lamp, one_day, pump }
import ../rules/top_up { TopUp }
import ../words

with test_tabs

test "the itemized total has the inverter, and leaves out what's switched off" {
  var supply = one_day(2000)
  supply.outage.days = 2
  supply.equipment.inverter.standby = 20
  supply.equipment.inverter.loss_percent = 10
  tab = open_house(supply, [fridge, heater, lamp])
  tab.click("Lamp is on")
  expect tab.texts(css(".ledger td")).chunks(5).map(cells => cells.join(" | ")) == [
    "Heater | 500 W × 4 h | 2,000 Wh | 4,000 Wh | 50%",
    "Fridge | 150 W × 8 h | 1,200 Wh | 2,400 Wh | 30%",
    "The inverter itself | 20 W × 24 h, and 10% losses | 800 Wh | 1,600 Wh | 20%",
  ]
  expect tab.texts(css(".totals dd")) == ["4,000 Wh", "8,000 Wh", "0 Wh", "1,800 Wh", "6,200 Wh"]
}

test "the total is split between the sun, the battery and what's not covered" {
  // The sun covers eight hours of the fridge, and 20 Wh at each of dawn and dusk.
  tab = open_house(one_day(2000, panels: 1000), [fridge, heater])
  expect tab.texts(css(".totals dd"))[1..] == ["3,200 Wh", "440 Wh", "1,880 Wh", "880 Wh"]
}

test "the hours are listed from the start of the outage" {
  tab = open_house(one_day(2000), [fridge, heater])
  tab.click("Hour by hour")
  lines = tab.texts(css(".ledger td")).chunks(7).map(cells => cells.join(" | "))
  expect lines[0] == "Friday at 6 PM | 0 Wh | 550 Wh | 1,450 Wh (72%) | – | 650 W | 1,700 W"
  expect lines[3] == "Friday at 9 PM | 0 Wh | 550 Wh | 200 Wh (10%) | 400 Wh | 650 W | 1,700 W"
}

test "an hour has its own sun, and says if it's overloaded" {
  var supply = one_day(9000, panels: 1000)
  supply.outage.start = 16
  supply.equipment.inverter.running_limit = 600
  tab = open_house(supply, [fridge, heater])
  tab.click("Hour by hour")
  lines = tab.texts(css(".ledger td")).chunks(7).map(cells => cells[..2].join(" | "))
  expect lines[..3]
    == ["Friday at 4 PM | 20 Wh", "Friday at 5 PM | 0 Wh", "Friday at 6 PM Overload | 0 Wh"]
}

test "the hours have a column for the top-up, just while there is one" {
  set_time_limit(120s)
  tab = open_tab("/")
  tab.click("Hour by hour")
  without = tab.texts(css(".ledger th"))
  enter_top_up(tab, "1", "6 AM")
  expect tab.texts(css(".ledger th")) == without[..1] + ["Top-up"] + without[1..]
  lines = tab.texts(css(".ledger td")).chunks(8).map(cells => cells[..5].join(" | "))
  expect lines[13..15] == [
    "Saturday at 5 AM | – | 0 Wh | 262 Wh | 4,545 Wh (33%)",
    "Saturday at 6 AM | 1,000 Wh | 45 Wh | 262 Wh | 5,328 Wh (39%)",
  ]
  tab.click("Undo")
  expect tab.texts(css(".ledger th")) == without
}

test "a shorter outage leaves no line for a top-up that's no longer in it" {
  set_time_limit(120s)
  tab = open_tab("/")
  enter_top_up(tab, "1", "6 AM")
  tab.click("Hour by hour")
  tab.point_at(css(".plots"), tab.bounding_box(css(".plots")).width - 2.0, 20.0)
  tab.type("Lasting for", "1 day")
  expect tab.texts(css(".ledger td")).chunks(8).map(cells => cells[1]).filter(it => it != "–")
    == ["1,000 Wh"]
}

test "the keys can reach the watts of an hour that isn't overloaded" {
  tab = open_house(one_day(9000), [fridge, pump])
  tab.press_in("By appliance", "right")
  expect tab.is_visible("Saturday at 7 AM")
  expect tab.is_visible("1,150 W") and tab.is_visible("3,150 W")
}

test "every figure that only pointing shows is in its hour's line of the table" {
  set_time_limit(120s)
  var supply = one_day(3000, panels: 2000)
  supply.starts = MotorStarts.all[each(0, 1)]
  if each(false, true) { supply.top_up = TopUp { amount: 777, hour: 21 } }
  tab = open_house(supply, [fridge, pump, kettle, heater])
  tab.click("Hour by hour")
  cells = tab.texts(css(".ledger td"))
  lines = cells.chunks(cells.size / 24).map(line => line.join(" "))

  // The keys can bring up a button's tip. The only others are the bars', one for each hour.
  tips = css("[data-tip]:not(button)")
  expect tab.count(tips) == 24
  width = tab.bounding_box(css(".plots")).width
  for elapsed, line in lines {
    hour = words.clock(supply.outage.hour_at(elapsed))
    tip = tab.attribute(css(`[data-tip^="` + hour + `:"]`), "data-tip") else ""
    tab.point_at(css(".plots"), width * (F64(elapsed) + 0.5) / 24.0, 20.0)
    pointed = figures("{tip} {tab.texts(css("figcaption span")).join(" ")}")
    expect pointed.size >= 4
    expect pointed.filter(figure => not figures(line).has(figure)) == []
  }
}

// Each number of watts or watt-hours in the text, with its unit.
fn figures(text: Str) -> List<Text> {
  parts = text.words().list()
  var found = List<Text>()
  for position, part in parts {
    if part is "W" | "Wh" { found.push("{parts[position - 1]} {part}") }
  }

  found
}
