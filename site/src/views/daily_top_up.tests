import test_tabs { css, open_tab }
import ../helpers/visits { enter_top_up, headline, open_house, saved_plan, start_over, top_up_line }
import ../rules/plan { Supply }
import ../rules/samples { fridge, one_day }

with test_tabs

fn topped_up(top_up: TopUp?) -> Supply { Supply { ..one_day(2000), top_up } }

test "a top-up is added, kept through a reload and a preset, and gone with the example" {
  set_time_limit(120s)
  tab = open_tab("/")
  expect top_up_line(tab) == "None" and tab.is_visible("Add daily top-up")
  enter_top_up(tab, "1", "6 AM")
  tab.reload()
  expect top_up_line(tab) == "1 kWh at 6 AM each day"
  expect tab.texts(css(".verdict > *")) == [
    "The power runs out Sunday at 1:09 AM",
    "That’s 33 h 9 min into the outage. The house goes short in 15 of its 72 hours.",
    "The inverter could overload and cut out: 6 PM to 7 PM.",
  ]
  expect tab.texts(css(".totals dd"))[2..] == ["9,579 Wh", "22,230 Wh", "5,733 Wh"]
  expect tab.texts(css(".steps b")) == ["Space heater", "Induction cooktop"]
  expect tab.is_visible("That leaves 12,150 Wh to use, before any sun or top-up.")

  tab.click("Change your system")
  tab.click("Two batteries")
  tab.click("Save")
  expect tab.is_visible("27 kWh") and top_up_line(tab) == "1 kWh at 6 AM each day"
  start_over(tab, "Go back to the example house")
  expect top_up_line(tab) == "None" and saved_plan(tab).supply.top_up is none
}

test "one Undo takes back removing it, changing it or adding it" {
  set_time_limit(120s)
  tab = open_tab("/")
  enter_top_up(tab, "3", "8 AM")
  enter_top_up(tab, "1", "6 AM")
  tab.click("Change daily top-up")
  expect (tab.value(css("[name=amount]")), tab.value(css("[name=hour]"))) == ("1", "6")
  tab.click("Remove")
  expect (top_up_line(tab), headline(tab)) == ("None", "The power runs out Saturday at 9:55 PM")
  expect tab.is_focused("Add daily top-up")
  for before in ["1 kWh at 6 AM each day", "3 kWh at 8 AM each day", "None"] {
    tab.click("Undo")
    expect top_up_line(tab) == before
  }

  expect tab.is_disabled("Undo")
}

test "any amount from 0.1 to 100 kWh is taken, at any hour" {
  tab = open_house(one_day(2000), [fridge])
  for (amount, hour, saved) in [
    ("0.1", "12 AM", TopUp { amount: 100, hour: 0 }),
    ("0.55", "12 PM", TopUp { amount: 550, hour: 12 }),
    ("1.001", "1 PM", TopUp { amount: 1001, hour: 13 }),
    ("100", "11 PM", TopUp { amount: 100_000, hour: 23 }),
  ] {
    enter_top_up(tab, amount, hour)
    expect saved_plan(tab).supply == topped_up(saved)
    expect top_up_line(tab) == "{amount} kWh at {hour} each day"
  }
}

test "any other amount is refused with what's allowed, and changes nothing" {
  set_time_limit(120s)
  supply = topped_up(TopUp { amount: 1000, hour: 6 })
  tab = open_house(supply, [fridge])
  for typed in [
    "0", "0.05", "-1", "101", "lots", "", "0.0999", "100.0001", "NaN", "1e999", "1,500",
  ] {
    enter_top_up(tab, typed, "9 AM")
    expect (typed, tab.texts(css(".field-error"))) == (typed, ["Enter from 0.1 to 100 kWh."])
    tab.click("Cancel")
    expect saved_plan(tab).supply == supply and tab.is_disabled("Undo")
  }
}

test "an amount may have a comma for its point" {
  tab = open_house(one_day(2000), [fridge])
  enter_top_up(tab, " 2,5 ", "8 AM")
  expect top_up_line(tab) == "2.5 kWh at 8 AM each day"
  expect [".5", "5.", "0,25", "1,2,5"].map(it => read_amount(it) else 0) == [500, 5000, 250, 0]
}
