import test_tabs { BrowserTab, css, open_tab }
import ../helpers/visits {
  enter_top_up, headline, open_house, save_elsewhere, saved_plan, start_over,
}
import ../rules/plan { Plan, Supply }
import ../rules/samples { fridge, one_day }

with test_tabs

fn shown(tab: BrowserTab) -> Text { tab.texts(css(".system .top-up p")).join("") }

fn topped_up(top_up: TopUp?) -> Supply { Supply { ..one_day(2000), top_up } }

test "a top-up is added, kept through a reload and a preset, and gone with the example" {
  set_time_limit(120s)
  tab = open_tab("/")
  expect shown(tab) == "None" and tab.is_visible("Add daily top-up")
  enter_top_up(tab, "1", "6 AM")
  tab.reload()
  expect shown(tab) == "1 kWh at 6 AM each day"
  expect tab.texts(css(".verdict > *")) == [
    "The power runs out Sunday at 1:09 AM",
    "That’s 33 h 9 min into the outage. The house goes short in 15 of its 72 hours.",
    "The inverter could overload and cut out: 6 PM to 7 PM.",
  ]
  expect tab.texts(css(".totals dd"))[2..] == ["9,579 Wh", "22,230 Wh", "5,733 Wh"]
  expect tab.texts(css(".steps b")) == ["Space heater", "Induction cooktop"]
  expect tab.is_visible("That leaves 12,150 Wh to use, before any sun or top-up.")

  tab.click("Change your system")
  tab.click("Two batteries")
  tab.click("Save")
  expect tab.is_visible("27 kWh") and shown(tab) == "1 kWh at 6 AM each day"
  start_over(tab, "Go back to the example house")
  expect shown(tab) == "None" and saved_plan(tab).supply.top_up is none
}

test "one Undo takes back removing it, changing it or adding it" {
  set_time_limit(120s)
  tab = open_tab("/")
  enter_top_up(tab, "3", "8 AM")
  enter_top_up(tab, "1", "6 AM")
  tab.click("Change daily top-up")
  expect (tab.value(css("[name=amount]")), tab.value(css("[name=hour]"))) == ("1", "6")
  tab.click("Remove")
  expect (shown(tab), headline(tab)) == ("None", "The power runs out Saturday at 9:55 PM")
  expect tab.is_focused("Add daily top-up")
  for before in ["1 kWh at 6 AM each day", "3 kWh at 8 AM each day", "None"] {
    tab.click("Undo")
    expect shown(tab) == before
  }

  expect tab.is_disabled("Undo")
}

test "any amount from 0.1 to 100 kWh is taken, at any hour" {
  tab = open_house(one_day(2000), [fridge])
  for (amount, hour, saved) in [
    ("0.1", "12 AM", TopUp { amount: 100, hour: 0 }),
    ("0.55", "12 PM", TopUp { amount: 550, hour: 12 }),
    ("1.001", "1 PM", TopUp { amount: 1001, hour: 13 }),
    ("100", "11 PM", TopUp { amount: 100_000, hour: 23 }),
  ] {
    enter_top_up(tab, amount, hour)
    expect saved_plan(tab).supply == topped_up(saved)
    expect shown(tab) == "{amount} kWh at {hour} each day"
  }
}

test "any other amount is refused with what's allowed, and changes nothing" {
  set_time_limit(120s)
  supply = topped_up(TopUp { amount: 1000, hour: 6 })
  tab = open_house(supply, [fridge])
  for typed in [
    "0", "0.05", "-1", "101", "lots", "", "0.0999", "100.0001", "NaN", "1e999", "1,500",
  ] {
    enter_top_up(tab, typed, "9 AM")
    expect (typed, tab.texts(css(".field-error"))) == (typed, ["Enter from 0.1 to 100 kWh."])
    tab.click("Cancel")
    expect saved_plan(tab).supply == supply and tab.is_disabled("Undo")
  }
}

test "two tabs share it, and Undo can't erase the other's" {
  first = open_house(one_day(2000), [fridge])
  second = open_tab("/")
  enter_top_up(first, "3", "8 AM")
  expect shown(second) == "3 kWh at 8 AM each day"
  enter_top_up(second, "2", "8 AM")
  expect shown(first) == "2 kWh at 8 AM each day" and first.is_disabled("Undo")
}

// She opens the form on 1 kWh at 6 AM. Another tab saves `theirs`, and then she saves.
fn saved_after(theirs: TopUp?, is_heard: Bool, amount: Str? = none, hour: Str? = none) -> TopUp? {
  tab = open_house(topped_up(TopUp { amount: 1000, hour: 6 }), [fridge])
  tab.click("Change daily top-up")
  if amount is some(typed) { tab.type(css("[name=amount]"), typed) }
  if hour is some(chosen) { tab.type(css("[name=hour]"), chosen) }
  newest = Supply { ..topped_up(theirs), margin_percent: 33 }
  save_elsewhere(tab, Plan { supply: newest, appliances: [fridge] }, is_heard: is_heard)
  tab.click("Save")
  saved = saved_plan(tab).supply
  expect saved.margin_percent == 33
  tab.close()
  saved.top_up
}

test "the form saves only what she changed, whatever another tab has saved" {
  set_time_limit(120s)
  (theirs, is_heard) = (TopUp { amount: 5000, hour: 20 }, each(false, true))
  expect saved_after(theirs, is_heard) == theirs
  expect saved_after(theirs, is_heard, amount: "2") == TopUp { amount: 2000, hour: 20 }
  expect saved_after(theirs, is_heard, hour: "9 AM") == TopUp { amount: 5000, hour: 9 }
}

test "a top-up that another tab removed comes back only if she changes it" {
  set_time_limit(120s)
  is_heard = each(false, true)
  expect saved_after(none, is_heard) is none
  expect saved_after(none, is_heard, amount: "2") == TopUp { amount: 2000, hour: 6 }
  expect saved_after(none, is_heard, hour: "9 AM") == TopUp { amount: 1000, hour: 9 }
}

test "an amount may have a comma for its point" {
  tab = open_house(one_day(2000), [fridge])
  enter_top_up(tab, " 2,5 ", "8 AM")
  expect shown(tab) == "2.5 kWh at 8 AM each day"
  expect [".5", "5.", "0,25", "1,2,5"].map(it => read_amount(it) else 0) == [500, 5000, 250, 0]
}
