// All that two tabs share, and what one's controls do to a plan that the other has changed.
import random
import test_tabs { BrowserTab, css, open_tab }
import ./helpers/visits {
  enter_top_up, open_house, save_elsewhere, saved_plan, start_over, top_up_line,
}
import ./rules/appliance { Appliance }
import ./rules/catalog { Kind }
import ./rules/equipment { Equipment, Inverter }
import ./rules/outage { Outage }
import ./rules/plan { Plan, Supply }
import ./rules/samples { fridge, heater, lamp, one_day, pump, with_top_up }
import ./rules/schedule { Schedule, during }
import ./rules/top_up { TopUp }

with test_tabs

test "two tabs share the plan, and Undo can't erase the other's work" {
  (first, second) = (open_tab("/"), open_tab("/"))
  first.type("Lasting for", "5 days")
  second.type("In the season", "summer")
  expect (first.value("In the season"), second.value("Lasting for")) == ("summer", "5")
  expect first.is_disabled("Undo") and second.is_enabled("Undo")
}

test "the margin is kept and shared, until she goes back to the example" {
  set_time_limit(120s)
  margin = "Margin for extra hours"
  (first, second) = (open_tab("/"), open_tab("/"))
  first.type(margin, "20")
  first.reload()
  expect (first.value(margin), second.value(margin)) == ("20", "20")
  start_over(second, "Go back to the example house")
  expect (first.value(margin), second.value(margin)) == ("10", "10")
}

test "two tabs share the top-up, and Undo can't erase the other's" {
  first = open_house(one_day(2000), [fridge])
  second = open_tab("/")
  enter_top_up(first, "3", "8 AM")
  expect top_up_line(second) == "3 kWh at 8 AM each day"
  enter_top_up(second, "2", "8 AM")
  expect top_up_line(first) == "2 kWh at 8 AM each day" and first.is_disabled("Undo")
}

test "Undo brings back what another tab saved while starting over was being asked about" {
  tab = open_house(one_day(2000), [fridge])
  tab.click("Start over")
  tab.click(each("Remove every appliance", "Go back to the example house"))
  newest = Plan { supply: one_day(3000), appliances: [fridge, heater] }
  save_elsewhere(tab, newest)
  tab.click(css("dialog button.danger"))
  expect not saved_plan(tab).appliances.has(heater)
  tab.click("Undo")
  expect saved_plan(tab) == newest
}

const with_starred_heater = Plan {
  supply: one_day(2000),
  appliances: [fridge, Appliance { ..heater, status: :essential }],
}

test "a tab that hasn't heard of a star leaves that essential on" {
  (before, after) = each(
    ("Fridge at 3 AM", "Heater is on"),
    ("Fridge at 3 AM", "Switch these off"),
    ("Heater is on", "Heater at 3 AM"),
    ("Edit Heater", "Save"),
  )
  tab = open_house(one_day(2000), [fridge, heater])
  tab.click(before)
  save_elsewhere(tab, with_starred_heater, is_heard: false)
  tab.click(after)
  expect saved_plan(tab).appliances[1].status == :essential
  expect tab.is_checked("Heater is on") and tab.is_disabled("Heater is on")
}

test "Undo and Redo can't erase a star that this tab hasn't heard of" {
  button = each("Undo", "Redo")
  tab = open_house(one_day(2000), [fridge, Appliance { ..heater, status: :off }])
  tab.type("Lasting for", "5 days")
  if button == "Redo" { tab.click("Undo") }
  save_elsewhere(tab, with_starred_heater, is_heard: false)
  tab.click(button)
  expect saved_plan(tab).appliances[1].status == :essential
  expect tab.is_disabled("Undo") and tab.is_disabled("Redo")
}

test "painting an hour keeps the watts and the hours that this tab hasn't heard of" {
  tab = open_house(one_day(2000), [heater])
  corrected = Appliance { ..heater, watts: 1500, schedule: during([1]) }
  save_elsewhere(tab, Plan { supply: one_day(2000), appliances: [corrected] }, is_heard: false)
  tab.click("Heater at 3 AM")
  expect saved_plan(tab).appliances == [Appliance { ..corrected, schedule: during([1, 3]) }]
}

test "saving a form keeps what another tab has changed meanwhile" {
  first = open_house(one_day(9000), [pump])
  second = open_tab("/")
  first.click("Edit Pump")
  first.type("Name", "Well")
  second.click("Pump at 1 PM")
  second.click("Edit Pump")
  second.type(css("[name=minutes]"), "30")
  second.click("Save")
  first.click("Save")
  expect second.texts(css(".identity b, .daily")) == ["Well", "1,500 Wh a day"]
}

test "an hour that's ticked in a form keeps one that another tab paints meanwhile" {
  first = open_house(one_day(2000), [heater])
  second = open_tab("/")
  first.click("Edit Heater")
  first.click(css(".hour-choices label", text: "12 PM"))
  second.click("Heater at 3 AM")
  first.click("Save")
  expect saved_plan(first).appliances[0].schedule == during([3, 12, 18, 19, 20, 21])
}

test "the equipment form keeps a battery and a reserve that this tab hasn't heard of" {
  tab = open_house(one_day(9000), [fridge])
  tab.click("Change your system")
  var supply = one_day(2000)
  supply.equipment.reserve_percent = 50
  save_elsewhere(tab, Plan { supply, appliances: [fridge] }, is_heard: false)
  tab.type(css("[name=standby]"), "40")
  tab.click("Save")
  supply.equipment.inverter.standby = 40
  expect saved_plan(tab).supply == supply
}

test "the margin and the reserve each keep the other, if this tab hasn't heard of it" {
  margin = "Margin for extra hours"
  tab = open_house(one_day(2000), [fridge, heater])
  var supply = one_day(2000)
  supply.equipment.reserve_percent = 5
  save_elsewhere(tab, Plan { supply, appliances: [fridge, heater] }, is_heard: false)
  tab.type(margin, "30")
  supply.margin_percent = 30
  expect saved_plan(tab).supply == supply

  supply.margin_percent = 45
  save_elsewhere(tab, Plan { supply, appliances: [fridge, heater] }, is_heard: false)
  tab.type("Kept in reserve", "7")
  supply.equipment.reserve_percent = 7
  expect saved_plan(tab).supply == supply
}

// She opens the form on 1 kWh at 6 AM. Another tab saves `theirs`, and then she saves.
fn saved_after(theirs: TopUp?, is_heard: Bool, amount: Str? = none, hour: Str? = none) -> TopUp? {
  tab = open_house(Supply { ..one_day(2000), top_up: TopUp { amount: 1000, hour: 6 } }, [fridge])
  tab.click("Change daily top-up")
  if amount is some(typed) { tab.type(css("[name=amount]"), typed) }
  if hour is some(chosen) { tab.type(css("[name=hour]"), chosen) }
  newest = Supply { ..one_day(2000), top_up: theirs, margin_percent: 33 }
  save_elsewhere(tab, Plan { supply: newest, appliances: [fridge] }, is_heard: is_heard)
  tab.click("Save")
  saved = saved_plan(tab).supply
  expect saved.margin_percent == 33
  tab.close()
  saved.top_up
}

test "the top-up's form saves only what she changed, whatever another tab has saved" {
  set_time_limit(120s)
  (theirs, is_heard) = (TopUp { amount: 5000, hour: 20 }, each(false, true))
  expect saved_after(theirs, is_heard) == theirs
  expect saved_after(theirs, is_heard, amount: "2") == TopUp { amount: 2000, hour: 20 }
  expect saved_after(theirs, is_heard, hour: "9 AM") == TopUp { amount: 5000, hour: 9 }
}

test "a top-up that another tab removed comes back only if she changes it" {
  set_time_limit(120s)
  is_heard = each(false, true)
  expect saved_after(none, is_heard) is none
  expect saved_after(none, is_heard, amount: "2") == TopUp { amount: 2000, hour: 6 }
  expect saved_after(none, is_heard, hour: "9 AM") == TopUp { amount: 1000, hour: 9 }
}

test "“Switch these off” leaves on what wasn't on the list that she saw" {
  tab = open_house(one_day(2000), [fridge, lamp, heater])
  expect tab.texts(css(".steps b")) == ["Heater"]
  var newest = saved_plan(tab)
  newest.appliances[2].status = :essential
  save_elsewhere(tab, newest, is_heard: false)
  tab.click("Switch these off")
  expect saved_plan(tab) == newest
  expect tab.texts(css(".steps b")) == ["Lamp"]
}

test "a form closes for good when another tab removes its appliance" {
  first = open_house(one_day(9000), [pump])
  second = open_tab("/")
  first.click("Edit Pump")
  expect first.is_visible(css("dialog"))
  second.click("Edit Pump")
  second.click("Remove")
  second.click("Undo")
  expect not first.is_visible(css("dialog"))
}

test "a row that's out of date can't remove the oxygen concentrator that came after it" {
  first = open_house(one_day(9000), [fridge, Appliance { ..heater, id: 2 }])
  first.click("Edit Heater")
  first.click("Remove")
  first.click("Add appliances")
  first.click(css(".kind", text: "Oxygen concentrator"))
  newest = saved_plan(first)

  // This one froze while it still had the heater.
  second = open_house(one_day(9000), [fridge, Appliance { ..heater, id: 2 }])
  save_elsewhere(second, newest, is_heard: false)
  second.click("Edit Heater")
  second.click("Remove")
  expect saved_plan(second).appliances.map(it => it.name) == ["Fridge", "Oxygen concentrator"]
}

test "a form doesn't pass to another appliance when another tab goes back to the example" {
  first = open_house(one_day(9000), [fridge])
  second = open_tab("/")
  first.click("Edit Fridge")
  first.type(css("[name=watts]"), "20")
  expect first.is_visible(css("dialog"))
  start_over(second, "Go back to the example house")
  expect not first.is_visible(css("dialog"))
}

// Another tab may have a row or a form from any earlier moment, and it goes by the id.
test "an id never comes to mean another appliance, whatever is done to the list" {
  set_time_limit(120s)
  var rng = random.new(each(1, 2)), kinds = Map<Int, Kind>()
  tab = open_house(one_day(9000), [fridge, pump])
  for _ in 0..30 {
    for appliance in saved_plan(tab).appliances {
      expect kinds.get_or_insert(appliance.id, appliance.kind) == appliance.kind
    }

    match rng.below(8) {
      0 | 1 | 2 => add(tab, Kind.all[rng.below(Kind.all.size)])
      3 if tab.is_enabled("Undo") => tab.click("Undo")
      4 if tab.count(css(".identity")) > 0 => {
        tab.click(css(".ranking > li:last-child .identity"))
        tab.click("Remove")
      }
      5 | 6 => {
        start_over(tab, ["Remove every appliance", "Go back to the example house"][rng.below(2)])
      }
      else => tab.reload()
    }
  }
}

fn add(tab: BrowserTab, kind: Kind) {
  tab.click("Add appliances")
  tab.click(css(".kind", text: kind.label))
  if kind == :other { tab.type("Name", "Aquarium") }
  tab.click(if kind == :other { "Save" } else { "Done" })
}

test "a control changes just what it's for, whatever another tab has saved" {
  set_time_limit(120s)
  is_heard = each(false, true)
  var rng = random.new(1), wrong = List<Control>()
  tab = open_house(one_day(9000), [])
  for control in Control.all {
    save_elsewhere(tab, first_seen(control))
    begin(tab, control)
    var plan = changed_throughout(edit rng)
    save_elsewhere(tab, plan, is_heard: is_heard)
    finish(tab, control)
    apply(edit plan, control)
    if saved_plan(tab) != plan { wrong.push(control) }
  }

  expect wrong == []
}

// The lamp is off, so that the margin's slider is on the page.
const three_appliances: List<Appliance> = [pump, fridge, Appliance { ..lamp, status: :off }]

fn first_seen(control: Control) -> Plan {
  plan = Plan { supply: one_day(9000), appliances: three_appliances }
  if control.form == "Change daily top-up" { with_top_up(plan, 1000, 6) } else { plan }
}

// The same appliances, with every figure drawn afresh. The pump is still off at 3 AM.
fn changed_throughout(edit rng: random.Rng) -> Plan {
  var appliances = copy three_appliances
  for edit appliance in appliances {
    appliance.name = "{appliance.name} {rng.below(100)}"
    appliance.watts = 200 + rng.below(500)
    appliance.starting_watts = 1300 + rng.below(500)
    appliance.minutes = 21 + rng.below(30)
    appliance.schedule = Schedule.of(hour => hour != 3 and rng.below(2) == 0)
  }

  equipment = Equipment {
    panels: 1 + rng.below(5000),
    capacity: 1000 + rng.below(5000),
    reserve_percent: 11 + rng.below(30),
    charge_percent: 60 + rng.below(30),
    inverter: Inverter {
      running_limit: 2100 + rng.below(500),
      surge_limit: 3600 + rng.below(500),
      standby: 1 + rng.below(30),
      loss_percent: 1 + rng.below(15),
    },
  }

  outage = Outage {
    weekday: :friday,
    start: 1 + rng.below(8),
    days: 2 + rng.below(3),
    season: :spring_or_fall,
    skies: [:stormy, :sunny, :stormy, :overcast, :stormy, :overcast, :stormy, :overcast],
  }

  top_up = TopUp { amount: 100 + rng.below(5000), hour: rng.below(24) }
  Plan {
    supply: Supply { equipment, outage, margin_percent: 11 + rng.below(30), top_up },
    appliances,
  }
}

// A form is filled in before the other tab saves. The rest are used afterward. Each control that
// edits the plan is here, except those that add something, follow the list or start over.
table Control    | form: Str?            | typed: Str? {
  name           | "Edit Pump"           | "Well"
  watts          | "Edit Pump"           | "900"
  starting_watts | "Edit Pump"           | ""
  minutes        | "Edit Pump"           | "7"
  tick           | "Edit Pump"           | none
  remove         | "Edit Pump"           | none
  capacity       | "Change your system"  | "7"
  panels         | "Change your system"  | "8"
  running_limit  | "Change your system"  | "3000"
  surge_limit    | "Change your system"  | "5000"
  standby        | "Change your system"  | "40"
  loss_percent   | "Change your system"  | "17"
  amount         | "Change daily top-up" | "7"
  hour           | "Change daily top-up" | "9 AM"
  remove_top_up  | "Change daily top-up" | none
  paint          | none                  | none
  star           | none                  | none
  switch         | none                  | none
  rank           | none                  | none
  charge         | none                  | none
  reserve        | none                  | none
  margin         | none                  | none
  together       | none                  | none
  weekday        | none                  | none
  start          | none                  | none
  days           | none                  | none
  season         | none                  | none
  sky            | none                  | none
}

fn begin(tab: BrowserTab, control: Control) {
  if control.form is some(button) { tab.click(button) }
  if control.typed is some(text) { tab.type(css("[name={control.name}]"), text) }
  if control == :tick { tab.click(css(".hour-choices label", text: "3 AM")) }
}

fn finish(tab: BrowserTab, control: Control) {
  match control {
    :remove | :remove_top_up => tab.click("Remove")
    :paint => tab.click(css("#hours-{pump.id}-3"))
    :star => tab.click(css(".ranking > li:first-child .star"))
    :switch => tab.click(css(".ranking > li:first-child [role=switch]"))
    :rank => {
      tab.press_in(css(".ranking > li:nth-child(2) > button"), "space")
      tab.press("up")
      tab.press("space")
    }
    :charge => tab.type("Charge at the start", "50")
    :reserve => tab.type("Kept in reserve", "5")
    :margin => tab.type("Margin for extra hours", "45")
    :together => tab.click("Start every motor together")
    :weekday => tab.type("The grid goes down on", "Monday")
    :start => tab.type("Starting at", "9 PM")
    :days => tab.type("Lasting for", "6 days")
    :season => tab.type("In the season", "summer")
    :sky => {
      tab.click("Weather on Saturday: Sunny")
      tab.click("Overcast (25% sun)")
    }
    else => tab.click("Save")
  }
}

fn apply(edit plan: Plan, control: Control) {
  match control {
    :name => plan.appliances[0].name = "Well"
    :watts => plan.appliances[0].watts = 900
    :starting_watts => plan.appliances[0].starting_watts = none
    :minutes => plan.appliances[0].minutes = 7
    :tick | :paint => plan.appliances[0].schedule.is_on[3] = true
    :remove => _ = plan.appliances.remove(0)
    :star => plan.appliances[0].status = :essential
    :switch => plan.appliances[0].status = :off
    :rank => plan.appliances.swap(0, 1)
    :capacity => plan.supply.equipment.capacity = 7000
    :panels => plan.supply.equipment.panels = 8000
    :running_limit => plan.supply.equipment.inverter.running_limit = 3000
    :surge_limit => plan.supply.equipment.inverter.surge_limit = 5000
    :standby => plan.supply.equipment.inverter.standby = 40
    :loss_percent => plan.supply.equipment.inverter.loss_percent = 17
    :amount => if edit plan.supply.top_up is some(top_up) { top_up.amount = 7000 }
    :hour => if edit plan.supply.top_up is some(top_up) { top_up.hour = 9 }
    :remove_top_up => plan.supply.top_up = none
    :charge => plan.supply.equipment.charge_percent = 50
    :reserve => plan.supply.equipment.reserve_percent = 5
    :margin => plan.supply.margin_percent = 45
    :together => plan.supply.starts = :together
    :weekday => plan.supply.outage.weekday = :monday
    :start => plan.supply.outage.start = 21
    :days => plan.supply.outage.days = 6
    :season => plan.supply.outage.season = :summer
    :sky => plan.supply.outage.skies[1] = :overcast
  }
}
