import json
import test_tabs { BrowserTab, becomes_true, css, open_blank_tab, open_tab }
import ../helpers/visits {
  enter_top_up, headline, open_house, open_plan, saved_plan, shown_and_printed,
}
import ../rules/appliance { Appliance }
import ../rules/example { example_plan }
import ../rules/outage { Sky }
import ../rules/plan { Plan }
import ../rules/samples { lamp, one_day, television_house, with_top_up }
import ../rules/schedule { between, during }

with test_tabs

const margin = "Margin for extra hours"

fn expect_runs(tab: BrowserTab, sentences: [Text]) {
  expect shown_and_printed(tab, "#extra-hours", ":is(.run, .no-runs)") == sentences
}

fn cooktop(day: Str, gauge: Int) -> Text {
  "Induction cooktop: {day} at 5 PM for 1 hour, about 30 min an hour, if the battery shows at least {gauge}%."
}

fn example_runs() -> List<Text> {
  [cooktop("Friday", 87), cooktop("Saturday", 71), cooktop("Sunday", 55)]
}

test "the example's three runs are the same after “Switch these off”" {
  set_time_limit(120s)
  tab = open_tab("/")
  expect tab.texts(css(".steps b")) == ["Space heater", "Induction cooktop"]
  expect_runs(tab, example_runs())
  tab.click("Switch these off")
  expect_runs(tab, example_runs())
}

test "the margin changes the runs, and nothing else on the page" {
  set_time_limit(120s)
  tab = open_tab("/")
  rest = css(".summary, .outlook, .ranking, #switch-off, .overloads, .ledger")
  before = tab.texts(rest)
  expect before.size == 6
  expect (tab.attribute(margin, "min"), tab.attribute(margin, "max")) == ("0", "50")
  tab.type(margin, "20")
  expect_runs(tab, [cooktop("Saturday", 71), cooktop("Sunday", 55)])
  tab.type(margin, "50")
  expect_runs(tab, ["No extra hours fit."])
  expect tab.texts(rest) == before
  tab.type(margin, "0")
  expect_runs(tab, [
    cooktop("Friday", 95),
    cooktop("Saturday", 79),
    cooktop("Sunday", 63),
    "Space heater: Sunday at 9 PM for 1 hour, about 40 min an hour, if the battery shows at least 42%.",
  ])
  expect tab.texts(rest) == before
  expect saved_plan(tab).appliances == example_plan().appliances
}

test "a plan from before the margin opens with all its appliances, and 10%" {
  older = json.encode(example_plan(from_id: 7)).replace(`,"margin_percent":10`, "")
  expect not older.contains("margin")
  tab = open_blank_tab()
  tab.store(:local, "plan", older)
  tab.visit("/")
  expect tab.count(css("[role=alert]")) == 0 and tab.count(css(".identity")) == 11
  expect tab.value(margin) == "10"
}

test "there's no section while nothing is off" {
  television = Appliance { ..lamp, name: "Television", watts: 100, schedule: between(0, 0) }
  var supply = one_day(2000)
  supply.outage.start = 16
  tab = open_house(supply, [television])
  expect_runs(tab, [
    "Television: Saturday at 12 AM for 16 hours, if the battery shows at least 90%.",
  ])
  tab.click("Television is essential")
  expect not tab.is_visible("Extra hours") and not tab.is_visible(margin)
  tab.set_printing(true)
  expect tab.texts(css(".printout h2")) == ["Switch off", "Keep running"]
}

test "a top-up changes the example's figures, and none of its runs begins with one" {
  set_time_limit(120s)
  tab = open_tab("/")
  enter_top_up(tab, "1", "6 AM")
  expect_runs(tab, [
    cooktop("Friday", 85),
    cooktop("Saturday", 76),
    cooktop("Sunday", 67),
    "Space heater: Sunday at 8 PM for 2 hours, about 40 min an hour, if the battery shows at least 49%.",
  ])
}

test "only a run that begins with a top-up says that its figure is for after it" {
  set_time_limit(120s)
  var plan = example_plan()
  plan.supply.equipment.charge_percent = 50
  plan.supply.outage.skies = [Sky.snowed_over; 8]
  tab = open_plan(plan)
  expect tab.has_text(css("#switch-off"), "At best, the power runs out Saturday at 2:02 PM.")
  enter_top_up(tab, "6", "8 AM")
  expect headline(tab) == "The power runs out Friday at 9:01 PM"
  expect tab.count(css(".steps b")) == 7 and not tab.texts(css(".steps b")).has("Lights")
  expect tab.is_visible("With these off, the power lasts until the grid is back on Monday at 4 PM.")
  expect_runs(tab, [
    "Wi-Fi router: Monday at 8 AM for 8 hours, if the battery shows at least 29% after the top-up.",
    "Well pump: Monday at 12 PM for 1 hour, about 12 min an hour, if the battery shows at least 21%.",
    "Microwave: Monday at 12 PM for 1 hour, about 6 min an hour, if the battery shows at least 21%.",
  ])
  tab.set_printing(true)
  expect tab.has_text(css(".conditions"), "counts on a top-up of 6 kWh at 8 AM each day.")
}

test "a television that has to wait for the top-up is on the list, with one run" {
  var plan = with_top_up(television_house(), 1300, 4)
  plan.supply.equipment.charge_percent = 15
  tab = open_plan(plan)
  expect tab.texts(css(".steps b")) == ["Television"]
  expect_runs(tab, [
    "Television: Saturday at 4 AM for 12 hours, if the battery shows at least 70% after the top-up.",
  ])
}

fn after_one_bad_night() -> Plan {
  var plan = example_plan()
  plan.supply.equipment.charge_percent = 20
  plan.supply.outage.skies = [Sky.sunny; 8]
  plan.supply.outage.skies[0] = :stormy
  plan
}

test "twenty-one runs go under their days, with their figures in line on a phone and on paper" {
  plan = after_one_bad_night()
  tab = open_plan(plan)
  tab.resize(360, 740)
  expect tab.count(css(".steps li")) == 7
  expect tab.has_text(css("#switch-off"), "At best, the power runs out Friday at 9:58 PM.")
  expect tab.texts(css("#extra-hours h3")) == ["Saturday", "Sunday", "Monday"]
  figures = tab.bounding_boxes(css("#extra-hours .gauge b"))
  expect figures.size == 21 and figures.all(it => it.x == figures[0].x)
  expect not tab.overflows_horizontally(css("html"))

  // On paper, each takes one line.
  tab.resize(700, 900)
  tab.set_printing(true)
  printed = tab.bounding_boxes(css(".printout .gauge b"))
  expect printed.size == 21 and printed.all(it => it.x == printed[0].x)
  expect tab.bounding_boxes(css(".printout .run")).all(it => it.height < 2.0 * printed[0].height)
}

test "on a wide screen, the same twenty-one runs take a line each, across the page" {
  set_time_limit(120s)
  plan = after_one_bad_night()
  tab = open_plan(plan)
  tab.resize(360, 740)
  on_a_phone = tab.texts(css("#extra-hours .run"))
  tab.resize(1280, 800)
  expect on_a_phone.size == 21 and tab.texts(css("#extra-hours .run")) == on_a_phone
  (section, ledger) = (tab.bounding_box(css("#extra-hours")), tab.bounding_box(css(".ledger")))
  expect (section.x, section.width) == (ledger.x, ledger.width) and section.height < 1000.0
  rows = tab.bounding_boxes(css("#extra-hours .run"))
  figures = tab.bounding_boxes(css("#extra-hours .gauge b"))
  expect rows.all(it => it.width > 1000.0 and it.height < 40.0)
  expect rows == rows.sorted_by(it => it.y) and figures.all(it => it.x == figures[0].x)
}

test "a run with a long name fits a phone, and the narrowest wide screen" {
  tab = open_house(one_day(2000), [Appliance { ..lamp, name: "W".repeat(60), status: :off }])
  tab.resize(each(360, 1000), 740)
  expect tab.count(css("#extra-hours .run")) == 1
  expect not tab.overflows_horizontally(css("#extra-hours"))
}

test "a week's two Fridays are told apart" {
  var supply = one_day(100_000)
  supply.outage.days = 7
  tab = open_house(supply, [Appliance { ..lamp, schedule: during([9, 20]), status: :off }])
  starts = tab.texts(css("#extra-hours .when"))
  expect starts.size == 14
  expect (starts[0], starts[13])
    == ("Friday at 8 PM for 1 hour,", "the next Friday at 9 AM for 1 hour,")
}

test "with 100 appliances over a week, the page draws few runs at once, and paper gets them all" {
  set_time_limit(120s)
  var supply = one_day(1_000_000)
  supply.outage.days = 7
  tab = open_house(supply, List.filled_by(100, id => Appliance {
    ..lamp,
    id,
    name: "Lamp {id}",
    schedule: during([9, 20]),
    status: :off,
  }))

  tab.resize(each(390, 1280), 800)

  // The last hour takes 1,000 Wh, which is a tenth of a percent more than the reserve.
  last = "Lamp 99: the next Friday at 9 AM for 1 hour, if the battery shows at least 11%."
  tab.focus(css("#extra-hours .runs"))
  expect 0 < tab.count(css("#extra-hours .run")) < 100
  tab.scroll_by(css("#extra-hours .runs"), 0.0, 1_000_000.0)
  expect becomes_true(5s, () => tab.texts(css("#extra-hours .run")).has(last))
  tab.set_printing(true)
  printed = tab.texts(css(".printout .run"))
  expect printed.size == 1400 and printed.last() == last
}
