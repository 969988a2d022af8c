// Gestures that mean something else, such as zooming, mustn't edit the plan.
import random
import test_tabs { BrowserTab, css, wait }
import ./helpers/fingers { Spot, flick_beside, move_from, pinch, put_down, scroll_to, spot_on }
import ./helpers/visits { open_house, open_plan, saved_plan, sliders }
import ./rules/appliance { Appliance }
import ./rules/catalog { Kind }
import ./rules/example { example_plan }
import ./rules/plan { Plan }
import ./rules/samples { fridge, heater, one_day, pump }
import ./rules/schedule { during }

with test_tabs

test "a pinch on the hours zooms the page, and erases none of them" {
  second = each("Oxygen concentrator at 2 PM", "Space heater at 2 PM", "Edit Space heater")
  var plan = example_plan()
  plan.add(Kind.oxygen.typical(), 1)
  tab = open_plan(plan, device: :phone)
  has_zoomed = pinch(tab, spot_on(tab, "Oxygen concentrator at 10 AM"), spot_on(tab, second))
  expect saved_plan(tab) == plan and tab.is_disabled("Undo")
  expect has_zoomed
  expect tab.name_of(css(".ranking > li:last-child .hour-strip")) == "Oxygen concentrator: all day"
  expect tab.has_text(css("#switch-off"), "At best, the power runs out Saturday at 10:39 PM.")
  expect tab.has_text(css("#switch-off"), "13,146 Wh short")
}

// It shows every part of the page, and has one step to undo and one to redo.
fn open_with_history() -> BrowserTab {
  appliances = [fridge, pump, Appliance { ..heater, status: :off }]
  tab = open_house(one_day(2000), appliances, device: :phone)
  tab.type("Lasting for", "2 days")
  tab.type("Lasting for", "3 days")
  tab.click("Undo")
  tab
}

fn expect_same_history(tab: BrowserTab) {
  tab.click("Redo")
  expect saved_plan(tab).supply.outage.days == 3 and tab.is_disabled("Redo")
  for _ in 0..2 { tab.click("Undo") }

  expect saved_plan(tab).supply == one_day(2000) and tab.is_disabled("Undo")
}

// They're found on the page, so a control that's added later is tried too. One row stands for all.
const controls = "main :is(button, input, select, a, summary, .hour-strip, .plots)"
const left_out = ".hour-strip *, .ranking > li:nth-child(odd) *, th *"

// A spot somewhere along each control that also matches this selector.
fn draw_spots(tab: BrowserTab, selector: Str, edit rng: random.Rng) -> List<Spot> {
  main = tab.bounding_box(css("main"))
  tab.bounding_boxes(css("{controls}{selector}:not({left_out})")).map(box => Spot {
    target: css("main"),
    x: box.x - main.x + box.width * (0.1 + 0.8 * rng.float()),
    y: box.y - main.y + box.height / 2.0,
  })
}

test "two fingers never edit the plan, on whichever control and in whichever order they land" {
  set_time_limit(180s)
  var rng = random.new(1), not_zoomed = List<Spot>()
  tab = open_with_history()
  plan = saved_plan(tab)
  on_sliders = draw_spots(tab, "[type=range]", edit rng)
  for spot in on_sliders + draw_spots(tab, ":not([type=range])", edit rng) {
    beside = Spot { ..spot, y: spot.y + [-130.0, 130.0][rng.below(2)] }
    has_zoomed = if rng.below(2) == 0 { pinch(tab, spot, beside) } else { pinch(tab, beside, spot) }
    if not has_zoomed { not_zoomed.push(spot) }
    expect saved_plan(tab) == plan

    // The browser may not zoom if the first finger has begun a drag.
    scroll_to(tab, spot)
    put_down(tab, spot)
    sideways = if spot.x < 170.0 { 30.0 } else { -30.0 }
    for down in [0.0, 90.0] { move_from(tab, spot, sideways, down) }

    put_down(tab, beside, finger: 2)
    for finger in [[1, 2], [2, 1]][rng.below(2)] { tab.finger_up(finger: finger) }

    expect saved_plan(tab) == plan
  }

  // No style lets the browser zoom from its own slider.
  expect not_zoomed.filter(spot => not on_sliders.has(spot)) == []
  expect_same_history(tab)
}

test "a touch that stops a scroll switches no hour, but painting works once the page is still" {
  tab = open_plan(example_plan(), device: :phone)
  flick_beside(tab, spot_on(tab, "Well pump at 11 AM"))
  tab.tap("Well pump at 11 AM")
  expect saved_plan(tab) == example_plan() and tab.is_disabled("Undo")
  wait(1s)
  tab.tap("Well pump at 11 AM")
  tapped = saved_plan(tab)
  expect tapped.appliances[3].schedule == during([7, 11, 12, 18])

  put_down(tab, spot_on(tab, "Lights at 6 AM"))
  move_from(tab, spot_on(tab, "Lights at 9 AM"), 0.0, 0.0)
  tab.finger_up()
  expect tab.name_of(css("#hours-5")) == "Lights: 6 AM to 10 AM and 5 PM to 11 PM"
  tab.tap("Undo")
  expect saved_plan(tab) == tapped
}

// The browser itself sends a button no click for such a touch, so these are the other controls.
test "a finger that stops a scroll never edits the plan, however it rests or slips" {
  set_time_limit(120s)
  var rng = random.new(2)
  tab = open_with_history()
  plan = saved_plan(tab)
  for control in [css("#hours-2"), "Move Pump", "Charge at the start"] {
    for (right, down) in [(0.0, 0.0), (20.0, 0.0), (0.0, 90.0), (0.0, -90.0)] {
      spot = spot_on(tab, control, across: 0.1 + 0.7 * rng.float())
      flick_beside(tab, spot)
      wait(Duration.from_ms(rng.below(250)))
      put_down(tab, spot)
      wait(Duration.from_ms(rng.below(2000)))
      move_from(tab, spot, right, down)
      tab.finger_up()
      expect saved_plan(tab) == plan
    }
  }

  expect_same_history(tab)
}

test "quick taps all count, though the first makes the page jump" {
  tab = open_plan(example_plan(), device: :phone)
  scroll_to(tab, spot_on(tab, "Well pump at 6 PM"))
  top = tab.bounding_box(css("main")).y
  for hour in ["6 PM", "3 AM", "4 AM"] { tab.tap("Well pump at {hour}") }

  expect tab.bounding_box(css("main")).y != top
  expect saved_plan(tab).appliances[3].schedule == during([3, 4, 7, 12])
}

fn press(tab: BrowserTab, target: Str, by_finger: Bool) {
  if by_finger { tab.tap(target) } else { tab.click(target) }
}

test "ranking by two taps or two clicks switches no hour" {
  by_finger = each(true, false)
  tab = open_plan(example_plan(), device: :phone)
  was = example_plan().appliances
  for (hour, place) in [("Well pump at 6 PM", 3), ("Sump pump at 12 PM", 0)] {
    scroll_to(tab, spot_on(tab, "Move Refrigerator"))
    press(tab, "Move Lights", by_finger)
    press(tab, hour, by_finger)
    expect saved_plan(tab).appliances == was[..place] + [was[4]] + was[place..4] + was[5..]
    expect tab.is_visible("The inverter could overload and cut out: 6 PM to 7 PM.")
    press(tab, "Undo", by_finger)
    expect saved_plan(tab) == example_plan() and tab.is_disabled("Undo")
  }
}

type Lift = tapped | clicked | by_key | dragged

// The press that puts it down slips sideways by this many pixels.
fn move_heater_to(tab: BrowserTab, spot: Spot, lift: Lift, slip: F64) {
  match lift {
    :tapped => tab.tap("Move Heater")
    :clicked => tab.click("Move Heater")
    :by_key => tab.press_in("Move Heater", "space")
    :dragged => put_down(tab, spot_on(tab, "Move Heater"))
  }

  if lift == :tapped { put_down(tab, spot) }
  if lift is :tapped | :dragged {
    move_from(tab, spot, slip, 0.0)
    tab.finger_up()
  } else {
    tab.point_at(spot.target, spot.x, spot.y)
    tab.pointer_down()
    tab.point_at(spot.target, spot.x + slip, spot.y)
    tab.pointer_up()
  }
}

test "ranking changes only the order, however a row is lifted and wherever it's put down" {
  set_time_limit(120s)
  var rng = random.new(3)
  plan = Plan { supply: one_day(2000), appliances: [pump, heater] }
  tab = open_plan(plan, device: :phone)
  scroll_to(tab, spot_on(tab, "Move Pump"))
  list = tab.bounding_box(css(".ranking"))
  parts = tab.bounding_boxes(css(".ranking > li:first-child .appliance > *"))
  for lift in Lift.all {
    for part in parts {
      x = part.x - list.x + part.width * (0.2 + 0.6 * rng.float())
      spot = Spot { target: css(".ranking"), x, y: part.y - list.y + part.height / 2.0 }
      move_heater_to(tab, spot, lift, slip: [0.0, -8.0][rng.below(2)])
      expect saved_plan(tab) == Plan { ..plan, appliances: [heater, pump] }
      tab.click("Undo")
      expect saved_plan(tab) == plan and tab.is_disabled("Undo")
    }
  }
}

// A drag from a row's handle is the one exception, since that's ranking.
test "a swipe up or down scrolls and never edits the plan, from whichever control" {
  set_time_limit(120s)
  var rng = random.new(4)
  tab = open_with_history()
  (plan, figures) = (saved_plan(tab), sliders.map(it => tab.value(it)))
  for spot in draw_spots(tab, ":not(.ranking > li > button)", edit rng) {
    scroll_to(tab, spot)
    top = tab.bounding_box(css("main")).y
    put_down(tab, spot)
    wait(Duration.from_ms(rng.below(300)))
    down = if spot.y > 600.0 and rng.below(2) == 0 { 120.0 } else { -120.0 }
    move_from(tab, spot, 40.0 * rng.float() - 20.0, down)
    expect saved_plan(tab) == plan
    if rng.below(4) == 0 { tab.cancel_touch() } else { tab.finger_up() }
    expect tab.bounding_box(css("main")).y != top
    expect saved_plan(tab) == plan and sliders.map(it => tab.value(it)) == figures
  }

  expect_same_history(tab)
}

test "the keys paint and rank straight after a pinch" {
  tab = open_house(one_day(2000), [pump, heater], device: :phone)
  expect pinch(tab, spot_on(tab, "Pump at 9 AM"), spot_on(tab, "Pump at 3 PM"))
  tab.press_in("Move Heater", "space")
  for key in ["up", "space"] { tab.press(key) }

  tab.press_in("Pump at 12 AM", "space")
  expect saved_plan(tab).appliances == [heater, Appliance { ..pump, schedule: during([0, 7, 18]) }]
}

test "a screen reader, which clicks with no press, ranks straight after a scroll" {
  tab = open_house(one_day(2000), [pump, heater], device: :phone)
  flick_beside(tab, spot_on(tab, "Move Pump"))
  for handle in ["Move Heater", "Move Pump"] { tab.fire_event(handle, "click") }

  expect saved_plan(tab).appliances == [heater, pump]
}
