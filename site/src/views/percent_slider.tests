// The three sliders, by mouse, keys and finger. gestures.tests also sweeps over every control.
import test_tabs { BrowserTab, css, open_tab, wait }
import ../helpers/fingers { flick_beside, move_from, put_down, scroll_to, slide_by_touch, spot_on }
import ../helpers/visits { headline, open_house, open_plan, save_elsewhere, saved_plan, sliders }
import ../rules/example { example_plan }
import ../rules/plan { Plan }
import ../rules/samples { fridge, heater, one_day }

with test_tabs

const margin = "Margin for extra hours"

test "the sliders set how much of the battery there is to use" {
  tab = open_house(one_day(2000), [fridge])
  tab.type("Charge at the start", "50")
  tab.type("Kept in reserve", "25")
  expect tab.is_visible("That leaves 500 Wh to use, before any sun.")
  expect headline(tab) == "The power runs out Saturday at 4 AM"
  tab.type("Kept in reserve", "80")
  expect headline(tab) == "The power runs out Friday at 6 PM"
}

test "a slider's last move is what's saved" {
  tab = open_house(one_day(2000), [fridge])
  slider = "Kept in reserve"
  tab.point_at(slider, 100.0, 8.0)
  tab.pointer_down()
  tab.point_at(slider, tab.bounding_box(slider).width - 1.0, 8.0)
  tab.pointer_up()
  expect saved_plan(tab).supply.equipment.reserve_percent == 100
  expect tab.is_visible("That leaves 0 Wh to use, before any sun.")
}

test "each drag of a slider is one step to undo" {
  tab = open_house(one_day(2000), [fridge])
  slider = "Charge at the start"
  var stops = List<Text>()
  for (from, to) in [(250.0, 200.0), (150.0, 100.0)] {
    tab.point_at(slider, from, 8.0)
    tab.pointer_down()
    tab.point_at(slider, to, 8.0)
    tab.pointer_up()
    stops.push(tab.value(slider))
  }

  expect stops[0] != stops[1]
  tab.click("Undo")
  expect tab.value(slider) == stops[0]
  tab.click("Undo")
  expect tab.value(slider) == "100"
}

test "a mouse saves as it drags, in one step, and each press of a key is a step" {
  tab = open_tab("/")
  slider = "Charge at the start"
  tab.point_at(slider, tab.bounding_box(slider).width - 8.0, 8.0)
  tab.pointer_down()
  for x in [100.0, 1.0] { tab.point_at(slider, x, 8.0) }

  expect headline(tab) == "The power runs out Friday at 4 PM"
  expect saved_plan(tab).supply.equipment.charge_percent == 0
  tab.pointer_up()
  tab.click("Undo")
  expect tab.value(slider) == "100" and tab.is_disabled("Undo")

  for _ in 0..3 { tab.press_in(slider, "left") }

  expect saved_plan(tab).supply.equipment.charge_percent == 97
  tab.click("Undo")
  expect saved_plan(tab).supply.equipment.charge_percent == 98
}

test "the page follows a finger on a slider, and saves once it lifts" {
  tab = open_house(one_day(2000), [fridge], device: :phone)
  knob = spot_on(tab, "Kept in reserve", across: 0.12)
  scroll_to(tab, knob)
  put_down(tab, knob)
  tab.finger_move(knob.target, tab.bounding_box(knob.target).width, knob.y)
  expect headline(tab) == "The power runs out Friday at 6 PM"
  expect saved_plan(tab).supply == one_day(2000)
  tab.finger_up()
  expect saved_plan(tab).supply.equipment.reserve_percent == 100

  // A tap on the track works too, and so do the keys after a swipe.
  tab.tap(knob.target)
  expect saved_plan(tab).supply.equipment.reserve_percent == 50
  flick_beside(tab, knob)
  tab.press_in(knob.target, "right")
  expect saved_plan(tab).supply.equipment.reserve_percent == 51
}

// It leaves the finger down, with the knob at 50%.
fn hold_margin_at_its_end(tab: BrowserTab) {
  knob = spot_on(tab, margin, across: 0.2)
  scroll_to(tab, knob)
  put_down(tab, knob)
  tab.finger_move(margin, tab.bounding_box(margin).width, knob.y)
}

fn margin_label(tab: BrowserTab) -> Text { tab.texts(css("#extra-hours label b")).join("") }

test "a touch that's interrupted leaves the plan and the page as they were" {
  tab = open_plan(example_plan(), device: :phone)
  hold_margin_at_its_end(tab)
  expect margin_label(tab) == "50%" and tab.is_visible("No extra hours fit.")
  expect saved_plan(tab) == example_plan()
  tab.cancel_touch()
  expect (margin_label(tab), tab.value(margin)) == ("10%", "10")
  expect tab.texts(css("#extra-hours .gauge b")) == ["87%", "71%", "55%"]
  expect saved_plan(tab) == example_plan() and tab.is_disabled("Undo")
}

test "another tab's save is shown while a finger is down, and lifting it adds its figure" {
  tab = open_plan(example_plan(), device: :phone)
  hold_margin_at_its_end(tab)
  var newest = example_plan()
  newest.supply.outage.weekday = :monday
  save_elsewhere(tab, newest)
  expect (margin_label(tab), tab.value(margin)) == ("10%", "50")
  tab.finger_up()
  newest.supply.margin_percent = 50
  expect saved_plan(tab) == newest
}

test "a slider that goes from under a finger forgets it" {
  tab = open_plan(example_plan(), device: :phone)
  hold_margin_at_its_end(tab)
  save_elsewhere(tab, Plan { ..example_plan(), appliances: [] })
  expect not tab.is_visible(margin)
  tab.finger_up()
  save_elsewhere(tab, example_plan())
  tab.press_in(margin, "right")
  expect saved_plan(tab).supply.margin_percent == 11
}

test "a finger on each of two sliders saves neither" {
  tab = open_plan(example_plan(), device: :phone)
  (charge, reserve) = (spot_on(tab, "Charge at the start"), spot_on(tab, "Kept in reserve"))
  scroll_to(tab, charge)
  put_down(tab, charge)
  move_from(tab, charge, -40.0, 0.0)
  put_down(tab, reserve, finger: 2)
  move_from(tab, reserve, 40.0, 0.0, finger: 2)
  move_from(tab, charge, -60.0, 0.0)
  tab.finger_up(finger: 2)
  move_from(tab, charge, -80.0, 0.0)
  tab.finger_up()
  expect saved_plan(tab) == example_plan() and tab.is_disabled("Undo")
  expect sliders.map(it => tab.value(it)) == ["100", "10", "10"]
}

test "a second finger stops the preview, but the knob is still where the first has put it" {
  tab = open_plan(example_plan(), device: :phone)
  hold_margin_at_its_end(tab)
  put_down(tab, spot_on(tab, css("#extra-hours-title")), finger: 2)
  tab.finger_move(margin, 0.0, 8.0)
  expect margin_label(tab) == "50%"

  // After a key, the touch is no longer taken for a pinch.
  tab.press("shift")
  expect (margin_label(tab), tab.value(margin)) == ("50%", "0")
}

test "a swipe up from a slider only scrolls, and a sideways drag is one step" {
  var plan = example_plan()
  plan.supply.equipment.charge_percent = 30
  tab = open_plan(plan, device: :phone)
  for slider in sliders {
    spot = spot_on(tab, slider, across: 0.87)
    scroll_to(tab, spot)
    put_down(tab, spot)
    move_from(tab, spot, 0.0, -150.0)
    tab.finger_up()
    expect tab.bounding_box(slider).y < 300.0
    expect sliders.map(it => tab.value(it)) == ["30", "10", "10"] and tab.is_disabled("Undo")
  }

  tab.reload()
  expect sliders.map(it => tab.value(it)) == ["30", "10", "10"]
  expect headline(tab) == "The power runs out Friday at 7:20 PM"
  expect tab.count(css(".steps li")) == 8
  for slider in sliders {
    scroll_to(tab, spot_on(tab, slider))
    slide_by_touch(tab, slider, [20, 40])
    expect tab.value(slider) == "40" and saved_plan(tab) != plan
    tab.tap("Undo")
    expect saved_plan(tab) == plan and tab.is_disabled("Undo")
  }
}

test "a finger that lands on a slider while another is scrolling changes nothing" {
  tab = open_plan(example_plan(), device: :phone)
  spot = spot_on(tab, "Charge at the start")
  beside = spot_on(tab, css(".system dl"))
  scroll_to(tab, spot)
  put_down(tab, beside)
  move_from(tab, beside, 0.0, -50.0)
  wait(1s)
  put_down(tab, spot, finger: 2)
  for finger in [1, 2] { tab.finger_up(finger: finger) }

  expect saved_plan(tab) == example_plan() and tab.value(spot.target) == "100"
}

test "one Undo takes back a drag of the margin" {
  tab = open_house(one_day(2000), [fridge, heater], device: :touch_screen)
  slide_by_touch(tab, margin, [25, 40])
  expect tab.value(margin) == "40"
  tab.tap("Undo")
  expect tab.value(margin) == "10" and tab.is_disabled("Undo")
}

test "a drag can be undone, even after one that came back to where it began" {
  tab = open_house(one_day(2000), [fridge], device: :touch_screen)
  slider = "Charge at the start"
  tab.type("Lasting for", "2 days")
  slide_by_touch(tab, slider, [60, 100])
  tab.tap("Undo")
  slide_by_touch(tab, slider, [80, 40])
  expect tab.value(slider) != "100" and tab.is_disabled("Redo")
  tab.tap("Undo")
  expect tab.value(slider) == "100"
}

type Between = nothing | undo | undo_and_redo | edit_here | heard_save | unheard_save

test "one Undo takes back just the last change, whatever came before it" {
  set_time_limit(120s)
  (first_drag, last_control) = (each([60, 50], [60, 100]), each("Kept in reserve", "Lasting for"))
  hers = Plan { supply: one_day(2000), appliances: [fridge] }
  theirs = Plan { supply: one_day(3000), appliances: [heater] }
  tab = open_plan(hers, device: :touch_screen)
  var wrong = List<Between>()
  for between in Between.all {
    save_elsewhere(tab, hers)
    tab.type("In the season", "summer")
    slide_by_touch(tab, "Charge at the start", first_drag)
    match between {
      :nothing => {}
      :undo | :undo_and_redo => tab.tap("Undo")
      :edit_here => tab.tap("Fridge is essential")
      :heard_save => save_elsewhere(tab, theirs)
      :unheard_save => save_elsewhere(tab, theirs, is_heard: false)
    }

    if between == :undo_and_redo { tab.tap("Redo") }
    before = saved_plan(tab)
    if last_control == "Lasting for" {
      tab.type(last_control, "5 days")
    } else {
      slide_by_touch(tab, last_control, [30, 50])
    }

    expect saved_plan(tab) != before
    is_ready = tab.is_enabled("Undo") and tab.is_disabled("Redo")
    if is_ready { tab.tap("Undo") }
    if not is_ready or saved_plan(tab) != before { wrong.push(between) }
  }

  expect wrong == []
}
