// Gestures that mean something else, such as zooming, mustn't edit the plan.
import test_tabs { BrowserTab, css, open_blank_tab }
import ./rules/catalog { Kind }
import ./rules/example { example_plan }
import ./rules/plan { Plan }
import ./visits { saved_plan, set_house }

with test_tabs

fn open_phone(plan: Plan) -> BrowserTab {
  tab = open_blank_tab()
  tab.add_touch_screen()
  tab.resize(390, 800)
  set_house(tab, plan.supply, plan.appliances)
  tab.visit("/")
  tab
}

// A point of an element, in pixels from its top left corner.
data Spot { target: Text, x: F64, y: F64 }

fn spot_on(tab: BrowserTab, target: Str, across: F64 = 0.5) -> Spot {
  box = tab.bounding_box(target)
  Spot { target, x: box.width * across, y: box.height / 2.0 }
}

fn put_down(tab: BrowserTab, spot: Spot, finger: Int = 1) {
  tab.finger_down(spot.target, spot.x, spot.y, finger: finger)
}

fn move_from(tab: BrowserTab, spot: Spot, right: F64, down: F64, finger: Int = 1) {
  tab.finger_move(spot.target, spot.x + right, spot.y + down, finger: finger)
}

// Moves each of two fingers 70 pixels away from the other, and returns whether the page zoomed.
fn pinch(tab: BrowserTab, first: Spot, second: Spot) -> Bool {
  put_down(tab, first)
  put_down(tab, second, finger: 2)
  (one, other) = (tab.bounding_box(first.target), tab.bounding_box(second.target))
  (right, down) = (other.x + second.x - (one.x + first.x), other.y + second.y - (one.y + first.y))
  share = 70.0 / (right * right + down * down).sqrt()
  move_from(tab, first, -right * share, -down * share)
  move_from(tab, second, right * share, down * share, finger: 2)
  has_zoomed = tab.bounding_box(first.target).width > one.width * 1.1
  tab.finger_up()
  tab.finger_up(finger: 2)
  has_zoomed
}

test "a pinch on the hours zooms the page, and erases none of them" {
  second = each("Oxygen concentrator at 2 PM", "Space heater at 2 PM", "Edit Space heater")
  var plan = example_plan()
  plan.add(Kind.oxygen.typical(), 1)
  tab = open_phone(plan)
  has_zoomed = pinch(tab, spot_on(tab, "Oxygen concentrator at 10 AM"), spot_on(tab, second))
  expect saved_plan(tab) == plan and tab.is_disabled("Undo")
  expect has_zoomed
  expect tab.name_of(css(".ranking > li:last-child .hour-strip")) == "Oxygen concentrator: all day"
  expect tab.has_text(css("#switch-off"), "At best, the power runs out Saturday at 10:39 PM.")
  expect tab.has_text(css("#switch-off"), "13,146 Wh short")
}
