// Helpers for the tests that touch the screen.
import test_tabs { BrowserTab, css, wait }

// A point of an element, in pixels from its top left corner.
pub data Spot { target: Text, x: F64, y: F64 }

pub fn spot_on(tab: BrowserTab, target: Str, across: F64 = 0.5) -> Spot {
  box = tab.bounding_box(target)
  Spot { target, x: box.width * across, y: box.height / 2.0 }
}

// Brings it to the middle of the screen, and lets the page come to rest.
pub fn scroll_to(tab: BrowserTab, spot: Spot) {
  tab.scroll_by(
    css("h1", showing: "Battery"),
    0.0,
    tab.bounding_box(spot.target).y + spot.y - 400.0,
  )
  wait(1s)
}

pub fn put_down(tab: BrowserTab, spot: Spot, finger: Int = 1) {
  tab.finger_down(spot.target, spot.x, spot.y, finger: finger)
}

pub fn move_from(tab: BrowserTab, spot: Spot, right: F64, down: F64, finger: Int = 1) {
  tab.finger_move(spot.target, spot.x + right, spot.y + down, finger: finger)
}

// Moves each of two fingers 70 pixels away from the other, and returns whether the page zoomed.
pub fn pinch(tab: BrowserTab, first: Spot, second: Spot) -> Bool {
  scroll_to(tab, first)
  put_down(tab, first)
  put_down(tab, second, finger: 2)
  (one, other) = (tab.bounding_box(first.target), tab.bounding_box(second.target))
  (right, down) = (other.x + second.x - (one.x + first.x), other.y + second.y - (one.y + first.y))
  share = 70.0 / (right * right + down * down).sqrt()
  move_from(tab, first, -right * share, -down * share)
  move_from(tab, second, right * share, down * share, finger: 2)
  has_zoomed = tab.bounding_box(first.target).width > one.width * 1.1
  tab.finger_up()
  tab.finger_up(finger: 2)
  has_zoomed
}

// A test's page doesn't glide on, so a finger that lands at once stands for one that stops it.
pub fn flick_beside(tab: BrowserTab, spot: Spot) {
  scroll_to(tab, spot)
  margin = Spot { target: css("main"), x: 3.0, y: 400.0 - tab.bounding_box(css("main")).y }
  put_down(tab, margin)
  move_from(tab, margin, 0.0, -100.0)
  tab.finger_up()
}

// A finger goes from the slider's thumb to about each of these percentages, and lifts. Unlike a
// mouse, it doesn't give the slider the focus.
pub fn slide_by_touch(tab: BrowserTab, slider: Str, stops: [Int]) {
  start = tab.value(slider).to_int() else panic("a slider has a number")
  highest = (tab.attribute(slider, "max") else "").to_float() else panic("a slider has an end")
  travel = tab.bounding_box(slider).width - 16.0
  tab.finger_down(slider, 8.0 + travel * F64(start) / highest, 8.0)
  for stop in stops {
    tab.finger_move(slider, 8.0 + travel * F64(stop) / highest, 8.0)
  }

  tab.finger_up()
}
