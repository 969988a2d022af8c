// Tells a touch that's meant for the page, to zoom it or stop it scrolling, from one that's meant
// for a control. The browser does that for a click, but not for a control that follows the pointer.
import browser

// The page counts as still once it hasn't moved for this long.
const settling_time = 300ms

// Whether the latest press is one that mustn't edit the plan. It stays so once the fingers have
// lifted, since that's when a control asks.
pub var is_for_page = false

// How many times the page has moved since it was last still.
var moves = 0

action note_move() {
  restart if running

  @moves += 1
  await sleep(settling_time)
  @moves = 0
}

fn note_press(is_touch: Bool, is_first: Bool) {
  // A single jump isn't a scroll. The browser makes one when an edit changes the height of what's
  // above, and her next tap has to count.
  is_scrolling = @moves > 1
  @is_for_page = is_touch and (is_scrolling or not is_first)
}

// These capture, so that they hear of an event before any control does, wherever it happens.
task listen {
  window.on_pointerdown(
    event => note_press(event.pointer_type is "touch" | "pen", event.is_primary),
    capture: true,
  )
  window.on_keydown(_ => @is_for_page = false, capture: true)
  window.on_scroll(_ => note_move(), capture: true)

  // The browser cancels a finger that scrolls, so one that lifts has left the page still.
  window.on_pointerup(_ => @moves = 0, capture: true)

  // A page that's zoomed in can move without the window scrolling.
  if window.visual_viewport is some(viewport) { viewport.on_scroll(_ => note_move()) }

  // A row's handle would otherwise keep the browser from zooming.
  window.on_touchmove(
    event => if @is_for_page { event.stop_propagation() },
    capture: true,
    passive: true,
  )
  await sleep(forever)
}
