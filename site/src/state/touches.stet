// Tells a touch that's meant for the page, to zoom it, scroll it or stop it, from one that's meant
// for a control. The browser does that for a click, but not for a control that follows the pointer.
import browser

// The page counts as still once it hasn't moved for this long.
const settling_time = 300ms

// Whether the latest press is one that mustn't edit the plan. It stays so once the fingers have
// lifted, since that's when a control asks.
pub var is_for_page = false

// How many times the page has moved since it was last still.
var moves = 0

// A single jump isn't a scroll. The browser makes one when an edit changes the height of what's
// above, and her next tap has to count.
live is_scrolling = @moves > 1

action note_move() {
  restart if running

  @moves += 1
  await sleep(settling_time)
  @moves = 0
}

// These capture, so that they hear of an event before any control does, wherever it happens.
task listen {
  window.on_pointerdown(
    event => @is_for_page = @is_scrolling and event.pointer_type is "touch" | "pen",
    capture: true,
  )

  // The keys and screen readers act with no press. The browser has judged any other click itself.
  window.on_keydown(_ => @is_for_page = false, capture: true)
  window.on_click(_ => @is_for_page = false, capture: true)

  // A second finger gets no pointer events if the first is already scrolling.
  window.on_touchstart(
    event => if event.touches.size > 1 { @is_for_page = true },
    capture: true,
    passive: true,
  )

  // The browser cancels a finger that scrolls, so one that lifts has left the page still.
  window.on_pointercancel(_ => @is_for_page = true, capture: true)
  window.on_pointerup(_ => @moves = 0, capture: true)

  // A page that's zoomed in can move without the window scrolling.
  window.on_scroll(_ => note_move(), capture: true)
  if window.visual_viewport is some(viewport) { viewport.on_scroll(_ => note_move()) }

  // A row's handle would otherwise keep the browser from zooming.
  window.on_touchmove(
    event => if @is_for_page { event.stop_propagation() },
    capture: true,
    passive: true,
  )
  await sleep(forever)
}
