// Tells a touch that's meant for the page, to zoom it, from one that's meant for a control. The
// browser does that for a click, but not for a control that follows the pointer itself.
import browser

// Whether the latest press is one that mustn't edit the plan. It stays so once the fingers have
// lifted, since that's when a control asks.
pub var is_for_page = false

// These capture, so that they hear of a press before any control does, wherever it lands.
task listen {
  window.on_pointerdown(
    event => @is_for_page = event.pointer_type == "touch" and not event.is_primary,
    capture: true,
  )
  window.on_keydown(_ => @is_for_page = false, capture: true)

  // A row's handle would otherwise keep the browser from zooming.
  window.on_touchmove(
    event => if @is_for_page { event.stop_propagation() },
    capture: true,
    passive: true,
  )
  await sleep(forever)
}
