// Where a slider's figure is during a drag, and when it's saved.
//
// A mouse or a key saves each move at once, so its figure is only ever in the saved plan. A finger
// may turn out to be scrolling or zooming, so its figure is only in `fingers` until it lifts.
import ./edits
import ./saving
import ./touches
import ../rules/plan { Supply }
import ../rules/slider { Slider }

data Finger {
  has_moved: Bool = false,
  // Where it has put the knob, which is what's saved when it lifts.
  knob: Int? = none,
  // What the rest of the page shows. The browser moves the knob as soon as a finger lands, even one
  // that goes on to scroll, so this follows the knob only during a sideways drag.
  previewed: Int? = none,
}

var fingers = Map<Slider, Finger>()

pub fn with_preview(saved: Supply) -> Supply {
  for slider, finger in @fingers {
    if finger.previewed is some(percent) { return slider.apply_to(saved, percent) }
  }

  saved
}

// What a finger on this slider would save if it lifted now.
pub fn due_on_lifting(slider: Slider) -> Int? {
  if touches.is_for_page { none } else { @fingers.get(slider)?.knob }
}

pub fn move_knob(slider: Slider, percent: Int) {
  finger = @fingers.get(slider) else return edits.drag_slider(slider, percent)
  if finger.has_moved and not touches.is_for_page {
    drop_preview()
    @fingers[slider] = Finger { ..finger, knob: percent, previewed: percent }
  } else {
    @fingers[slider] = Finger { ..finger, knob: percent }
  }
}

pub fn land_finger(slider: Slider) { @fingers.get_or_insert(slider, Finger {}).has_moved = false }

pub fn move_finger(slider: Slider) {
  if edit @fingers.get(slider) is some(finger) { finger.has_moved = true }
}

pub fn lift_finger(slider: Slider) {
  if due_on_lifting(slider) is some(percent) { edits.set_slider(slider, percent) }
  forget_finger(slider)
  close_step_and_drop_preview()
}

pub fn forget_finger(slider: Slider) { _ = @fingers.swap_remove(slider) }

// A drag that ends where it began sends no event, so all else that changes the plan calls this too.
pub fn close_step_and_drop_preview() {
  saving.close_step()
  drop_preview()
}

// A finger that's still down keeps its knob, and previews again with its next move.
fn drop_preview() {
  for _, edit finger in @fingers { finger.previewed = none }
}
