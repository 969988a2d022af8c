// Where a slider's figure is during a drag, and when it's saved.
//
// A mouse or a key saves each move at once, so its figure is only ever in the saved plan. A finger
// may turn out to be scrolling or zooming, so its figure is only in `fingers` until it lifts.
import ./edits
import ./saving
import ./touches
import ../rules/plan { Supply }
import ../rules/slider { Slider }

// The browser moves the knob as soon as a finger lands, even one that goes on to scroll. So the
// rest of the page previews the figure only once the finger has moved, and has then moved the knob.
type Stage = landed | moved | previewing

data Finger { stage: Stage = :landed, unsaved_percent: Int? = none }

var fingers = Map<Slider, Finger>()

// The supply as it would be if the finger lifted now.
pub fn with_preview(take saved: Supply) -> Supply {
  for slider, finger in @fingers {
    if finger.stage == :previewing and finger.unsaved_percent is some(percent) {
      slider.set(edit saved, percent)
    }
  }

  saved
}

// What a finger on this slider would save if it lifted now.
pub fn due_on_lifting(slider: Slider) -> Int? {
  if touches.is_for_page { none } else { @fingers.get(slider)?.unsaved_percent }
}

pub fn move_knob(slider: Slider, percent: Int) {
  if not @fingers.has(slider) { return edits.drag_slider(slider, percent) }
  if not touches.is_for_page and edit @fingers.get(slider) is some(finger) {
    finger.unsaved_percent = percent
    if finger.stage == :moved { finger.stage = :previewing }
  }
}

pub fn land_finger(slider: Slider) {
  if not @fingers.has(slider) { @fingers[slider] = Finger {} }
}

pub fn move_finger(slider: Slider) {
  if edit @fingers.get(slider) is some(finger) and finger.stage == :landed { finger.stage = :moved }
}

pub fn lift_finger(slider: Slider) {
  if due_on_lifting(slider) is some(percent) { edits.set_slider(slider, percent) }
  forget_finger(slider)
  close_step_and_drop_preview()
}

pub fn forget_finger(slider: Slider) { _ = @fingers.swap_remove(slider) }

// A drag that ends where it began sends no event, so all else that changes the plan calls this too.
// A finger that's still down keeps its figure, and previews again with its next move.
pub fn close_step_and_drop_preview() {
  saving.close_step()
  for _, edit finger in @fingers {
    if finger.stage == :previewing { finger.stage = :moved }
  }
}
