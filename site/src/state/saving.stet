// The one plan that's saved in the browser and shared between tabs, with its Undo and Redo.
import storage
import extra/undo
import ./sliding
import ../rules/example { example_plan }
import ../rules/plan { Plan }

pub var history = undo.History<Plan>.new()

// Whether the newest step for Undo is a drag that may have more moves to come.
var is_step_open = false

// Undo would erase what another tab has done, so a change from there ends the history.
live saved = storage.slot(
  "plan",
  example_plan(),
  from_text: Plan.from_saved,
  on.outside_change: forget_history(),
)

pub live plan = @saved.value
pub live is_unreadable = @saved.is_unreadable

fn forget_history() {
  sliding.close_step_and_drop_preview()
  @history.clear()
}

// An edit is one step for Undo, unless it changes nothing.
pub fn change(make_change: pure fn(edit Plan)) {
  sliding.close_step_and_drop_preview()
  edit_newest(newest => @history.change(edit newest, make_change))
}

// All the edits that come this way make one step, until it's closed.
pub fn change_in_open_step(make_change: pure fn(edit Plan)) {
  edit_newest(newest => {
    if @is_step_open { make_change(edit newest) } else { @history.change(edit newest, make_change) }
  })

  // A first move that only matched another tab's save has begun no step.
  @is_step_open = @history.can_undo()
}

pub fn close_step() { @is_step_open = false }

fn edit_newest(make_change: fn(edit Plan)) {
  @saved.read_again()
  before = copy @saved.value
  var after = copy before
  make_change(edit after)
  save_edit(before, after)
}

// The claims in app.stet are about this call. They compare the plan before the edit and after it.
fn save_edit(_before: Plan, after: Plan) { @saved.set(after) }

// A tab that was frozen may have missed another's change, so these look for one first.
pub fn undo_change() {
  sliding.close_step_and_drop_preview()
  @saved.read_again()
  var newest = copy @saved.value
  if @history.undo(edit newest) { @saved.set(newest) }
}

pub fn redo_change() {
  sliding.close_step_and_drop_preview()
  @saved.read_again()
  var newest = copy @saved.value
  if @history.redo(edit newest) { @saved.set(newest) }
}
