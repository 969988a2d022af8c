// The bar that stays in view, so that a change made far down the page shows its effect at once.
import icons { Icon }
import widgets/dialog
import widgets/menus
import ../words
import ../state/answers
import ../state/edits
import ../state/saving

const undo_limit =
  "Undo can take this back, until the page is reloaded or another tab saves a change."

action ask_to_remove_every_appliance() {
  skip if running

  is_agreed = await dialog.confirm(
    "Remove every appliance?",
    detail: "You’ll lose your whole list, with each appliance’s watts, hours, star and rank. {undo_limit}",
    accept: "Remove them all",
    is_destructive: true,
  )
  if is_agreed { edits.remove_every_appliance() }
}

action ask_to_go_back_to_example() {
  skip if running

  is_agreed = await dialog.confirm(
    "Go back to the example house?",
    detail: "You’ll lose your system, your outage and its weather, and your whole list of appliances. The margin for extra hours is reset too. {undo_limit}",
    accept: "Replace my plan",
    is_destructive: true,
  )
  if is_agreed { edits.go_back_to_example() }
}

pub view TopBar() {
  <header class="dark">
    <div class="bar">
      <h1><Icon name={icons.battery_charging}/> "What the Battery Can Run"</h1>
      <Summary/>
      <div class="tools">
        <button
          class="ghost icon"
          aria-label="Undo"
          data-tip="Undo"
          disabled={not saving.history.can_undo()}
          on.click={saving.undo_change()}
        >
          <Icon name={icons.undo_2}/>
        </button>
        <button
          class="ghost icon"
          aria-label="Redo"
          data-tip="Redo"
          disabled={not saving.history.can_redo()}
          on.click={saving.redo_change()}
        >
          <Icon name={icons.redo_2}/>
        </button>
        <menus.Menu class="ghost icon" aria-label="Start over" data-tip="Start over">
          view label() { <Icon name={icons.ellipsis}/> }
          <menus.MenuItem on.click={ask_to_remove_every_appliance()}>
            "Remove every appliance"
          </menus.MenuItem>
          <menus.MenuItem on.click={ask_to_go_back_to_example()}>
            "Go back to the example house"
          </menus.MenuItem>
        </menus.Menu>
      </div>
    </div>
  </header>
}

view Summary() {
  <p class="summary">
    if answers.as_it_stands.forecast.runs_out_after() is some(minutes) {
      <span class="status danger">"Runs out after {words.duration(minutes)}"</span>
    } else {
      <span class="status success">"Energy lasts"</span>
    }
    if answers.overloads.is_empty() {
      <span class="status success">"No overload"</span>
    } else {
      <span class="status danger">"Overload"</span>
    }
  </p>
}
