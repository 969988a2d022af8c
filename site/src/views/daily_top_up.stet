// The daily top-up's line in the system's card, and the dialog that changes it.
import calls
import icons { Icon }
import widgets/dialog
import ./field { Field }
import ../words
import ../rules/schedule { Hour }
import ../rules/top_up { Amount, TopUp }
import ../state/edits
import ../state/home

// The amount is read here, since a number's field would refuse "lots" without saying what's
// allowed.
data Entry { amount: Text, hour: Hour }

// Some keypads have a comma in place of the point. But "1,500" may mean thousands, so it's refused.
fn read_amount(typed: Str) -> Amount? {
  text = typed.trim()
  if text.cut(',').1?.size == 3 { return none }
  kilowatt_hours = try text.replace(",", ".").to_float()
  if 0.1 <= kilowatt_hours <= 100.0 { words.from_kilo(kilowatt_hours) } else { none }
}

const usual_hour = 8

pub view DailyTopUp() {
  var is_editing = false
  live verb = if home.daily_top_up is none { "Add" } else { "Change" }

  <div class="top-up">
    <h3>"Daily top-up"</h3>
    <button class="small" aria-label="{@verb} daily top-up" on.click={@is_editing = true}>
      <Icon name={if home.daily_top_up is none { icons.plus } else { icons.pencil }}/> {@verb}
    </button>
    <p>{home.daily_top_up.map(it => words.each_day(it)) else "None"}</p>
  </div>
  if @is_editing { <TopUpForm on.close={@is_editing = false}/> }
}

view TopUpForm(on.close) {
  // If another tab removes it, the fields mustn't go blank or jump to another hour as she types.
  var opened_on = home.daily_top_up
  live shown = if home.daily_top_up is none { @opened_on } else { home.daily_top_up }

  fn save(entry: Entry) {
    amount = read_amount(entry.amount)
      else fail calls.invalid("Enter from 0.1 to 100 kWh.", field: "amount")
    edits.update_top_up(@shown, TopUp { amount, hour: entry.hour })
    on.close()
  }

  fn remove() {
    edits.remove_top_up()
    on.close()
  }

  <dialog.AlertDialog aria-label="Daily top-up" on.close={on.close()}>
    // allow(unchecked-edit): Only the figures that she has changed are saved.
    <form on.submit={save(form)}>
      <hgroup>
        <h2>"Daily top-up"</h2>
        <p>"What you can put into the battery each day, from a generator or your car."</p>
      </hgroup>
      <div class="fields pairs">
        <Field label="Amount (kWh)" hint="From 0.1 to 100. What a full battery can’t take is lost.">
          <input
            name="amount"
            inputmode="decimal"
            value={@shown.map(it => words.kilo(it.amount)) else ""}
          />
        </Field>
        <Field label="Hour" hint="It all counts as this hour begins.">
          <select name="hour" value={@shown?.hour else usual_hour}>
            for hour in 0..24 { <option value={hour}>{words.clock(hour)}</option> }
          </select>
        </Field>
      </div>
      <footer>
        if @shown is not none {
          <button type="button" class="ghost danger remove" on.click={remove()}>"Remove"</button>
        }
        <button type="button" on.click={on.close()}>"Cancel"</button>
        <button class="primary">"Save"</button>
      </footer>
    </form>
  </dialog.AlertDialog>
}
