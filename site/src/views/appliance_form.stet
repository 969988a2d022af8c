// The dialog for an appliance's own figures.
import calls
import unicode
import widgets/dialog
import ./field { Field }
import ../words
import ../rules/appliance { Appliance, Minutes }
import ../rules/schedule { Hour, Schedule }

type Name = Text where not unicode.trim(it).is_empty(), "Give it a name."
type Rating = Int where 1 <= it <= 1_000_000, "Enter from 1 to 1,000,000 watts."

data Entry { name: Name, watts: Rating, starting_watts: Rating?, minutes: Minutes }

// `children` are any more buttons for the form's foot.
pub view ApplianceForm(
  title: Str,
  appliance: Appliance,
  on.save: Appliance,
  on.close,
  children: view(),
) {
  // A box that she hasn't touched follows another tab's changes, as the other fields do.
  var ticked = Map<Hour, Bool>()
  live schedule = Schedule.of(hour => @ticked.get(hour) else appliance.schedule.has(hour))

  fn save(entry: Entry) {
    Entry { name, watts, starting_watts, minutes } = entry
    if starting_watts is some(starting) and starting < watts {
      fail calls.invalid("This can’t be less than the running watts.", field: "starting_watts")
    }

    on.save(Appliance {
      ..appliance,
      name: unicode.trim(name),
      watts,
      starting_watts,
      minutes,
      schedule: @schedule,
    })
  }

  <dialog.AlertDialog class="wide-dialog" aria-label={title} on.close={on.close()}>
    // allow(unchecked-edit): Only the figures that she has changed are saved.
    <form on.submit={save(form)}>
      <h2>{title}</h2>
      <label>
        "Name" <input name="name" value={appliance.name} maxlength="60" autocomplete="off"/>
      </label>
      <div class="fields">
        <Field label="Running watts" hint="On its label, or volts × amps.">
          <input name="watts" inputmode="numeric" value={appliance.watts}/>
        </Field>
        <Field label="Starting watts" hint="For a motor, volts × LRA. Otherwise leave it blank.">
          <input name="starting_watts" inputmode="numeric" value={appliance.starting_watts}/>
        </Field>
        <Field label="Minutes an hour" hint="How long it really runs in each of its hours.">
          <input name="minutes" inputmode="numeric" value={appliance.minutes}/>
        </Field>
      </div>
      <fieldset>
        <legend>"Hours when it’s on"</legend>
        <div class="hour-choices">
          for hour in 0..24 {
            <label>
              <input
                type="checkbox"
                checked={@schedule.has(hour)}
                on.change={@ticked[hour] = checked}
              /> {words.clock(hour)}
            </label>
          }
        </div>
      </fieldset>
      <footer>
        children()
        <button type="button" on.click={on.close()}>"Cancel"</button>
        <button class="primary">"Save"</button>
      </footer>
    </form>
  </dialog.AlertDialog>
}
