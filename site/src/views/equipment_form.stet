// The dialog for the figures on the system's data sheet.
import calls
import widgets/dialog
import ./field { Field }
import ../words
import ../rules/equipment { Equipment, Inverter, Percent }
import ../rules/presets { Preset }
import ../state/edits
import ../state/home

type BatterySize = F64 where 0.1 <= it <= 1000.0, "Enter from 0.1 to 1,000 kWh."
type ArraySize = F64 where 0.0 <= it <= 99.0, "Enter from 0 to 99 kW. A 400 W panel is 0.4 kW."
type Output = Int where 100 <= it <= 1_000_000, "Enter from 100 to 1,000,000 watts. 5 kW is 5000."
type Standby = Int where 0 <= it <= 1000, "Enter from 0 to 1,000 watts."

data Entry {
  capacity: BatterySize,
  panels: ArraySize,
  running_limit: Output,
  surge_limit: Output,
  standby: Standby,
  loss_percent: Percent,
}

pub view EquipmentForm(on.close) {
  var picked: Preset? = none
  live shown = @picked?.apply_to(home.equipment) else home.equipment

  // A new key replaces the fields, so that a preset also overwrites what has been typed.
  var presets_picked = 0

  fn save(entry: Entry) {
    Entry { capacity, panels, running_limit, surge_limit, standby, loss_percent } = entry
    if surge_limit < running_limit {
      fail calls.invalid("This can’t be less than the running limit.", field: "surge_limit")
    }

    inverter = Inverter { running_limit, surge_limit, standby, loss_percent }
    entered = Equipment {
      ..home.equipment,
      capacity: words.from_kilo(capacity),
      panels: words.from_kilo(panels),
      inverter,
    }

    edits.update_equipment(home.equipment, entered)
    on.close()
  }

  <dialog.AlertDialog class="wide-dialog" aria-label="Your equipment" on.close={on.close()}>
    // allow(unchecked-edit): Only the figures that she has changed are saved.
    <form on.submit={save(form)}>
      <hgroup>
        <h2>"Your equipment"</h2>
        <p>"Copy these from the data sheet, or start from a common size."</p>
      </hgroup>
      <div class="row">
        for preset in Preset.all {
          <button
            type="button"
            class="small"
            on.click={
              @picked = preset
              @presets_picked += 1
            }
          >
            {preset.label}
          </button>
        }
      </div>
      <Fields key={@presets_picked} equipment={@shown}/>
      <footer>
        <button type="button" on.click={on.close()}>"Cancel"</button>
        <button class="primary">"Save"</button>
      </footer>
    </form>
  </dialog.AlertDialog>
}

view Fields(equipment: Equipment) {
  inverter = equipment.inverter

  <div class="fields pairs">
    <Field label="Battery (kWh)" hint="Its usable capacity.">
      <input name="capacity" inputmode="decimal" value={words.kilo(equipment.capacity)}/>
    </Field>
    <Field label="Solar panels (kW)" hint="Enter 0 if they stop when the grid does.">
      <input name="panels" inputmode="decimal" value={words.kilo(equipment.panels)}/>
    </Field>
    <Field label="Running limit (W)" hint="The inverter’s continuous output.">
      <input name="running_limit" inputmode="decimal" value="{inverter.running_limit}"/>
    </Field>
    <Field label="Surge limit (W)" hint="Its peak output, for a few seconds.">
      <input name="surge_limit" inputmode="decimal" value="{inverter.surge_limit}"/>
    </Field>
    <Field label="Standby (W)" hint="What it draws just by being on.">
      <input name="standby" inputmode="decimal" value="{inverter.standby}"/>
    </Field>
    <Field label="Losses (%)" hint="Added to what the appliances use.">
      <input name="loss_percent" inputmode="decimal" value="{inverter.loss_percent}"/>
    </Field>
  </div>
}
