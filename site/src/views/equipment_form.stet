// The dialog for the figures on the system's data sheet.
import calls
import widgets/dialog
import ../words
import ../rules/equipment { Equipment, Inverter, Percent }
import ../rules/presets { Preset }
import ../state/edits
import ../state/home

type BatterySize = F64 where 0.1 <= it <= 1000.0, "Enter from 0.1 to 1,000 kWh."
type ArraySize = F64 where 0.0 <= it <= 99.0, "Enter from 0 to 99 kW. A 400 W panel is 0.4 kW."
type Output = Int where 100 <= it <= 1_000_000, "Enter from 100 to 1,000,000 watts. 5 kW is 5000."
type Standby = Int where 0 <= it <= 1000, "Enter from 0 to 1,000 watts."

data Entry {
  capacity: BatterySize,
  panels: ArraySize,
  running_limit: Output,
  surge_limit: Output,
  standby: Standby,
  loss_percent: Percent,
}

pub fn from_kilo(amount: F64) -> Int {
  (amount * 1000.0).round().to_int() else panic("the form limits it")
}

pub view EquipmentForm(on.close) {
  var picked: Preset? = none
  live shown = @picked?.apply_to(home.equipment) else home.equipment

  // A new key replaces the fields, so that a preset also overwrites what has been typed.
  var presets_picked = 0

  fn save(entry: Entry) {
    Entry { capacity, panels, running_limit, surge_limit, standby, loss_percent } = entry
    if surge_limit < running_limit {
      fail calls.invalid("This can’t be less than the running limit.", field: "surge_limit")
    }

    inverter = Inverter { running_limit, surge_limit, standby, loss_percent }
    entered = Equipment {
      ..home.equipment,
      capacity: from_kilo(capacity),
      panels: from_kilo(panels),
      inverter,
    }

    edits.update_equipment(home.equipment, entered)
    on.close()
  }

  <dialog.AlertDialog class="wide-dialog" aria-label="Your equipment" on.close={on.close()}>
    // allow(unchecked-edit): Only the figures that she has changed are saved.
    <form on.submit={save(form)}>
      <hgroup>
        <h2>"Your equipment"</h2>
        <p>"Copy these from the data sheet, or start from a common size."</p>
      </hgroup>
      <div class="row">
        for preset in Preset.all {
          <button
            type="button"
            class="small"
            on.click={
              @picked = preset
              @presets_picked += 1
            }
          >
            {preset.label}
          </button>
        }
      </div>
      <Fields key={@presets_picked} equipment={@shown}/>
      <footer>
        <button type="button" on.click={on.close()}>"Cancel"</button>
        <button class="primary">"Save"</button>
      </footer>
    </form>
  </dialog.AlertDialog>
}

view Fields(equipment: Equipment) {
  inverter = equipment.inverter

  <div class="fields pairs">
    <Field
      name="capacity"
      label="Battery (kWh)"
      text={words.kilo(equipment.capacity)}
      hint="Its usable capacity."
    />
    <Field
      name="panels"
      label="Solar panels (kW)"
      text={words.kilo(equipment.panels)}
      hint="Enter 0 if they stop when the grid does."
    />
    <Field
      name="running_limit"
      label="Running limit (W)"
      text="{inverter.running_limit}"
      hint="The inverter’s continuous output."
    />
    <Field
      name="surge_limit"
      label="Surge limit (W)"
      text="{inverter.surge_limit}"
      hint="Its peak output, for a few seconds."
    />
    <Field
      name="standby"
      label="Standby (W)"
      text="{inverter.standby}"
      hint="What it draws just by being on."
    />
    <Field
      name="loss_percent"
      label="Losses (%)"
      text="{inverter.loss_percent}"
      hint="Added to what the appliances use."
    />
  </div>
}

view Field(name: HtmlName, label: Str, text: Str, hint: Str) {
  <div>
    <label>
      {label} <input name={name} inputmode="decimal" value={text}/> <small>{hint}</small>
    </label>
  </div>
}
