// The appliances in order of importance, each with its hours.
import icons { Icon }
import extra/sortable
import ./add_appliance { AddAppliance }
import ./appliance_form { ApplianceForm }
import ./hour_strip { HourScale, HourStrip }
import ./pictures
import ./power_bars { PowerBars, PowerKey }
import ../words
import ../rules/appliance { Appliance }
import ../rules/schedule { Schedule }
import ../state/answers
import ../state/edits
import ../state/home
import ../state/touches

pub view ApplianceList() {
  var edited_id: Int? = none
  live edited = home.appliances.first_where(it => it.id == @edited_id)
  live ranking = sortable.board([home.appliances], it => it.id, it => it.name, on.move: rank(value))

  // If another tab removes the appliance, its form mustn't open again when the id comes back.
  task forget_removed {
    run while @edited is none

    @edited_id = none
  }

  <section class="panel appliances" aria-labelledby="appliances-title" tabindex="-1">
    <header>
      <hgroup>
        <h2 id="appliances-title">"What you want to run"</h2>
        <p>
          "Drag the most important to the top, paint each one’s hours, and star the essentials. Click a name to edit it."
        </p>
      </hgroup>
      <AddAppliance/>
    </header>
    if home.appliances.is_empty() {
      <p class="empty">"Nothing is plugged in yet. Add the things that you’d miss most first."</p>
    } else {
      <div class="over-hours"><PowerKey/><div><PowerBars/><HourScale/></div></div>
      <sortable.Column
        class="ranking"
        label="Appliances, most important first"
        board={@ranking}
        index={0}
        by_handle_only
      >
        view row(appliance) {
          <Row
            appliance={appliance}
            is_ranking={@ranking.holding is not none}
            on.open={@edited_id = appliance.id}
          />
        }
      </sortable.Column>
    }
  </section>
  if @edited is some(appliance) {
    <Editor appliance={appliance} on.close={@edited_id = none}/>
  }
}

fn rank(move: sortable.Move<Int>) {
  if not touches.is_for_page { edits.rank(move) }
}

view Editor(appliance: Appliance, on.close) {
  <ApplianceForm
    key={appliance.id}
    title="Edit appliance"
    appliance={appliance}
    on.save={
      edits.update(appliance, value)
      on.close()
    }
    on.close={on.close()}
  >
    <button
      type="button"
      class="ghost danger remove"
      on.click={
        edits.remove(appliance.id)
        on.close()
      }
    >
      "Remove"
    </button>
  </ApplianceForm>
}

// While any row is lifted, a press on this one only says where that goes.
view Row(appliance: Appliance, is_ranking: Bool, on.open) {
  live is_off = appliance.status == :off

  <div class="appliance" class.off={@is_off}>
    <button class="plain identity" aria-label="Edit {appliance.name}" on.click={on.open()}>
      <Icon name={pictures.of_kind(appliance.kind)}/>
      <b>{appliance.name}</b>
      <small>{ratings(appliance)}</small>
    </button>
    <div class="hours">
      <HourStrip
        id="hours-{appliance.id}"
        label={appliance.name}
        schedule={appliance.schedule}
        flagged={if @is_off { Schedule {} } else { answers.as_it_stands.overloaded_hours }}
        can_paint={not is_ranking}
        on.change={edits.update(appliance, Appliance { ..appliance, schedule: value })}
      />
    </div>
    <p class="daily">
      if @is_off {
        "Off"
      } else {
        "{words.watt_hours(appliance.daily_energy())} " <small>"a day"</small>
      }
    </p>
    <Star appliance={appliance}/>
    <Switch appliance={appliance}/>
  </div>
}

fn ratings(appliance: Appliance) -> Text {
  var parts: List<Text> = [words.watts(appliance.watts)]
  if appliance.starting_watts is some(watts) { parts.push("{watts.with_commas()} to start") }
  if appliance.minutes < 60 { parts.push("{appliance.minutes} min/h") }
  parts.join(" · ")
}

view Star(appliance: Appliance) {
  live is_essential = appliance.status == :essential

  <button
    class="ghost icon star"
    aria-label="{appliance.name} is essential"
    aria-pressed={@is_essential}
    data-tip="Essential: never suggested for switching off"
    on.click={edits.star(appliance.id, not @is_essential)}
  >
    <Icon name={icons.star}/>
  </button>
}

view Switch(appliance: Appliance) {
  // It saves only by this edit, which leaves every essential alone, even if the row is out of date.
  claim never uses Storage.set except [edits.switch]

  <input
    type="checkbox"
    role="switch"
    aria-label="{appliance.name} is on"
    checked={appliance.status != :off}
    disabled={appliance.status == :essential}
    on.change={edits.switch(appliance.id, checked)}
  />
}
