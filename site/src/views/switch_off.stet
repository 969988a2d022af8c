// The list of what to switch off, and what would come of following it.
import icons { Icon }
import ./overloads { EssentialsOverload }
import ./warnings
import ../words
import ../rules/advice { Step }
import ../state/answers
import ../state/edits
import ../state/home

pub view SwitchOffList() {
  live steps = answers.advice.steps
  live already_off = home.appliances.filter(it => it.status == :off).map(it => it.name)

  <section class="panel" id="switch-off" aria-labelledby="switch-off-title" tabindex="-1">
    <hgroup>
      <h2 id="switch-off-title">"What to switch off"</h2>
      <p>"Least important first. Never an essential."</p>
    </hgroup>
    if not @steps.is_empty() {
      <ol class="steps">
        for step in @steps key step.appliance.id { <StepRow step={step}/> }
      </ol>
    }
    <Outcome/>
    if not @already_off.is_empty() {
      <p class="muted">"Already off: {words.list(@already_off)}."</p>
    }
    <footer class="row">
      if not @steps.is_empty() { <FollowButton steps={@steps}/> }
      <button on.click={Window.print()}><Icon name={icons.printer}/> "Print the list"</button>
    </footer>
  </section>
}

view FollowButton(steps: [Step]) {
  // It saves only by this edit, which leaves every essential alone.
  claim never uses Storage.set except [edits.follow_advice]

  <button class="primary" on.click={edits.follow_advice(steps.map(step => step.appliance.id))}>
    <Icon name={icons.power}/> "Switch these off"
  </button>
}

view StepRow(step: Step) {
  <li>
    <b>{step.appliance.name}</b>
    <small>{benefit(step)}</small>
    if step.runs_out_after is some(minutes) {
      <span>"Energy until {words.moment(home.outage, minutes)}"</span>
    } else {
      <span class="success">"Energy for the whole outage"</span>
    }
  </li>
}

pub fn benefit(step: Step) -> Text {
  saving = "Saves {words.watt_hours(step.appliance.daily_energy())} a day"
  if step.would_overload { "{saving}, and eases an overload" } else { saving }
}

// Says what's still wrong once the whole list has been followed.
pub view Outcome() {
  live runs_out = answers.once_followed.forecast.runs_out_after()
  live shortfall = answers.once_followed.forecast.shortfall()
  live needs: List<Text> = answers.shortfall_remedies.map(it => "{it.label}")
  live is_overloaded = answers.once_followed.overloaded_hours.hour_count() > 0

  if @runs_out is some(minutes) {
    <p class="alert warning outcome">
      "At best, the power runs out {words.moment(home.outage, minutes)}. "
      "Over the whole outage, the house is still {words.watt_hours(@shortfall)} short. "
      "To last longer, it needs {words.list(@needs, joined_by: "or")}."
    </p>
  }
  if @is_overloaded { <p class="alert danger outcome"><EssentialsOverload/></p> }
  if @runs_out is none and not @is_overloaded {
    <p class="alert success outcome">
      if answers.advice.steps.is_empty() {
        "Nothing more has to go. The"
      } else {
        "With these off, the"
      }
      " power lasts until the grid is back on {words.moment(home.outage, home.outage.hour_count() * 60)}."
    </p>
  }
  for warning in warnings.due_for(answers.once_followed) {
    <p class="alert warning outcome">{warning}</p>
  }
}
