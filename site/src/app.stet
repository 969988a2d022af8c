// A planner for a power outage: what a home's solar panels and battery can keep running.
import widgets/dialog
import widgets/tooltips
import ./rules/plan
import ./state/edits
import ./state/home
import ./state/saving
import ./views/appliance_list { ApplianceList }
import ./views/assumptions { Assumptions }
import ./views/chart { Chart }
import ./views/extra_runs { ExtraHours }
import ./views/ledger { Ledger }
import ./views/overloads { Overloads }
import ./views/printout { Printout }
import ./views/switch_off { SwitchOffList }
import ./views/system { SystemCard }
import ./views/top_bar { TopBar }
import ./views/verdict { AdviceLink, Verdict }
import ./views/weather { OutageFields, Skies }

// No edit, by any handler, switches an essential off.
claim before saving.save_edit(was, now) { plan.switches_no_essential_off(was, now) }

// The only other way to save is by Undo or Redo, which bring back a whole plan that she had.
claim never uses Storage.set except [saving.save_edit, saving.undo_change, saving.redo_change]

// Neither way of starting over happens until she has agreed to it.
claim before edits.remove_every_appliance() { dialog.confirm returned true }
claim before edits.go_back_to_example() { dialog.confirm returned true }

view Page() {
  <div class="planner">
    <TopBar/>
    <main>
      <Outlook/>
      <div class="page-columns workings">
        <ApplianceList/>
        <aside><SwitchOffList/><Overloads/></aside>
        <ExtraHours/>
        <Ledger/>
        <Assumptions/>
      </div>
    </main>
  </div>
  <Printout/>
  <dialog.ConfirmDialog/>
  <tooltips.Tooltips/>
}

view Outlook() {
  <div class="outlook dark">
    <div class="page-columns">
      <section aria-label="Outlook">
        if saving.is_unreadable {
          <p class="alert warning" role="alert">
            "Your saved plan couldn’t be read, so this is the example house."
          </p>
        }
        <p class="introduction">
          if home.is_example {
            "A storm is coming to this example house. Change its system and appliances to make it yours."
          } else {
            "Your plan for the outage"
          }
        </p>
        <Verdict/>
        <div class="outlook-controls"><OutageFields/><AdviceLink/></div>
        <Skies/>
        <Chart/>
      </section>
      <SystemCard/>
    </div>
  </div>
}
