// The two ways of adding up the energy: by appliance, and by hour.
import widgets/tabs
import ./energy_table { EnergyTable }
import ./hour_table { HourTable }

table Breakdown | label: Str {
  by_appliance  | "By appliance"
  by_hour       | "Hour by hour"
}

pub view Ledger() {
  var shown = Breakdown.by_appliance

  <section class="panel ledger" aria-labelledby="ledger-title">
    <header>
      <h2 id="ledger-title">"Where the energy goes"</h2>
      <tabs.Tabs
        id="breakdown"
        aria-label="Breakdown"
        items={Breakdown.all}
        selected={@shown}
        on.select={@shown = value}
      >
        view label(breakdown) { {breakdown.label} }
      </tabs.Tabs>
    </header>
    <tabs.Panel id="breakdown">
      match @shown {
        :by_appliance => <EnergyTable/>
        :by_hour => <HourTable/>
      }
    </tabs.Panel>
  </section>
}
