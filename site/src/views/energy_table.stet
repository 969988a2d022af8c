// The itemized energy total, with a line for each appliance that's on and one for the inverter.
import fields
import extra/data_table { column }
import ../words
import ../rules/appliance { Appliance }
import ../rules/tally { Tally }
import ../state/answers
import ../state/home

data Line { id: Text, name: Text, working: Text, daily: Int, whole: Int }
Line is fields.Fields

live forecast = answers.as_it_stands.forecast
live day = Tally(home.appliances, home.equipment.inverter)
live lines = @day.items.map(it => appliance_line(it)) + [inverter_line()]

fn appliance_line(appliance: Appliance) -> Line {
  time = words.duration(appliance.minutes * appliance.schedule.hour_count())
  daily = appliance.daily_energy()
  Line {
    id: "{appliance.id}",
    name: appliance.name,
    working: "{words.watts(appliance.watts)} × {time}",
    daily,
    whole: daily * home.outage.days,
  }
}

fn inverter_line() -> Line {
  inverter = home.equipment.inverter
  Line {
    id: "inverter",
    name: "The inverter itself",
    working: "{words.watts(inverter.standby)} × 24 h, and {inverter.loss_percent}% losses",
    daily: @day.overhead,
    whole: @day.overhead * home.outage.days,
  }
}

pub view EnergyTable() {
  live columns = [
    column("name", "Appliance"),
    column("working", "Each day", sortable: false, width: 230),
    column("daily", "Energy a day"),
    column("whole", "Whole outage"),
    column("share", "Share", width: 240, cell_class: "wide-only", has_data: false),
  ]
  live table =
    data_table.table(@lines, line => line.id, @columns, default_sort: "-daily", is_paged: false)

  <data_table.Table table={@table} label="Energy by appliance">
    view cell(line, field) {
      match field {
        "name" => "{line.name}"
        "working" => <span class="muted">{line.working}</span>
        "daily" => "{words.watt_hours(line.daily)}"
        "whole" => "{words.watt_hours(line.whole)}"
        else => <Share amount={line.daily}/>
      }
    }
  </data_table.Table>
  <Totals/>
}

view Share(amount: Int) {
  percent = if @day.total == 0 { 0.0 } else { F64(amount) * 100.0 / F64(@day.total) }

  <span class="share"><span>"{percent.to_fixed(0)}%"</span> <i style.width="{percent}%"></i></span>
}

view Totals() {
  <dl class="totals">
    <Total label="Total a day" amount={@day.total}/>
    <Total label="Total for the outage" amount={@day.total * home.outage.days}/>
    <Total
      label="Straight from the sun"
      amount={@forecast.hours.sum(it => min(it.solar, it.demand))}
    />
    <Total label="From the battery" amount={@forecast.hours.sum(it => it.supplied)}/>
    <Total
      label="Not covered"
      amount={@forecast.shortfall()}
      class.danger={@forecast.shortfall() > 0}
    />
  </dl>
}

view Total(label: Str, amount: Int, ...dd) {
  <div><dt>{label}</dt> <dd ...>{words.watt_hours(amount)}</dd></div>
}
