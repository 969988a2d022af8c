// The figures of the chart and the power bars, with a line for each hour of the outage.
import fields
import extra/data_table { column }
import ../words
import ../rules/forecast { Flow }
import ../rules/power { Draw }
import ../state/answers
import ../state/home

data Line { elapsed: Int, flow: Flow, draw: Draw }
Line is fields.Fields

pub view HourTable() {
  live forecast = answers.as_it_stands.forecast
  live lines = List.filled_by(@forecast.hours.size, elapsed => Line {
    elapsed,
    flow: @forecast.hours[elapsed],
    draw: answers.draws[home.outage.hour_at(elapsed)],
  })

  live columns = [
    column("when", "Hour", width: 280, has_data: false),
    column("flow.topped_up", "Top-up", hidden: home.daily_top_up is none, width: 105),
    column("flow.solar", "Solar", width: 105),
    column("flow.demand", "House", width: 105),
    column("flow.stored", "Battery afterward", width: 190),
    column("flow.unmet", "Short by", width: 105),
    column("draw.running", "Running", width: 105),
    column("draw.starting", "Starting", width: 105),
  ]
  live table = data_table.table(@lines, line => "{line.elapsed}", @columns, is_paged: false)

  <data_table.Table table={@table} label="Energy by hour" style.max-height="36rem" cards={false}>
    view cell(line, field) {
      flow = line.flow
      match field {
        "when" => <When elapsed={line.elapsed}/>
        "flow.topped_up" => if home.top_ups[line.elapsed] > 0 {
          "{words.watt_hours(flow.topped_up)}"
        } else {
          "–"
        }
        "flow.solar" => "{words.watt_hours(flow.solar)}"
        "flow.demand" => "{words.watt_hours(flow.demand)}"
        "flow.stored" => "{words.watt_hours(flow.stored)} ({@forecast.percent(flow.stored)}%)"
        "draw.running" => "{words.watts(line.draw.running)}"
        "draw.starting" => "{words.watts(line.draw.starting)}"
        else => if flow.unmet > 0 {
          <b class="danger">{words.watt_hours(flow.unmet)}</b>
        } else {
          "–"
        }
      }
    }
  </data_table.Table>
}

view When(elapsed: Int) {
  "{words.moment(home.outage, elapsed * 60)} "
  if answers.as_it_stands.overloaded_hours.has(home.outage.hour_at(elapsed)) {
    <span class="badge danger">"Overload"</span>
  }
}
