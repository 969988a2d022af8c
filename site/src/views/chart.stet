// The battery's charge through the outage, above the sun and the demand that drive it.
import ./chart_paths { Band, bands, height, y_of }
import ../words
import ../state/answers
import ../state/home

live forecast = answers.as_it_stands.forecast
live hour_count = @forecast.hours.size
live width = @hour_count * 60
live nights = bands(@hour_count, elapsed => if home.outage.is_night(elapsed) { 0 } else { 60 })
live blackouts = bands(@hour_count, elapsed => @forecast.hours[elapsed].powered_minutes())

fn percent_across(minutes: Int) -> F64 { F64(minutes) * 100.0 / F64(@width) }

pub view Chart() {
  // How far across the chart the pointer is, from 0 to 1.
  var pointer: F64? = none
  live pointed_hour =
    @pointer.map(it => (it * F64(@hour_count)).floor().to_int_clamped(0, @hour_count - 1))

  <figure class="chart">
    // For the keyboard, the same figures are in the table of hours.
    <div
      class="plots"
      role="presentation"
      on.pointermove={@pointer = event.x / event.width}
      on.click={@pointer = event.x / event.width}
      on.pointerleave={if not event.touch { @pointer = none }}
    >
      <ChargePlot/>
      <FlowPlot/>
      if @pointed_hour is some(elapsed) {
        <div
          class="cursor"
          style.left="{percent_across(elapsed * 60)}%"
          style.width="{percent_across(60)}%"
        ></div>
      }
    </div>
    <TimeAxis/>
    <figcaption>
      if @pointed_hour is some(elapsed) { <Readout elapsed={elapsed}/> } else { <Legend/> }
    </figcaption>
  </figure>
}

view ChargePlot() {
  live line = chart_paths.charge_line(@forecast)
  live reserve_y = y_of(@forecast.start.reserve, @forecast.start.capacity)

  <div class="plot charge-plot">
    <div class="scale" aria-hidden="true">
      <span>"100%"</span><span>"50%"</span><span>"0%"</span>
    </div>
    <svg
      viewBox="0 0 {@width} {height}"
      preserveAspectRatio="none"
      role="img"
      aria-label="The battery’s charge through the outage"
    >
      <Bands spans={@nights} class="night"/>
      <Bands spans={@blackouts} class="blackout"/>
      <path class="charge-area" d="{@line} V{height} H0 Z"/>
      <path class="reserve" d="M0 {@reserve_y} H{@width}"/>
      if not answers.advice.steps.is_empty() {
        <path class="advised" d={chart_paths.charge_line(answers.once_followed.forecast)}/>
      }
      <path class="charge" d={@line}/>
    </svg>
    for elapsed, amount in home.top_ups key elapsed {
      if amount == 0 { continue }
      <i
        class="top-up-mark"
        role="img"
        aria-label="Top-up {words.moment(home.outage, elapsed * 60)}"
        style.left="{percent_across(elapsed * 60)}%"
      ></i>
    }
    if @forecast.runs_out_after() is some(minutes) {
      <div
        class="runs-out"
        class.flipped={minutes * 4 > @width * 3}
        style.left="{percent_across(minutes)}%"
      >
        <span>"Runs out"</span>
      </div>
    }
  </div>
}

view FlowPlot() {
  // The scale ends at the next half of a kilowatt-hour.
  live peak = @forecast.hours.map(flow => max(flow.solar, flow.demand)).max() else 0
  live most = max(1, @peak.ceil_div(500)) * 500
  live demand = chart_paths.steps(@forecast.hours.map(it => it.demand), @most)

  <div class="plot flow-plot">
    <div class="scale" aria-hidden="true">
      <span>{words.kilo(@most)}</span><span>"kWh"</span><span>"0"</span>
    </div>
    <svg
      viewBox="0 0 {@width} {height}"
      preserveAspectRatio="none"
      role="img"
      aria-label="The energy that the panels make and the house needs in each hour"
    >
      <Bands spans={@nights} class="night"/>
      <path class="demand-area" d={@demand}/>
      <path class="solar" d={chart_paths.steps(@forecast.hours.map(it => it.solar), @most)}/>
      <path class="demand" d={@demand}/>
    </svg>
    for elapsed in 0..@hour_count {
      if answers.as_it_stands.overloaded_hours.has(home.outage.hour_at(elapsed)) {
        <i class="overload-mark" style.left="{percent_across(elapsed * 60 + 30)}%"></i>
      }
    }
  </div>
}

view Bands(spans: [Band], ...g) {
  <g ...>
    for band in spans {
      <rect x={band.from} width={band.to - band.from} height={height}/>
    }
  </g>
}

view TimeAxis() {
  live hours_apart = if home.outage.days <= 3 { 6 } else { 12 }

  <div class="axis" aria-hidden="true">
    for elapsed in 0..@hour_count {
      hour = home.outage.hour_at(elapsed)
      if hour % @hours_apart != 0 { continue }
      <span class.midnight={hour == 0} style.left="{percent_across(elapsed * 60)}%">
        if hour == 0 {
          {home.outage.weekday_of(home.outage.date_at(elapsed)).short}
        } else {
          {words.clock(hour)}
        }
      </span>
    }
  </div>
}

view Legend() {
  <span class="key charge-key">"Battery"</span>
  if not answers.advice.steps.is_empty() {
    <span class="key advised-key">"After switching off"</span>
  }
  <span class="key reserve-key">"Reserve"</span>
  if home.daily_top_up is not none { <span class="key top-up-key">"Top-up"</span> }
  <span class="key solar-key">"Solar"</span>
  <span class="key demand-key">"House"</span>
  if not @blackouts.is_empty() { <span class="key blackout-key">"No power"</span> }
  if not answers.overloads.is_empty() { <span class="key overload-key">"Overload"</span> }
}

view Readout(elapsed: Int) {
  flow = @forecast.hours.get(elapsed) else return
  before = @forecast.percent(@forecast.stored_before(elapsed))

  <strong>{words.moment(home.outage, elapsed * 60)}</strong>
  <span class="key charge-key">"Battery {before}% → {@forecast.percent(flow.stored)}%"</span>
  if home.top_ups[elapsed] > 0 {
    <span class="key top-up-key">"Top-up {words.watt_hours(flow.topped_up)}"</span>
  }
  <span class="key solar-key">"Solar {words.watt_hours(flow.solar)}"</span>
  <span class="key demand-key">"House {words.watt_hours(flow.demand)}"</span>
  if flow.unmet > 0 {
    <span class="key blackout-key">"Short by {words.watt_hours(flow.unmet)}"</span>
  }
}
