// The shapes in the chart. An x is the minutes since the outage began, and a y runs from 0 at the
// top of a drawing to `height` at its foot. The browser stretches them to fit.
import ../rules/forecast { Forecast }

pub const height = 1000

pub fn y_of(amount: Int, most: Int) -> Int { height - amount * height / most }

pub fn charge_line(forecast: Forecast) -> Text {
  capacity = forecast.start.capacity
  var path = "M0 {y_of(forecast.start.stored, capacity)}"
  for elapsed, flow in forecast.hours {
    if flow.topped_up > 0 {
      path.add(" V{y_of(forecast.stored_once_topped_up(elapsed), capacity)}")
    }

    y = y_of(flow.stored, capacity)

    // A battery that runs out partway through an hour is level for the rest of it.
    if 0 < flow.powered_minutes() < 60 { path.add(" L{elapsed * 60 + flow.powered_minutes()} {y}") }
    path.add(" L{(elapsed + 1) * 60} {y}")
  }

  path
}

// A staircase with a step for each hour, which begins and ends at the foot of the drawing.
pub fn steps(amounts: [Int], most: Int) -> Text {
  var path = "M0 {height}"
  for elapsed, amount in amounts { path.add(" V{y_of(amount, most)} H{(elapsed + 1) * 60}") }

  "{path} V{height}"
}

pub data Band { key from: Int, to: Int }

// Joins the ends of hours into bands. `begins_at` gives the minute of an hour at which its part
// begins, which is 60 if it has none.
pub fn bands(hour_count: Size, begins_at: fn(Size) -> Int) -> List<Band> {
  var found = List<Band>()
  for elapsed in 0..hour_count {
    (from, to) = (elapsed * 60 + begins_at(elapsed), (elapsed + 1) * 60)
    if from == to { continue }
    if edit found.last() is some(last) and last.to == from {
      last.to = to
    } else {
      found.push(Band { from, to })
    }
  }

  found
}
