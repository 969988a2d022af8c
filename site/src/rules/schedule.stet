// The hours of the day in which something runs. They're the same on every day of the outage.

// The hour that begins at this time on a 24-hour clock.
pub type Hour = Int where 0 <= it < 24

pub data Schedule { is_on: [Bool; 24] = [false; 24] }

// From the start of one hour up to the start of another, which may be on the next day. If they're
// the same hour, it's the whole day.
pub data Span { from: Hour, to: Hour }

pub fn Span.has(self, hour: Hour) -> Bool {
  if @from < @to { @from <= hour < @to } else { hour >= @from or hour < @to }
}

pub fn Schedule.of(is_on: fn(Hour) -> Bool) -> Schedule {
  var schedule = Schedule {}
  for hour in 0..24 { schedule.is_on[hour] = is_on(hour) }

  schedule
}

pub fn between(from: Hour, to: Hour) -> Schedule {
  Schedule.of(hour => Span { from, to }.has(hour))
}

pub fn during(hours: [Hour]) -> Schedule { Schedule.of(hour => hours.has(hour)) }

pub const all_day = between(0, 0)

pub fn Schedule.has(self, hour: Hour) -> Bool { @is_on[hour] }

pub fn Schedule.overlaps(self, other: Schedule) -> Bool {
  for hour in 0..24 {
    if @has(hour) and other.has(hour) { return true }
  }

  false
}

pub fn Schedule.hour_count(self) -> Int { @is_on.count(is_on => is_on) }

// The unbroken stretches, by their first hour. One that crosses midnight is a single span.
pub fn Schedule.spans(self) -> List<Span> {
  if @hour_count() == 24 { return [Span { from: 0, to: 0 }] }

  var spans = List<Span>()
  for from in 0..24 {
    if not @has(from) or @has((from + 23) % 24) { continue }
    var to: Hour = from
    while @has(to) { to = (to + 1) % 24 }
    spans.push(Span { from, to })
  }

  spans
}
