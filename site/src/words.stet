// How the page writes times, energy and lists, and reads thousands back.
import ./rules/outage { Outage }
import ./rules/schedule { Hour, Schedule }
import ./rules/top_up { TopUp }

fn on_the_clock_face(hour: Hour) -> Int { (hour + 11) % 12 + 1 }

fn half_of_day(hour: Hour) -> Str {
  if hour < 12 { "AM" } else { "PM" }
}

pub fn clock(hour: Hour) -> Text { "{on_the_clock_face(hour)} {half_of_day(hour)}" }

pub fn hours(schedule: Schedule) -> Text {
  match schedule.hour_count() {
    0 => "no hours set"
    24 => "all day"
    else => list(schedule.spans().map(span => "{clock(span.from)} to {clock(span.to)}"))
  }
}

// A week's outage ends on the same weekday that it began on.
pub fn day(outage: Outage, date: Size) -> Text {
  name = outage.weekday_of(date).label
  if date < 7 { name } else { "the next {name}" }
}

// The day and time once this many minutes of the outage have passed.
pub fn moment(outage: Outage, minutes: Size) -> Text {
  (elapsed, minute) = (minutes / 60, minutes % 60)
  hour = outage.hour_at(elapsed)
  past = if minute == 0 { "" } else { ":{minute.zero_pad(2)}" }
  "{day(outage, outage.date_at(elapsed))} at {on_the_clock_face(hour)}{past} {half_of_day(hour)}"
}

pub fn duration(minutes: Size) -> Text {
  if minutes < 60 { return "{minutes} min" }
  if minutes % 60 == 0 { "{minutes / 60} h" } else { "{minutes / 60} h {minutes % 60} min" }
}

pub fn watts(amount: Int) -> Text { "{amount.with_commas()} W" }

pub fn watt_hours(amount: Int) -> Text { "{amount.with_commas()} Wh" }

// Thousands, with only the decimals that are needed to be exact, as in 13.5 or 1.024.
pub fn kilo(amount: Size) -> Text {
  var text = "{amount / 1000}.{(amount % 1000).zero_pad(3)}"
  while text.ends_with("0") { text.truncate(text.size - 1) }
  text.strip_suffix(".") else text
}

// The inverse of `kilo`, to the nearest whole unit, for an amount that a form has found in range.
pub fn from_kilo(amount: F64) -> Int {
  (amount * 1000.0).round().to_int() else panic("the form limits it")
}

pub fn each_day(top_up: TopUp) -> Text {
  "{kilo(top_up.amount)} kWh at {clock(top_up.hour)} each day"
}

pub fn list(items: [Text], joined_by: Str = "and") -> Text {
  if items.size < 2 { return items.join("") }
  "{items[..items.size - 1].join(", ")} {joined_by} {items[items.size - 1]}"
}
