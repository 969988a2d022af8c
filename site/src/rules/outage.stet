// When the grid is down, and how much sun reaches the roof meanwhile.
import ./equipment { Percent, Watts }
import ./schedule { Hour }

pub const max_days = 7

pub type Days = Int where 1 <= it <= max_days

pub table Weekday | label: Str  | short: Str {
  monday          | "Monday"    | "Mon"
  tuesday         | "Tuesday"   | "Tue"
  wednesday       | "Wednesday" | "Wed"
  thursday        | "Thursday"  | "Thu"
  friday          | "Friday"    | "Fri"
  saturday        | "Saturday"  | "Sat"
  sunday          | "Sunday"    | "Sun"
}

// `percent` is how much of a clear day's output the panels give under this sky.
pub table Sky   | label: Str           | percent: Percent {
  sunny         | "Sunny"              | 100
  partly_cloudy | "Partly cloudy"      | 60
  overcast      | "Overcast"           | 25
  stormy        | "Stormy"             | 10
  snowed_over   | "Snow on the panels" | 0
}

pub table Season | label: Str {
  winter         | "winter"
  spring_or_fall | "spring or fall"
  summer         | "summer"
}

// The panels' output under a clear sky, as a percentage of their rating. These are round figures
// for an unshaded roof in the middle latitudes. The afternoon mirrors the morning.
table clear_output(season: Season, hour: Hour) -> Percent {
  :winter         | 11 or 12 => 56
  :winter         | 10 or 13 => 47
  :winter         | 9 or 14  => 31
  :winter         | 8 or 15  => 14
  :winter         | 7 or 16  => 2
  :spring_or_fall | 11 or 12 => 70
  :spring_or_fall | 10 or 13 => 63
  :spring_or_fall | 9 or 14  => 50
  :spring_or_fall | 8 or 15  => 33
  :spring_or_fall | 7 or 16  => 16
  :spring_or_fall | 6 or 17  => 3
  :summer         | 11 or 12 => 75
  :summer         | 10 or 13 => 70
  :summer         | 9 or 14  => 60
  :summer         | 8 or 15  => 45
  :summer         | 7 or 16  => 27
  :summer         | 6 or 17  => 11
  :summer         | 5 or 18  => 2
  _               | _        => 0
}

pub data Outage {
  weekday: Weekday,
  start: Hour,
  days: Days,
  season: Season,
  // One for each date. An outage that begins after midnight touches one more date than it has days.
  skies: [Sky; max_days + 1],
}

pub fn Outage.hour_count(self) -> Size { @days * 24 }

// In the methods below, `elapsed` is the number of whole hours since the grid went down.
pub fn Outage.hour_at(self, elapsed: Size) -> Hour { (@start + elapsed) % 24 }

// Dates are counted from 0, which is the one on which the outage begins.
pub fn Outage.date_at(self, elapsed: Size) -> Size { (@start + elapsed) / 24 }

pub fn Outage.date_count(self) -> Size { @date_at(@hour_count() - 1) + 1 }

// How many of this date's hours the grid is down for.
pub fn Outage.hours_on(self, date: Size) -> Int {
  min(@start + @hour_count(), (date + 1) * 24) - max(@start, date * 24)
}

pub fn Outage.weekday_of(self, date: Size) -> Weekday { Weekday.all[(Int(@weekday) + date) % 7] }

pub fn Outage.is_night(self, elapsed: Size) -> Bool {
  clear_output(@season, @hour_at(elapsed)) == 0
}

// The watt-hours that the panels make in this hour, rounded down.
pub fn Outage.solar_at(self, elapsed: Size, panels: Watts) -> Int {
  claim 0 <= result <= panels

  // It goes by the hour on the clock, and by the sky of its own date, which changes at midnight.
  spec since_midnight = @start + elapsed
  spec share = clear_output(@season, since_midnight % 24) * @skies[since_midnight / 24].percent
  claim 0 <= panels * share - result * 10_000 < 10_000

  // She's never told to count on sun between 7 PM and 5 AM.
  claim 5 <= since_midnight % 24 < 19 or result == 0

  sky = @skies[@date_at(elapsed)]
  panels * clear_output(@season, @hour_at(elapsed)) * sky.percent / 10_000
}

// The panels' exact output in this hour, in ten-thousandths of their rating.
pub fn Outage.sun_share(self, elapsed: Size) -> Int {
  claim result == clear_output(@season, @hour_at(elapsed)) * @skies[@date_at(elapsed)].percent

  // The share is two percents multiplied, so 10,000 W of panels make just that many watt-hours,
  // with nothing to round.
  @solar_at(elapsed, 10_000)
}
