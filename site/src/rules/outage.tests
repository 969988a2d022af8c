const weekend = Outage {
  weekday: :sunday,
  start: 18,
  days: 2,
  season: :winter,
  skies: [Sky.sunny; 8],
}

fn first_day_of_sun(outage: Outage) -> Int {
  List.filled_by(24, elapsed => outage.solar_at(elapsed, 1000)).sum()
}

test "the date changes at midnight, and not a day after the start" {
  expect (weekend.date_at(5), weekend.hour_at(5)) == (0, 23)
  expect (weekend.date_at(6), weekend.hour_at(6)) == (1, 0)
  expect weekend.weekday_of(1) == :monday
  expect List.filled_by(weekend.date_count(), date => weekend.hours_on(date)) == [6, 24, 18]
  expect Outage { ..weekend, start: 0 }.date_count() == 2
}

test "a kilowatt of panels makes from 3 to 5.8 kWh on a clear day" {
  expect Season.all.map(season => first_day_of_sun(Outage { ..weekend, season }))
    == [3000, 4700, 5800]
}

test "each date has its own sky" {
  var outage = weekend
  outage.skies[1] = :overcast
  expect outage.solar_at(18, 1000) == 140
  expect outage.solar_at(42, 1000) == 560
}
