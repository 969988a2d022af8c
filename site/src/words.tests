import ./rules/samples { one_day }
import ./rules/schedule { all_day, during }

test "hours are on a twelve-hour clock" {
  expect [clock(0), clock(11), clock(12), clock(23)] == ["12 AM", "11 AM", "12 PM", "11 PM"]
  expect hours(during([7, 12, 23, 0])) == "7 AM to 8 AM, 12 PM to 1 PM and 11 PM to 1 AM"
  expect hours(all_day) == "all day"
  expect hours(Schedule {}) == "no hours set"
}

test "a moment is counted from the start of the outage" {
  outage = one_day(1000).outage
  expect moment(outage, 359) == "Friday at 11:59 PM"
  expect moment(outage, 360) == "Saturday at 12 AM"
  expect moment(outage, 365) == "Saturday at 12:05 AM"
  expect moment(outage, 7 * 24 * 60) == "the next Friday at 6 PM"
}

test "amounts have no needless zeros" {
  expect [duration(59), duration(120), duration(61)] == ["59 min", "2 h", "1 h 1 min"]
  expect [kilo(0), kilo(50), kilo(10_000), kilo(13_500), kilo(1024)]
    == ["0", "0.05", "10", "13.5", "1.024"]
}
