test "a stretch across midnight is one span" {
  expect during([23, 0, 1, 7]).spans() == [Span { from: 7, to: 8 }, Span { from: 23, to: 2 }]
  expect between(23, 2) == during([23, 0, 1])
}

test "a whole day is one span, and an empty one has none" {
  expect all_day.spans() == [Span { from: 0, to: 0 }]
  expect Schedule {}.spans().is_empty()
}

test "each hour that's on is in exactly one span" (schedule: Schedule, hour: Hour) {
  expect schedule.spans().count(span => span.has(hour)) == if schedule.has(hour) { 1 } else { 0 }
}
