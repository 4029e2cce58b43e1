import ./clearance { date }

test "a date may be today, or as old as the limit" {
  today = date("2027-03-01")
  expect check_recent(date(each("2027-03-01", "2026-03-01")), today, 1, "day") succeeds
  expect check_recent(date(each("2027-03-02", "2026-02-27")), today, 1, "day") fails _
}

test "the day changes at midnight in New Zealand, in summer and in winter" {
  for (day, offset) in [("2027-01-15", 13h), ("2027-07-15", 12h)] {
    midnight = date(day).start_of_day() - offset
    expect day_of(midnight) == date(day) and day_of(midnight - 1ms) == date(day).plus_days(-1)
  }
}
