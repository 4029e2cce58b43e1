import ./testing/values { date }

test "a picking may be today, or under a year old" {
  today = date("2027-03-01")
  expect check_picking_date(date(each("2027-03-01", "2026-03-02")), today, "day") succeeds
  expect check_picking_date(
    date(each("2027-03-02", "2026-03-01", "2026-02-27")),
    today,
    "day",
  ) fails _
}

test "the day changes at midnight in New Zealand, in summer and in winter" {
  for (day, offset) in [("2027-01-15", 13h), ("2027-07-15", 12h)] {
    midnight = date(day).start_of_day() - offset
    expect day_of(midnight) == date(day) and day_of(midnight - 1ms) == date(day).plus_days(-1)
  }
}

test "a confirmed spray is accepted for two years and no longer, on each day of a leap cycle" {
  for day in date("2027-01-01").through(date("2030-12-31")) {
    // The anniversary of 29 February is the 28th.
    anniversary = Date.of(day.year + 2, day.month, day.day)
      else Date.of(day.year + 2, 2, 28)
      else panic("every year has that day")
    day_after = anniversary.plus_days(1) else panic("that's near")
    expect check_spray_date(day, day, anniversary, "day") succeeds
    expect check_spray_date(day, day, day_after, "day") fails _
  }
}

test "a date is a year old from the same date last year, on each day of a leap cycle" {
  for today in date("2027-01-01").through(date("2030-12-31")) {
    year_ago = Date.of(today.year - 1, today.month, today.day)
      else Date.of(today.year - 1, 2, 28)
      else panic("every year has that day")
    day_after = year_ago.plus_days(1) else panic("that's near")
    expect dates.is_year_old(year_ago, today) and not dates.is_year_old(day_after, today)
    expect check_picking_date(year_ago, today, "day") fails _
    expect check_picking_date(day_after, today, "day") succeeds
    expect check_spray_date(year_ago, none, today, "day") fails _
    expect check_spray_date(year_ago, year_ago, today, "day") succeeds
    expect check_spray_date(day_after, none, today, "day") succeeds
  }
}
