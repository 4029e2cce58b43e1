// Dates are written one way for everyone, so that a grower and a packer read the same words.
import time { Date }

// Sprays and pickings are dated by the orchards' calendar, wherever the reader or the server is.
pub const orchard_zone = "Pacific/Auckland"

pub fn short(date: Date) -> Text {
  "{date.day} {time.month_names[date.month - 1].first_bytes(3)}"
}

pub fn long(date: Date) -> Text { "{short(date)} {date.year}" }

pub fn spelled_out(date: Date) -> Text {
  "{date.day} {time.month_names[date.month - 1]} {date.year}"
}

expect long(Date { year: 2027, month: 3, day: 1 }) == "1 Mar 2027"

// Whether it's on or before the same date last year, which on a leap day is 28 February.
pub fn is_year_old(date: Date, today: Date) -> Bool {
  today.plus_months(-12) is some(year_ago) and date <= year_ago
}

// Whichever day up to today was meant, it's a year old if it's typed with an earlier year's number.
pub proof fn an_early_year_is_noticed(meant: Date, typed: Date, today: Date) {
  require meant <= today
  require typed.year < meant.year and typed.month == meant.month and typed.day == meant.day
  claim is_year_old(typed, today)
}

// This is the limit for a spray. Fruit can be nearly a year old when it's packed, and a wait can be
// a year long.
pub fn is_over_two_years_old(date: Date, today: Date) -> Bool {
  date.plus_months(24) is some(anniversary) and anniversary < today
}
