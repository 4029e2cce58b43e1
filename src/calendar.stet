// Today's date in the orchards, and the dates that a record may have.
import calls
import time { Date }
import tzdata
import ../share/dates

pub fn day_of(moment: Moment) -> Date {
  zone = tzdata.load(dates.orchard_zone) else panic("the orchards' time zone is built in")
  zone.to_local(moment).date
}

// A mistyped year would put a spray or a picking out of reach of the waits, and clear fruit that
// should be held. No fruit is packed a year after it's picked, so such a date is refused.
pub fn check_picking_date(date: Date, recorded_on: Date, field: Str) {
  check_is_past(date, recorded_on, field)
  if dates.is_year_old(date, recorded_on) {
    fail calls.invalid("That's a year or more ago. Check the year.", field: field)
  }
}

// A spray that's a year old may be real, so whoever enters it has to confirm that very date.
pub fn check_spray_date(date: Date, confirmed: Date?, today: Date, field: Str) {
  check_is_past(date, today, field)
  if dates.is_over_two_years_old(date, today) {
    fail calls.invalid("That's over 2 years ago. Check the year.", field: field)
  }

  if dates.is_year_old(date, today) and confirmed != date {
    fail calls.invalid("Correct the year, or confirm that it was {date.year}.", field: field)
  }
}

fn check_is_past(date: Date, today: Date, field: Str) {
  if date > today {
    fail calls.invalid("That can't be later than {dates.long(today)}.", field: field)
  }
}
