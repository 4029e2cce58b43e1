// Today's date in the orchards, and the dates that a record may have.
import calls
import time { Date }
import tzdata
import ../share/dates

pub fn day_of(moment: Moment) -> Date {
  zone = tzdata.load(dates.orchard_zone) else panic("the orchards' time zone is built in")
  zone.to_local(moment).date
}

// A mistyped year would put a spray or a picking out of reach of the waits, and clear fruit that
// should be held. So a date is refused if it's too old to be real.
pub fn check_recent(date: Date, today: Date, years: Int, field: Str) {
  if date > today {
    fail calls.invalid("That can't be later than {dates.long(today)}.", field: field)
  }

  if date.plus_months(12 * years) is some(anniversary) and anniversary < today {
    fail calls.invalid(
      "That's over {years.with_noun("year", "years")} ago. Check the year.",
      field: field,
    )
  }
}
