// Dates are written one way for everyone, so that a grower and a packer read the same words.
import time { Date }

// Sprays and pickings are dated by the orchards' calendar, wherever the reader or the server is.
pub const orchard_zone = "Pacific/Auckland"

pub fn short(date: Date) -> Text {
  "{date.day} {time.month_names[date.month - 1].first_bytes(3)}"
}

pub fn long(date: Date) -> Text { "{short(date)} {date.year}" }

expect long(Date { year: 2027, month: 3, day: 1 }) == "1 Mar 2027"
