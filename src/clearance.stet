// The rule that the whole app rests on. Clearances are never saved, but are worked out from a
// block's diary whenever they're needed, so a late spray counts as soon as it's logged.
import time { Date }
import ./records { Market, Spray }

// Whether this spray keeps fruit that was picked on that day out of the market.
pub fn is_too_soon(spray: Spray, market: Market, picked_on: Date) -> Bool {
  spec gap = picked_on.day_number() - spray.sprayed_on.day_number()
  spec has_waited = market.waits.get(spray.product_id) is some(required) and gap >= required
  claim result == (spray.standing is not :struck_out(_) and gap >= 0 and not has_waited)

  if spray.standing is :struck_out(_) { return false }

  // A spray on the day of picking is taken to have come first.
  days_waited = picked_on.day_number() - spray.sprayed_on.day_number()
  if days_waited < 0 { return false }
  wait = market.wait_for(spray.product_id) else return true
  days_waited < wait
}

// The sprays in a block's diary that keep its fruit out of the market.
pub fn sprays_against(diary: [Spray], market: Market, picked_on: Date) -> List<Spray> {
  claim every spray in diary { result.has(spray) == is_too_soon(spray, market, picked_on) }
  claim every spray in result { diary.has(spray) }

  diary.filter(spray => is_too_soon(spray, market, picked_on))
}

// The first day after a spray's wait, or none if the market hasn't set one.
pub fn end_of_wait(spray: Spray, market: Market) -> Date? {
  Date.from_day_number(spray.sprayed_on.day_number() + try market.wait_for(spray.product_id))
}

// Whether some of this spray's wait is still to come. One that's dated after today counts too,
// since it has been applied, and it's the clock that has gone back.
pub fn is_running(spray: Spray, market: Market, today: Date) -> Bool {
  is_ahead = spray.sprayed_on.day_number() > today.day_number()
  is_too_soon(spray, market, if is_ahead { spray.sprayed_on } else { today })
}

// The first day from today on which a block can be picked for the market, or none if that depends
// on a wait that isn't set.
pub fn next_picking(diary: [Spray], market: Market, today: Date) -> Date? {
  // A grower who picks on that day or later never has fruit held for one of these sprays.
  claim if result is some(first) {
    every day: Date {
      if day.day_number() >= first.day_number() {
        every spray in diary { not is_too_soon(spray, market, day) }
      }
    }
  }

  claim if result is some(first) { first.day_number() >= today.day_number() }

  // Nor are they kept waiting a day longer than they need be.
  claim every day: Date {
    if today.day_number() <= day.day_number() and is_before(day, result) {
      any spray in diary { is_running(spray, market, day) }
    }
  }

  var latest = today
  for i, spray in diary {
    invariant latest.day_number() >= today.day_number()
    invariant every earlier in diary[..i] { not is_running(earlier, market, latest) }

    if not is_running(spray, market, today) { continue }
    end = try end_of_wait(spray, market)
    if end.day_number() > latest.day_number() { latest = end }
  }

  latest
}

spec fn is_before(day: Date, limit: Date?) -> Bool {
  if limit is some(first) { day.day_number() < first.day_number() } else { true }
}

// Reporting a spray late, or calling it a mistake, does nothing to get fruit past it.
pub proof fn paperwork_changes_nothing(
  spray: Spray,
  other: Spray,
  market: Market,
  picked_on: Date,
) {
  require spray.product_id == other.product_id and spray.sprayed_on == other.sprayed_on
  require spray.standing is not :struck_out(_) and other.standing is not :struck_out(_)
  claim is_too_soon(spray, market, picked_on) == is_too_soon(other, market, picked_on)
}
