// The store's rules for sprays.
import time { Date }
import server/private_rows { Private }
import server/saved_state { Checks, Tx }
import ../share/roles { Role }
import ./calendar
import ./records { Spray, Stamp, Standing }
import ./state { State }

pub fn check_diaries(before: State, after: State, edit tx: Tx) {
  is_officer = tx.role >= Role.officer.rank
  stamp = Stamp { user_id: tx.user_id, at: tx.now }

  only_own_blocks = after.sprays.all_changes(
    before.sprays,
    (key, _, _) => may_write_diary(after, key.0, tx.user_id, tx.role),
  )
  kept_diaries =
    tx.keeps_rule("only a block's grower or an officer writes in its diary", only_own_blocks)
  proved require kept_diaries

  sprays_stay = after.sprays.all_changes(
    before.sprays,
    (key, old_row, new_row) => keeps_spray(old_row, new_row, key.0, stamp, is_officer),
  )
  kept_sprays =
    tx.keeps_rule("a spray stands as logged until an officer strikes it out", sprays_stay)
  proved require kept_sprays

  remarks_stay = after.sprays.all_changes(
    before.sprays,
    (key, old_row, new_row) => keeps_remarks(old_row, new_row, key.0),
  )
  kept_remarks = tx.keeps_rule("no remark on a spray is changed or removed", remarks_stay)
  proved require kept_remarks

  sprays_are_past = after.sprays.all_changes(before.sprays, (key, old_row, new_row) => {
    is_sprayed_by(old_row, new_row, key.0, calendar.day_of(stamp.at))
  })

  kept_spray_dates = tx.keeps_rule("a spray isn't dated in the future", sprays_are_past)
  proved require kept_spray_dates
}

pub fn check_invariants(before: State, after: State, edit checks: Checks) {
  sprays_are_filed = after.sprays.all_changes(
    before.sprays,
    (key, old_row, new_row) => is_filed(after, key, old_row, new_row),
  )
  kept_sprays = checks.keeps_rule(
    "a spray is filed under its block and id, and its block and product exist",
    sprays_are_filed,
  )
  proved require kept_sprays
}

// ## Conditions
// A row is none before it's added, and after it's removed.

fn may_write_diary(db: State, block_id: Str, user_id: Str, rank: Int) -> Bool {
  block = db.blocks.get(block_id) else return false
  rank >= Role.officer.rank or (rank < Role.packer.rank and block.grower_id == user_id)
}

// A spray is added in its author's name, and from then on only its standing changes, one remark at
// a time. `stamp` says who is making the change, and when.
pub fn keeps_spray(
  old_row: Private<Spray>?,
  new_row: Private<Spray>?,
  block_id: Str,
  stamp: Stamp,
  is_officer: Bool,
) -> Bool {
  reader = private_rows.read_as(block_id)
  stored = new_row else return false
  spray = stored.read(reader) else return false
  earlier = old_row
    else return spray.logged == stamp
      and spray.standing is :logged
      and spray.earlier_remarks.is_empty()

  earlier.read(reader) is some(was)
    and spray == Spray { ..was, standing: spray.standing, earlier_remarks: was.remarks() }
    and may_review(was.standing, spray.standing, stamp, is_officer)
}

// A spray can be queried once. Only an officer decides on it, and a strike-out is final.
fn may_review(was: Standing, standing: Standing, stamp: Stamp, is_officer: Bool) -> Bool {
  match standing {
    :logged => false
    :queried(remark) => remark.stamp == stamp and was is :logged
    :upheld(remark) => remark.stamp == stamp and is_officer and was is :queried(_)
    :struck_out(remark) => remark.stamp == stamp and is_officer and was is not :struck_out(_)
  }
}

// The remarks that a spray had are still its first ones, each with its kind, author and time.
fn keeps_remarks(old_row: Private<Spray>?, new_row: Private<Spray>?, block_id: Str) -> Bool {
  reader = private_rows.read_as(block_id)
  earlier = old_row else return true
  stored = new_row else return false
  had = earlier.read(reader)?.remarks() else return false
  has = stored.read(reader)?.remarks() else return false
  had.size <= has.size and has[..had.size] == had
}

// Once a spray is there, `keeps_spray` stops any of this from changing.
pub fn is_filed(
  db: State,
  key: (Text, Text),
  old_row: Private<Spray>?,
  new_row: Private<Spray>?,
) -> Bool {
  (none, some(stored)) = (old_row, new_row) else return true
  spray = stored.read(private_rows.read_as(key.0)) else return false
  spray.id == key.1 and db.blocks.has(key.0) and db.products.has(spray.product_id)
}

pub fn is_sprayed_by(
  old_row: Private<Spray>?,
  new_row: Private<Spray>?,
  block_id: Str,
  today: Date,
) -> Bool {
  (none, some(stored)) = (old_row, new_row) else return true
  stored.read(private_rows.read_as(block_id)) is some(spray) and spray.sprayed_on <= today
}
