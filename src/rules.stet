// The longer conditions in `State.rules`. A row is none before it's added and after it's removed.
import time { Date }
import server/private_rows { Private }
import ../share/dates
import ../share/roles { Role }
import ./records { Consignment, Pallet, Pick, Spray, Stamp, Standing }
import ./state { State }

pub fn may_write_diary(db: State, block_id: Str, user_id: Str, rank: Int) -> Bool {
  block = db.blocks.get(block_id) else return false
  rank >= Role.officer.rank or (rank < Role.packer.rank and block.grower_id == user_id)
}

// A spray is added in its author's name, and from then on only its standing changes, one remark at
// a time. `stamp` says who is making the change, and when.
pub fn keeps_spray(
  old_row: Private<Spray>?,
  new_row: Private<Spray>?,
  block_id: Str,
  stamp: Stamp,
  is_officer: Bool,
) -> Bool {
  reader = private_rows.read_as(block_id)
  stored = new_row else return false
  spray = stored.read(reader) else return false
  earlier = old_row
    else return spray.logged == stamp
      and spray.standing is :logged
      and spray.earlier_remarks.is_empty()

  earlier.read(reader) is some(was)
    and spray == Spray { ..was, standing: spray.standing, earlier_remarks: was.remarks() }
    and may_review(was.standing, spray.standing, stamp, is_officer)
}

// A spray can be queried once. Only an officer decides on it, and a strike-out is final.
fn may_review(was: Standing, standing: Standing, stamp: Stamp, is_officer: Bool) -> Bool {
  match standing {
    :logged => false
    :queried(remark) => remark.stamp == stamp and was is :logged
    :upheld(remark) => remark.stamp == stamp and is_officer and was is :queried(_)
    :struck_out(remark) => remark.stamp == stamp and is_officer and was is not :struck_out(_)
  }
}

// The remarks that a spray had are still its first ones, each with its kind, author and time.
pub fn keeps_remarks(old_row: Private<Spray>?, new_row: Private<Spray>?, block_id: Str) -> Bool {
  reader = private_rows.read_as(block_id)
  earlier = old_row else return true
  stored = new_row else return false
  had = earlier.read(reader)?.remarks() else return false
  has = stored.read(reader)?.remarks() else return false
  had.size <= has.size and has[..had.size] == had
}

// Once a spray is there, `keeps_spray` stops any of this from changing.
pub fn is_filed(
  db: State,
  key: (Text, Text),
  old_row: Private<Spray>?,
  new_row: Private<Spray>?,
) -> Bool {
  (none, some(stored)) = (old_row, new_row) else return true
  spray = stored.read(private_rows.read_as(key.0)) else return false
  spray.id == key.1 and db.blocks.has(key.0) and db.products.has(spray.product_id)
}

pub fn is_sprayed_by(
  old_row: Private<Spray>?,
  new_row: Private<Spray>?,
  block_id: Str,
  today: Date,
) -> Bool {
  (none, some(stored)) = (old_row, new_row) else return true
  stored.read(private_rows.read_as(block_id)) is some(spray) and spray.sprayed_on <= today
}

pub fn are_picked_by(picks: [Pick], day: Date) -> Bool { picks.all(pick => pick.picked_on <= day) }

pub fn are_under_a_year_old(picks: [Pick], day: Date) -> Bool {
  picks.all(pick => not dates.is_year_old(pick.picked_on, day))
}

// A pallet begins in its recorder's name, with no follow-up. Not even an officer changes who
// recorded it, or when.
pub fn keeps_origin(old_row: Pallet?, new_row: Pallet?, stamp: Stamp) -> Bool {
  pallet = new_row else return false
  was = old_row else return pallet.recorded == stamp and pallet.follow_up.is_empty()
  pallet.recorded == was.recorded
}

// A statement is valid only while the count stands, so it never goes back.
pub fn counts_corrections(old_row: Pallet?, new_row: Pallet?) -> Bool {
  (some(was), some(pallet)) = (old_row, new_row) else return true
  pallet.corrections > was.corrections
    or (pallet.corrections == was.corrections
      and pallet.label == was.label
      and pallet.picks == was.picks)
}

pub fn has_blocks(db: State, picks: [Pick]) -> Bool {
  picks.all(pick => db.blocks.has(pick.block_id))
}

// A packer records a pallet. While it's in store they can redirect, load, unload or ship it, and
// that's all.
pub fn is_packers_work(old_row: Pallet?, new_row: Pallet?) -> Bool {
  pallet = new_row else return false
  was = old_row else return pallet.stage is :in_store
  was.stage is :in_store
    and pallet.stage is not :cancelled
    and pallet == Pallet {
      ..was,
      market_id: pallet.market_id,
      stage: pallet.stage,
      consignment_id: pallet.consignment_id,
    }
}

// Whether a change ships a pallet, loads it, or gives it a new destination.
pub fn is_sent_on(old_row: Pallet?, pallet: Pallet) -> Bool {
  if pallet.consignment_id is not none and pallet.consignment_id != old_row?.consignment_id {
    return true
  }

  was = old_row else return pallet.stage is :shipped
  pallet.market_id != was.market_id or (pallet.stage is :shipped and was.stage is not :shipped)
}

// ## Consignments

// A consignment that departs or is given a new market leaves none of its pallets behind.
pub fn takes_its_pallets(
  db: State,
  id: Text,
  old_row: Consignment?,
  new_row: Consignment?,
) -> Bool {
  (some(was), some(consignment)) = (old_row, new_row) else return true
  (was.market_id == consignment.market_id and was.phase == consignment.phase)
    or db.pallets_in(id).all(((_, pallet)) => consignment.carries(pallet.market_id, pallet.stage))
}

// A consignment begins by loading. Once it has departed it stays so, under the same reference.
pub fn keeps_departure(old_row: Consignment?, new_row: Consignment?, is_officer: Bool) -> Bool {
  consignment = new_row else return false
  was = old_row else return consignment.phase is :loading
  was.phase is :loading
    or (is_officer and consignment.phase is :departed and consignment.reference == was.reference)
}

// Whether a change is a consignment's departure, or its diversion.
pub fn sets_out(old_row: Consignment?, consignment: Consignment) -> Bool {
  was = old_row else return consignment.phase is :departed
  consignment.phase is :departed
    and (was.phase is :loading or was.market_id != consignment.market_id)
}

pub fn is_not_diverted_late(old_row: Consignment?, new_row: Consignment?, today: Date) -> Bool {
  (some(was), some(consignment)) = (old_row, new_row) else return true
  was.phase is :loading or was.market_id == consignment.market_id or today <= was.arrives_on
}

// A pallet joins only a consignment that's loading, and only from none. It leaves one for the
// store, and never in the change that sends the rest on.
pub fn keeps_load(before: State, after: State, old_row: Pallet?, new_row: Pallet?) -> Bool {
  pallet = new_row else return false
  match (old_row?.consignment_id, pallet.consignment_id) {
    (none, none) => true
    (some(was_in), some(id)) => was_in == id
    (none, some(id)) => after.consignments.get(id)?.phase is some(:loading)
    (some(id), none) =>
      pallet.stage is :in_store and after.consignments.get(id) == before.consignments.get(id)
  }
}
