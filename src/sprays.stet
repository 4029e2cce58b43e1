// Each block's spray diary.
import calls
import fields
import time { Date }
import server/backend { Tx, User }
import server/private_rows { Private }
import ../share/dates
import ./access
import ./alert_pallets
import ./alerts
import ./calendar
import ./facts
import ./history
import ./records { Note, Spray, Stamp, Standing }
import ./spray_rules
import ./state { State }

pub data NewSpray {
  block_ids: List<Text>,
  product_id: Text,
  sprayed_on: Date,
  note: Note = "",

  // The date whose year its author has confirmed, if they were asked.
  confirmed_date: Date? = none,
}

// A spray's standing, without its remark.
pub type Mark = logged | queried | upheld | struck_out

pub table mark_of(standing: Standing) -> Mark {
  :logged        => :logged
  :queried(_)    => :queried
  :upheld(_)     => :upheld
  :struck_out(_) => :struck_out
}

// A remark, and the mark that it gave its spray.
pub data RemarkRow { mark: Mark, line: history.Line }

pub RemarkRow is fields.Fields

// `logged` has the grower's note as its text. The oldest remark comes first.
pub data SprayRow {
  key id: Text,
  block_id: Text,
  product: Text,
  sprayed_on: Date,
  logged: history.Line,
  mark: Mark,
  remarks: List<RemarkRow>,
}

pub SprayRow is fields.Fields

export query diary(user: User, db: State, block_id: Text) -> List<SprayRow> {
  access.diary(db, user, block_id).map(spray => row_for(db, block_id, spray))
}

fn row_for(db: State, block_id: Str, spray: Spray) -> SprayRow {
  SprayRow {
    id: spray.id,
    block_id,
    product: db.product_name(spray.product_id),
    sprayed_on: spray.sprayed_on,
    logged: history.line(db, spray.note, spray.logged),
    mark: mark_of(spray.standing),
    remarks: spray.remarks().filter_map(standing => remark_row(db, standing)),
  }
}

fn remark_row(db: State, standing: Standing) -> RemarkRow? {
  match standing {
    :logged => none
    :queried(why) | :upheld(why) | :struck_out(why) => RemarkRow {
      mark: mark_of(standing),
      line: history.line(db, why.reason, why.stamp),
    }
  }
}

// Returns how many pallets the spray holds.
export mutation log(user: User, edit db: State, edit tx: Tx, new: NewSpray) -> Int {
  // A spray that's accepted counts on every block that was named.
  claim if succeeds {
    every block_id in new.block_ids { is_saved(db, block_id, new) }
  }

  // One that's a year old is accepted only if that very date was confirmed.
  claim if succeeds { is_year_settled(new, calendar.day_of((old tx).now)) }

  access.permit(user, :spray)
  if new.block_ids.is_empty() {
    fail calls.invalid("Choose at least one block.", field: "block_ids")
  }

  if Set.of(new.block_ids).size < new.block_ids.size {
    fail calls.invalid("List each block once.", field: "block_ids")
  }

  for block_id in new.block_ids { check_is_not_logged(db, user, block_id, new) }
  ids = save(user, edit db, edit tx, [new])
  held = alert_pallets.held_by(db, user, ids)
  alerts.add(db, edit tx, held, :late_spray)
  held.size
}

// Writes each spray in its blocks' diaries, and returns the ids of those entries.
pub fn save(user: User, edit db: State, edit tx: Tx, sprays: [NewSpray]) -> List<Text> {
  spec stamp = history.stamp(old tx)
  claim if succeeds { only_adds(old db, db, stamp) }
  claim if succeeds {
    every new in sprays {
      every block_id in new.block_ids {
        is_saved(db, block_id, new) and is_year_settled(new, calendar.day_of(stamp.at))
      }
    }
  }

  entries = sprays.flat_map(new => new.block_ids.map(block_id => (copy block_id, copy new)))
  today = calendar.day_of(tx.now)
  var ids = List<Text>()
  for i, (block_id, new) in entries {
    invariant history.stamp(tx) == stamp and ids.size == i
    invariant every done in 0..i { is_saved_as(db, entries[done].0, ids[done], entries[done].1) }
    invariant every done in 0..i { is_year_settled(entries[done].1, today) }
    invariant only_adds(old db, db, stamp)

    _ = access.block(db, user, block_id)
    if not db.products.has(new.product_id) {
      fail calls.invalid("Choose a product.", field: "product_id")
    }

    calendar.check_spray_date(new.sprayed_on, new.confirmed_date, today, "sprayed_on")
    id = tx.new_id()
    spray = Spray {
      id,
      product_id: new.product_id,
      sprayed_on: new.sprayed_on,
      note: new.note,
      logged: history.stamp(tx),
    }

    db.sprays.insert((block_id, id), Private(block_id, spray))
    ids.push(id)
  }

  ids
}

spec fn is_year_settled(new: NewSpray, today: Date) -> Bool {
  not dates.is_year_old(new.sprayed_on, today) or new.confirmed_date == new.sprayed_on
}

spec fn is_saved(db: State, block_id: Text, new: NewSpray) -> Bool {
  any id: Text { is_saved_as(db, block_id, id, new) }
}

spec fn is_saved_as(db: State, block_id: Text, id: Text, new: NewSpray) -> Bool {
  facts.saved_spray(db, block_id, (block_id, id)) is some(spray)
    and spray.product_id == new.product_id
    and spray.sprayed_on == new.sprayed_on
    and spray.standing is :logged
}

// No spray has changed, and each that's new follows the store's rules.
pub spec fn only_adds(before: State, after: State, stamp: Stamp) -> Bool {
  every key: (Text, Text) {
    identical(after.sprays.row(key), before.sprays.row(key))
      or (before.sprays.row(key) is none
        and spray_rules.keeps_spray(none, after.sprays.row(key), key.0, stamp, false)
        and spray_rules.is_filed(before, key, none, after.sprays.row(key))
        and spray_rules.is_sprayed_by(
          none,
          after.sprays.row(key),
          key.0,
          calendar.day_of(stamp.at),
        ))
  }
}

fn check_is_not_logged(db: State, user: User, block_id: Str, new: NewSpray) {
  if access.diary(db, user, block_id).any(spray => is_same(spray, new)) {
    (product, block) = (db.product_name(new.product_id), db.block_title(block_id))
    fail calls.invalid("{product} is already logged on {block} for {dates.long(new.sprayed_on)}.")
  }
}

// A queried spray doesn't count here, since it may yet be struck out.
fn is_same(spray: Spray, new: NewSpray) -> Bool {
  spray.standing is :logged | :upheld(_)
    and spray.product_id == new.product_id
    and spray.sprayed_on == new.sprayed_on
}
