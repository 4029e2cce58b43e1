// A pallet's label and fruit as they're typed, and the checks on them. A packer's new pallet and an
// officer's correction both go through these.
import calls
import time { Date }
import ../share/dates
import ./calendar
import ./pallet_rules
import ./records { Label, Pallet, Pick, Picks }
import ./state { State }

// One row of a form's list of fruit. `row` only tells it from the others.
pub data PickEntry { key row: Int, block_id: Text?, picked_on: Date }

pub data Contents { label: Label, picks: List<PickEntry> }

pub fn of(pallet: Pallet) -> Contents {
  var picks = List<PickEntry>()
  for row, pick in pallet.picks {
    picks.push(PickEntry { row, block_id: pick.block_id, picked_on: pick.picked_on })
  }

  Contents { label: pallet.label, picks }
}

pub fn check_label_is_free(db: State, id: Str, label: Label) {
  if db.pallets.find(it => it.label, records.label_key(label)) is some((other_id, other))
      and other_id != id {
    fail calls.invalid("Pallet {other.label} has already been recorded.", field: "label")
  }
}

pub fn checked_picks(db: State, entries: [PickEntry], recorded_on: Date) -> Picks {
  claim if succeeds { are_as_entered(result, entries) }
  claim if succeeds {
    every pick in result { db.blocks.row(pick.block_id) is not none }
  }

  claim if succeeds {
    every pick in result { pick.picked_on <= recorded_on }
  }

  claim if succeeds { pallet_rules.are_under_a_year_old(result, recorded_on) }

  var picks = Set<Pick>()
  for i, entry in entries {
    invariant every pick in picks { pick.picked_on <= recorded_on }
    invariant every pick in picks { not dates.is_year_old(pick.picked_on, recorded_on) }
    invariant every done in entries[..i] { picks.has(pick_for(done)) }
    invariant every pick in picks {
      any done in entries[..i] { pick == pick_for(done) }
    }

    block_id = entry.block_id else ""
    check_block_exists(db, block_id, i)
    calendar.check_picking_date(entry.picked_on, recorded_on, "picks[{i}].picked_on")
    picks.add(Pick { block_id, picked_on: entry.picked_on })
  }

  Picks.of(picks.into_list()) else fail calls.invalid("List from 1 to 100 pickings.")
}

// No fruit is dropped, which could clear a pallet, and none is added.
pub spec fn are_as_entered(picks: [Pick], entries: [PickEntry]) -> Bool {
  misses_none = every entry in entries { picks.has(pick_for(entry)) }
  misses_none and every pick in picks {
    any entry in entries { pick == pick_for(entry) }
  }
}

spec fn pick_for(entry: PickEntry) -> Pick {
  Pick { block_id: entry.block_id else "", picked_on: entry.picked_on }
}

pub fn check_block_exists(db: State, block_id: Str, row: Int) {
  if not db.blocks.has(block_id) {
    fail calls.invalid("Choose a block.", field: "picks[{row}].block_id")
  }
}

pub fn describe(db: State, picks: [Pick]) -> Text {
  picks
    .map(pick => "{db.block_title(pick.block_id)} picked {dates.long(pick.picked_on)}")
    .join(" and ")
}
