// What packers do with pallets.
import calls
import time { Date }
import server/backend { Tx, User }
import ../share/dates
import ./access
import ./blocks { Choice }
import ./calendar
import ./facts
import ./history
import ./ledger { Ledger, Verdict }
import ./pallet_rules
import ./records { Label, Pallet, Pick, Picks, Stamp }
import ./state { State }

// One row of a form's list of fruit. `row` only tells it from the others.
pub data PickEntry { key row: Int, block_id: Text?, picked_on: Date }

pub data Contents { label: Label, picks: List<PickEntry> }

pub fn contents(pallet: Pallet) -> Contents {
  var picks = List<PickEntry>()
  for row, pick in pallet.picks {
    picks.push(PickEntry { row, block_id: pick.block_id, picked_on: pick.picked_on })
  }

  Contents { label: pallet.label, picks }
}

export query markets(user: User, db: State) -> List<Choice> {
  access.permit(user, :pack)
  db.markets.all().to_map().map((id, market) => Choice { id, name: market.name })
}

// What the form for a new pallet starts with.
pub data Template { picks: List<PickEntry> = [], market_id: Text = "" }

export query template(user: User, db: State, like: Text?) -> Template {
  access.permit(user, :pack)
  pallet = access.pallet(db, user, like else return Template {})
  Template { picks: contents(pallet).picks, market_id: pallet.market_id }
}

// The markets that would be open to a pallet of this fruit.
export query preview(user: User, db: State, picks: Picks) -> List<Verdict> {
  claim succeeds == (facts.is_staff(user) and pallet_rules.has_blocks(db, picks))
  claim if succeeds { facts.are_verdicts(db, user, result, picks) }

  access.permit(user, :pack)
  for i, pick in picks { check_block_exists(db, pick.block_id, i) }
  Ledger(db, user).verdicts(db, picks)
}

// A pallet that isn't cleared is recorded all the same, since it exists and has to be held.
export mutation record(
  user: User,
  edit db: State,
  edit tx: Tx,
  entered: Contents,
  market_id: Text,
) -> Text {
  claim if succeeds {
    db.pallets.row(result) is some(saved)
      and saved.label == entered.label
      and saved.market_id == market_id
      and are_as_entered(saved.picks, entered.picks)
  }

  access.permit(user, :pack)
  pallet = new_pallet(db, entered, market_id, history.stamp(tx))
  id = tx.new_id()
  check_label_is_free(db, id, entered.label)
  history.add(edit db, edit tx, id, first_entry(db, pallet))
  db.pallets.insert(id, pallet)
  id
}

pub fn new_pallet(db: State, entered: Contents, market_id: Text, recorded: Stamp) -> Pallet {
  claim if succeeds {
    pallet_rules.keeps_origin(none, result, recorded)
      and result.stage is :in_store
      and result.consignment_id is none
      and db.markets.has(result.market_id)
      and pallet_rules.has_blocks(db, result.picks)
      and pallet_rules.are_picked_by(result.picks, calendar.day_of(recorded.at))
      and pallet_rules.are_under_a_year_old(result.picks, calendar.day_of(recorded.at))
  }

  if not db.markets.has(market_id) { fail calls.invalid("Choose a market.", field: "market_id") }
  picks = checked_picks(db, entered.picks, calendar.day_of(recorded.at))
  Pallet { label: entered.label, picks, market_id, recorded }
}

pub fn first_entry(db: State, pallet: Pallet) -> Text {
  market = db.market_name(pallet.market_id)
  "Recorded as {pallet.label} for {market}, with {describe(db, pallet.picks)}."
}

pub fn check_label_is_free(db: State, id: Str, label: Label) {
  if db.pallets.find(it => it.label, records.label_key(label)) is some((other_id, other))
      and other_id != id {
    fail calls.invalid("Pallet {other.label} has already been recorded.", field: "label")
  }
}

pub fn checked_picks(db: State, entries: [PickEntry], recorded_on: Date) -> Picks {
  claim if succeeds { are_as_entered(result, entries) }
  claim if succeeds {
    every pick in result { db.blocks.row(pick.block_id) is not none }
  }

  claim if succeeds {
    every pick in result { pick.picked_on <= recorded_on }
  }

  claim if succeeds { pallet_rules.are_under_a_year_old(result, recorded_on) }

  var picks = Set<Pick>()
  for i, entry in entries {
    invariant every pick in picks { pick.picked_on <= recorded_on }
    invariant every pick in picks { not dates.is_year_old(pick.picked_on, recorded_on) }
    invariant every done in entries[..i] { picks.has(pick_for(done)) }
    invariant every pick in picks {
      any done in entries[..i] { pick == pick_for(done) }
    }

    block_id = entry.block_id else ""
    check_block_exists(db, block_id, i)
    calendar.check_picking_date(entry.picked_on, recorded_on, "picks[{i}].picked_on")
    picks.add(Pick { block_id, picked_on: entry.picked_on })
  }

  Picks.of(picks.into_list()) else fail calls.invalid("List from 1 to 100 pickings.")
}

// No fruit is dropped, which could clear a pallet, and none is added.
pub spec fn are_as_entered(picks: [Pick], entries: [PickEntry]) -> Bool {
  misses_none = every entry in entries { picks.has(pick_for(entry)) }
  misses_none and every pick in picks {
    any entry in entries { pick == pick_for(entry) }
  }
}

spec fn pick_for(entry: PickEntry) -> Pick {
  Pick { block_id: entry.block_id else "", picked_on: entry.picked_on }
}

fn check_block_exists(db: State, block_id: Str, row: Int) {
  if not db.blocks.has(block_id) {
    fail calls.invalid("Choose a block.", field: "picks[{row}].block_id")
  }
}

pub fn describe(db: State, picks: [Pick]) -> Text {
  picks
    .map(pick => "{db.block_title(pick.block_id)} picked {dates.long(pick.picked_on)}")
    .join(" and ")
}
