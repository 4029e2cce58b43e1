// The store's rules for pallets, in a consignment or not. Two more span several tables, and
// so are in state.stet: none is removed, and each goes where its consignment does.
import time { Date }
import server/saved_state { Checks, Tx }
import ../share/dates
import ../share/roles { Role }
import ./calendar
import ./history
import ./records { Pallet, Pick, Stamp }
import ./shipping_check
import ./state { State }

pub fn check_recording_and_correcting(before: State, after: State, edit tx: Tx) {
  is_officer = tx.role >= Role.officer.rank
  stamp = Stamp { user_id: tx.user_id, at: tx.now }

  pallets_are_kept = after.pallets.all_changes(before.pallets, (id, old_row, new_row) => {
    history.has_new_entry(before, after, id)
      and (is_officer or (tx.role >= Role.packer.rank and is_packers_work(old_row, new_row)))
  })

  kept_pallets = tx.keeps_rule(
    "only an officer corrects a pallet, and each change is in its history",
    pallets_are_kept,
  )
  proved require kept_pallets

  origins_stay = after.pallets.all_changes(
    before.pallets,
    (_, old_row, new_row) => keeps_origin(old_row, new_row, stamp),
  )
  kept_origins =
    tx.keeps_rule("a pallet is recorded in one's own name, with no follow-up", origins_stay)
  proved require kept_origins

  corrections_count = after.pallets.all_changes(
    before.pallets,
    (_, old_row, new_row) => counts_corrections(old_row, new_row),
  )
  kept_counts = tx.keeps_rule("each correction of a pallet is counted", corrections_count)
  proved require kept_counts
}

pub fn check_picking_dates(before: State, after: State, edit tx: Tx) {
  // A picking that's dated ahead would get round a wait.
  picks_are_past = after.pallets.all_new_values(
    before.pallets,
    pallet => (pallet.recorded.at, copy pallet.picks),
    ((recorded_at, picks)) => are_picked_by(picks, calendar.day_of(recorded_at)),
  )
  kept_picks =
    tx.keeps_rule("a pallet's fruit was picked by the day it was recorded", picks_are_past)
  proved require kept_picks

  // So would one with last year's number, which comes before all of this season's sprays.
  picks_are_recent = after.pallets.all_new_values(
    before.pallets,
    pallet => (pallet.recorded.at, copy pallet.picks),
    ((recorded_at, picks)) => are_under_a_year_old(picks, calendar.day_of(recorded_at)),
  )
  kept_years =
    tx.keeps_rule("a pallet's fruit isn't a year old on the day it's recorded", picks_are_recent)
  proved require kept_years
}

pub fn check_shipping_and_loading(before: State, after: State, edit tx: Tx) {
  only_cleared = after.pallets.all_changes(before.pallets, (_, old_row, new_row) => {
    pallet = new_row else return true
    not is_sent_on(old_row, pallet) or shipping_check.is_cleared(after, pallet)
  })

  kept_holds =
    tx.keeps_rule("a pallet is shipped, loaded or redirected only where it's cleared", only_cleared)
  proved require kept_holds

  loaded_before_departure = after.pallets.all_changes(
    before.pallets,
    (_, old_row, new_row) => joins_or_leaves_in_time(before, after, old_row, new_row),
  )
  kept_loading_times =
    tx.keeps_rule("nothing is loaded or unloaded at or after departure", loaded_before_departure)
  proved require kept_loading_times

  noted_in_consignment = after.pallets.all_changes(before.pallets, (_, old_row, new_row) => {
    is_noted(before, after, old_row?.consignment_id)
      and is_noted(before, after, new_row?.consignment_id)
  })

  kept_consignment_history =
    tx.keeps_rule("a change to a pallet is in its consignment's history", noted_in_consignment)
  proved require kept_consignment_history

  loads_fit = after.pallets.all_new_values(
    before.pallets,
    pallet => copy pallet.consignment_id,
    it => {
      id = it else return true
      after.pallets.count_by(index => index.consignment, id) <= records.most_pallets
    },
  )

  kept_sizes = tx.keeps_rule("a consignment has up to 500 pallets", loads_fit)
  proved require kept_sizes
}

pub fn check_invariants(before: State, after: State, edit checks: Checks) {
  markets_exist = after.pallets.all_new_values(
    before.pallets,
    pallet => pallet.market_id,
    id => after.markets.has(id),
  )

  // Fruit from a block that doesn't exist has no sprays against it, and so would look cleared.
  blocks_exist = after.pallets.all_new_values(
    before.pallets,
    pallet => pallet.picks,
    picks => has_blocks(after, picks),
  )

  kept_pallets =
    checks.keeps_rule("a pallet's market and blocks exist", markets_exist and blocks_exist)
  proved require kept_pallets
}

// ## Conditions
// A row is none before it's added, and after it's removed.

// A packer records a pallet. While it's in store they can redirect, load, unload or ship it, and
// that's all.
fn is_packers_work(old_row: Pallet?, new_row: Pallet?) -> Bool {
  pallet = new_row else return false
  was = old_row else return pallet.stage is :in_store
  was.stage is :in_store
    and pallet.stage is not :cancelled
    and pallet == Pallet {
      ..was,
      market_id: pallet.market_id,
      stage: pallet.stage,
      consignment_id: pallet.consignment_id,
    }
}

// A pallet begins in its recorder's name, with no follow-up. Not even an officer changes who
// recorded it, or when.
pub fn keeps_origin(old_row: Pallet?, new_row: Pallet?, stamp: Stamp) -> Bool {
  pallet = new_row else return false
  was = old_row else return pallet.recorded == stamp and pallet.follow_up.is_empty()
  pallet.recorded == was.recorded
}

// A statement is valid only while the count stands, so it never goes back.
fn counts_corrections(old_row: Pallet?, new_row: Pallet?) -> Bool {
  (some(was), some(pallet)) = (old_row, new_row) else return true
  pallet.corrections > was.corrections
    or (pallet.corrections == was.corrections
      and pallet.label == was.label
      and pallet.picks == was.picks)
}

pub fn are_picked_by(picks: [Pick], day: Date) -> Bool { picks.all(pick => pick.picked_on <= day) }

pub fn are_under_a_year_old(picks: [Pick], day: Date) -> Bool {
  picks.all(pick => not dates.is_year_old(pick.picked_on, day))
}

// Whether a change ships a pallet, loads it, or gives it a new destination.
fn is_sent_on(old_row: Pallet?, pallet: Pallet) -> Bool {
  if pallet.consignment_id is not none and pallet.consignment_id != old_row?.consignment_id {
    return true
  }

  was = old_row else return pallet.stage is :shipped
  pallet.market_id != was.market_id or (pallet.stage is :shipped and was.stage is not :shipped)
}

// A pallet joins only a consignment that's loading, and only from none. It leaves one for the
// store, and never in the change that sends the rest on.
fn joins_or_leaves_in_time(
  before: State,
  after: State,
  old_row: Pallet?,
  new_row: Pallet?,
) -> Bool {
  pallet = new_row else return false
  match (old_row?.consignment_id, pallet.consignment_id) {
    (none, none) => true
    (some(was_in), some(id)) => was_in == id
    (none, some(id)) => after.consignments.get(id)?.phase is some(:loading)
    (some(id), none) =>
      pallet.stage is :in_store and after.consignments.get(id) == before.consignments.get(id)
  }
}

fn is_noted(before: State, after: State, consignment_id: Text?) -> Bool {
  history.has_new_entry(before, after, consignment_id else return true)
}

pub fn has_blocks(db: State, picks: [Pick]) -> Bool {
  picks.all(pick => db.blocks.has(pick.block_id))
}
