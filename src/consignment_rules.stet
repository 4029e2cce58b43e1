// The store's rules for consignments and their statements. Those for a pallet that's in one are in
// pallet_rules.stet.
import time { Date }
import server/saved_state { Checks, Tx }
import ../share/roles { Role }
import ./calendar
import ./history
import ./records { Consignment }
import ./shipping_check
import ./state { State }

pub fn check_consignments(before: State, after: State, edit tx: Tx) {
  is_officer = tx.role >= Role.officer.rank

  consignments_are_kept = after.consignments.all_changes(before.consignments, (id, _, new_row) => {
    new_row is not none and history.has_new_entry(before, after, id) and tx.role >= Role.packer.rank
  })

  kept_consignments = tx.keeps_rule(
    "a packer or an officer changes a consignment, in its history, and nobody removes one",
    consignments_are_kept,
  )
  proved require kept_consignments

  departures_stay = after.consignments.all_changes(
    before.consignments,
    (_, old_row, new_row) => keeps_departure(old_row, new_row, is_officer),
  )
  kept_departures = tx.keeps_rule(
    "only an officer changes a consignment that has departed, and it stays so",
    departures_stay,
  )
  proved require kept_departures

  diverted_in_time = after.consignments.all_changes(before.consignments, (_, old_row, new_row) => {
    is_not_diverted_late(old_row, new_row, calendar.day_of(tx.now))
  })

  kept_arrivals =
    tx.keeps_rule("a consignment isn't diverted after its arrival date", diverted_in_time)
  proved require kept_arrivals

  only_cleared_loads = after.consignments.all_changes(
    before.consignments,
    (id, old_row, new_row) => {
      consignment = new_row else return true
      not sets_out(old_row, consignment)
        or shipping_check.is_cargo_cleared(after, id, consignment.market_id)
    },
  )

  kept_cargo = tx.keeps_rule(
    "a consignment departs or is diverted only with pallets, all cleared",
    only_cleared_loads,
  )
  proved require kept_cargo
}

pub fn check_statements(before: State, after: State, edit tx: Tx) {
  is_officer = tx.role >= Role.officer.rank

  statements_stay = after.statements.all_old_rows(before.statements, _ => false)
  kept_statements = tx.keeps_rule("a statement is never changed or removed", statements_stay)
  proved require kept_statements

  statements_follow = after.statements.all_changes(before.statements, (key, _, _) => {
    key.1 == after.statements.count_under(key.0)
      and history.has_new_entry(before, after, key.0)
      and after.consignments.get(key.0)?.phase is some(:departed)
      and (is_officer or before.consignments.get(key.0)?.phase is some(:loading))
  })

  kept_numbers = tx.keeps_rule(
    "a statement has the next number, and is issued at departure or later by an officer",
    statements_follow,
  )
  proved require kept_numbers
}

pub fn check_invariants(before: State, after: State, edit checks: Checks) {
  destinations_exist = after.consignments.all_new_values(
    before.consignments,
    consignment => consignment.market_id,
    id => after.markets.has(id),
  )
  kept_destinations = checks.keeps_rule("a consignment's market exists", destinations_exist)
  proved require kept_destinations
}

// ## Conditions
// A row is none before it's added, and after it's removed.

// A consignment begins by loading. Once it has departed it stays so, under the same reference.
fn keeps_departure(old_row: Consignment?, new_row: Consignment?, is_officer: Bool) -> Bool {
  consignment = new_row else return false
  was = old_row else return consignment.phase is :loading
  was.phase is :loading
    or (is_officer and consignment.phase is :departed and consignment.reference == was.reference)
}

fn is_not_diverted_late(old_row: Consignment?, new_row: Consignment?, today: Date) -> Bool {
  (some(was), some(consignment)) = (old_row, new_row) else return true
  was.phase is :loading or was.market_id == consignment.market_id or today <= was.arrives_on
}

// Whether a change is a consignment's departure, or its diversion.
fn sets_out(old_row: Consignment?, consignment: Consignment) -> Bool {
  was = old_row else return consignment.phase is :departed
  consignment.phase is :departed
    and (was.phase is :loading or was.market_id != consignment.market_id)
}
