// The store's rules for what an officer sets up, for removing rows and for the history.
import server/saved_state { Tx }
import ../share/roles { Role }
import ./history
import ./records { Stamp }
import ./state { State, waits_subject }

pub fn check(before: State, after: State, edit tx: Tx) {
  check_setting_up(before, after, edit tx)
  check_nothing_is_lost(before, after, edit tx)
}

fn check_setting_up(before: State, after: State, edit tx: Tx) {
  is_officer = tx.role >= Role.officer.rank

  // Otherwise, someone could pass for another person in the records.
  names_stay = after.names.all_changes(before.names, (_, _, _) => false)
  kept_names = tx.keeps_rule("only an officer sets a name", names_stay or is_officer)
  proved require kept_names

  waits_stay = after.markets.all_changes(before.markets, (_, _, _) => false)
    and after.products.all_changes(before.products, (_, _, _) => false)
  kept_waits = tx.keeps_rule(
    "only an officer changes the waits, and the history says so",
    waits_stay or (is_officer and history.has_new_entry(before, after, waits_subject)),
  )
  proved require kept_waits

  blocks_stay = after.blocks.all_changes(before.blocks, (_, _, _) => false)
  kept_blocks = tx.keeps_rule("only an officer changes blocks", blocks_stay or is_officer)
  proved require kept_blocks
}

fn check_nothing_is_lost(before: State, after: State, edit tx: Tx) {
  stamp = Stamp { user_id: tx.user_id, at: tx.now }

  nothing_removed = after.markets.all_changes(before.markets, (_, _, row) => row is not none)
    and after.products.all_changes(before.products, (_, _, row) => row is not none)
    and after.blocks.all_changes(before.blocks, (_, _, row) => row is not none)
    and after.pallets.all_changes(before.pallets, (_, _, row) => row is not none)
  kept_rows = tx.keeps_rule("no market, product, block or pallet is removed", nothing_removed)
  proved require kept_rows

  history_is_true = after.history.all_changes(before.history, (_, old_entry, new_entry) => {
    old_entry is none and new_entry?.stamp == stamp
  })

  kept_history = tx.keeps_rule("the history is only added to, in one's own name", history_is_true)
  proved require kept_history
}
