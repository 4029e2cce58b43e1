// The store's rules for what an officer sets up: people's names, the waits and the blocks.
import server/saved_state { Tx }
import ../share/roles { Role }
import ./history
import ./state { State, waits_subject }

pub fn check_setting_up(before: State, after: State, edit tx: Tx) {
  is_officer = tx.role >= Role.officer.rank

  // Otherwise, someone could pass for another person in the records.
  names_stay = after.names.all_changes(before.names, (_, _, _) => false)
  kept_names = tx.keeps_rule("only an officer sets a name", names_stay or is_officer)
  proved require kept_names

  waits_stay = after.markets.all_changes(before.markets, (_, _, _) => false)
    and after.products.all_changes(before.products, (_, _, _) => false)
  kept_waits = tx.keeps_rule(
    "only an officer changes the waits, and the history says so",
    waits_stay or (is_officer and history.has_new_entry(before, after, waits_subject)),
  )
  proved require kept_waits

  blocks_stay = after.blocks.all_changes(before.blocks, (_, _, _) => false)
  kept_blocks = tx.keeps_rule("only an officer changes blocks", blocks_stay or is_officer)
  proved require kept_blocks
}
