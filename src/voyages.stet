// What an officer does about a whole consignment that's at sea.
import calls { Seen }
import server/backend { Tx, User }
import ./cargo { Move }
import ./ledger { Ledger }
import ./pallets { Risk }
import ./records { Pallet, Reason }
import ./state { State }

export mutation follow_up(
  user: User,
  edit db: State,
  edit tx: Tx,
  seen: Seen<Risk>,
  reason: Reason,
) {
  id = seen.value.id
  consignment = cargo.departed(db, user, id)
  (book, pallets) = (Ledger(db, user), cargo.pallets_in(db, id, consignment))
  seen.check_unchanged(cargo.risk(db, book, id, pallets))
  at_risk = pallets.filter(((_, pallet)) => book.status(pallet) is :at_risk)
  if at_risk.is_empty() { fail calls.invalid("None of its pallets is at risk.") }

  moves = at_risk.map(((pallet_id, pallet)) => Move {
    id: pallet_id,
    pallet: Pallet { ..pallet, follow_up: book.waits_against(pallet) },
    note: "Followed up: “{reason}”",
  })

  cargo.save(edit db, edit tx, id, "Followed up {cargo.labels(moves)}: “{reason}”", moves)
}
