// Shipping a consignment. All its pallets go, or none does.
import calls { Seen }
import server/backend { Tx, User }
import ./access
import ./cargo { Move }
import ./ledger { Ledger }
import ./pallets { Position }
import ./records { Consignment, Pallet }
import ./state { State }
import ./statements

export mutation depart(user: User, edit db: State, edit tx: Tx, seen: Seen<Position>) {
  id = seen.value.id
  consignment = access.consignment(db, user, id)
  cargo.check_is_loading(consignment)
  (book, market) = (Ledger(db, user), db.market(consignment.market_id))
  pallets = cargo.pallets_in(db, id, consignment)
  cargo.check_is_cleared(db, book, consignment, pallets, market)
  seen.check_unchanged(cargo.position(db, book, id, pallets))

  note: Text = "Shipped to {market.name} in {consignment.reference}, on the {consignment.vessel}."
  moves = pallets.map(((pallet_id, pallet)) => Move {
    id: pallet_id,
    pallet: Pallet { ..pallet, stage: :shipped },
    note: copy note,
  })

  load = moves.size.with_noun("pallet", "pallets")
  cargo.save(edit db, edit tx, id, "Departed for {market.name} with {load}.", moves)
  db.consignments.put(id, Consignment { ..consignment, phase: :departed })
  statements.issue(edit db, edit tx, id, consignment, pallets)
}
