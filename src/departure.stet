// Shipping a consignment. All its pallets go, or none does.
import calls { Seen }
import server/backend { Tx, User }
import ./access
import ./cargo
import ./facts
import ./history
import ./ledger { Ledger }
import ./moves { Move }
import ./positions { Position }
import ./records { Consignment, Pallet }
import ./shipping_check
import ./state { State }
import ./statements

export mutation depart(user: User, edit db: State, edit tx: Tx, seen: Seen<Position>) {
  spec was = (old db).consignments.row(seen.value.id)
  claim if succeeds {
    was is some(saved)
      and saved.phase is :loading
      and facts.is_cargo_cleared(old db, seen.value.id, saved.market_id)
      and history.is_current(old db, seen.value.id, seen.value.revision)
      and db.consignments.row(seen.value.id) == Consignment { ..saved, phase: :departed }
  }

  claim if succeeds { facts.is_issued(old db, db, seen.value.id) }

  // It ships each of its pallets, and no other.
  claim if succeeds {
    every pallet_id: Text {
      match facts.cargo_row(old db, seen.value.id, pallet_id) {
        some(pallet) => pallet.stage is :in_store
          and db.pallets.row(pallet_id) == Pallet { ..pallet, stage: :shipped }
        none => db.pallets.row(pallet_id) == (old db).pallets.row(pallet_id)
      }
    }
  }

  // What has left is cleared, by the check that any shipment gets.
  claim if succeeds {
    was is some(saved) and facts.is_cargo_cleared(db, seen.value.id, saved.market_id)
  }

  claim if succeeds {
    every pallet_id: Text {
      if facts.cargo_row(db, seen.value.id, pallet_id) is some(pallet) {
        shipping_check.is_cleared(db, pallet)
      }
    }
  }

  claim if succeeds { cargo.is_in_each_history(old db, db, seen.value.id) }

  id = seen.value.id
  consignment = access.consignment(db, user, id)
  cargo.check_is_loading(consignment)
  (book, market) = (Ledger(db, user), db.market(consignment.market_id))
  pallets = cargo.cleared_for(db, book, id, consignment, consignment.market_id)
  seen.check_unchanged(positions.of_cargo(db, book, id, pallets))

  note: Text = "Shipped to {market.name} in {consignment.reference}, on the {consignment.vessel}."
  planned = pallets.map(((pallet_id, pallet)) => Move {
    id: pallet_id,
    pallet: Pallet { ..pallet, stage: :shipped },
    note: copy note,
  })

  load = planned.size.with_noun("pallet", "pallets")
  moves.save_all(edit db, edit tx, id, "Departed for {market.name} with {load}.", planned)
  departed = Consignment { ..consignment, phase: :departed }
  db.consignments.put(id, departed)
  statements.issue(edit db, edit tx, id, departed, pallets)
  proof cargo.stays_cleared(old db, db, id, departed.market_id)
}
