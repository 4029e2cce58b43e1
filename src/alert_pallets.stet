// Finds the pallets that a save's alert names. A spray's are those that it holds, and a changed
// wait's are those on the hold list afterwards that weren't before.
import server/backend { User }
import ./facts
import ./ledger { Ledger }
import ./records { Pallet, Spray }
import ./state { State }

// The ids of the pallets on the hold list, in the order that they were recorded.
pub fn on_hold_list(db: State, user: User) -> Set<Text> {
  claim succeeds and every id: Text { result.has(id) == facts.hold_list_has_id(db, user, id) }

  book = Ledger(db, user)
  var ids = Set<Text>()
  for row in db.pallets.all() {
    invariant every id: Text {
      ids.has(id) == (not _rest.rows_left().has(id) and facts.hold_list_has_id(db, user, id))
    }

    if book.status(row.value()).is_held_or_at_risk() { ids.add(row.key()) }
  }

  ids
}

// The ids of the pallets that any of these sprays holds.
pub fn held_by(db: State, user: User, spray_ids: [Text]) -> List<Text> {
  claim succeeds and every id: Text {
    result.has(id)
      == (db.pallets.row(id) is some(pallet) and has_spray_against(db, user, pallet, spray_ids))
  }

  book = Ledger(db, user)
  var ids = List<Text>()
  for row in db.pallets.all() {
    invariant every id: Text {
      ids.has(id)
        == (not _rest.rows_left().has(id)
          and db.pallets.row(id) is some(done)
          and has_spray_against(db, user, done, spray_ids))
    }

    if is_held(book, row.value(), spray_ids) { ids.push(row.key()) }
  }

  ids
}

fn is_held(book: Ledger, pallet: Pallet, spray_ids: [Text]) -> Bool {
  claim result == has_spray_against(book.db, book.user, pallet, spray_ids)

  pallet.stage is not :cancelled
    and book.holding(pallet).any(breach => spray_ids.has(breach.spray.id))
}

spec fn has_spray_against(db: State, user: User, pallet: Pallet, spray_ids: [Text]) -> Bool {
  market = db.markets.row(pallet.market_id) else return false
  pallet.stage is not :cancelled and any pick in pallet.picks {
    any spray: Spray {
      spray_ids.has(spray.id) and facts.is_responsible(db, user, spray, pick, market)
    }
  }
}
