// Saving a change to a pallet or to several, with the lines that the histories gain.
import server/backend { Tx }
import ./history
import ./ledger { Ledger }
import ./records { Market, Pallet, Reason, SprayWait }
import ./state { State }

// A pallet as it's to be saved, and the line for its history.
pub data Move { id: Text, pallet: Pallet, note: Text }

pub fn follow_up(id: Text, pallet: Pallet, take waits: List<SprayWait>, reason: Reason) -> Move {
  Move { id, pallet: Pallet { ..pallet, follow_up: waits }, note: "Followed up: “{reason}”" }
}

// Saves one pallet. Its note also goes in the history of the consignment that it `was` in, if any.
pub fn save_one(edit db: State, edit tx: Tx, was: Pallet, move: Move) {
  history.add(edit db, edit tx, move.id, move.note)
  if was.consignment_id is some(consignment_id) {
    history.add(edit db, edit tx, consignment_id, "{was.label}: {move.note}")
  }

  db.pallets.put(move.id, move.pallet)
}

// Saves some pallets, and adds `note` to their consignment's history.
pub fn save_all(edit db: State, edit tx: Tx, consignment_id: Text, note: Text, moves: [Move]) {
  spec stamp = history.stamp(old tx)
  claim identical(db, State { ..old db, pallets: db.pallets, history: db.history })
  claim history.only_adds(old db, db, stamp) and history.has_grown(old db, db, consignment_id)
  claim are_saved(old db, db, moves) and history.stamp(tx) == stamp

  history.add(edit db, edit tx, consignment_id, note)
  for i, move in moves {
    invariant history.stamp(tx) == stamp
    invariant history.only_adds(old db, db, stamp) and history.has_grown(old db, db, consignment_id)
    invariant are_saved(old db, db, moves[..i])

    history.add(edit db, edit tx, move.id, move.note)
    db.pallets.put(move.id, move.pallet)
  }
}

// Each of these pallets is saved, with a new line in its history, and no other has changed.
spec fn are_saved(before: State, after: State, moves: [Move]) -> Bool {
  every id: Text {
    if any move in moves { move.id == id } {
      history.has_grown(before, after, id) and any move in moves {
        move.id == id and identical(after.pallets.row(id), some(move.pallet))
      }
    } else {
      identical(after.pallets.row(id), before.pallets.row(id))
    }
  }
}

// ## Words for the histories

pub fn labels(moves: [Move]) -> Text { moves.map(it => Text(it.pallet.label)).join(", ") }

// Where a pallet is redirected from and to, whether by itself or by being loaded.
pub fn redirection(book: Ledger, was: Pallet, market: Market) -> Text {
  aside = if book.status(was) is :held { ", where it was on hold," } else { "" }
  "from {book.destination(was).name}{aside} to {market.name}"
}
