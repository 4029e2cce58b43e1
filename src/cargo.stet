// The pallets in a consignment, and what the steps that move several of them at once share.
import calls
import server/backend { Tx, User }
import ./access
import ./facts
import ./history
import ./ledger { Ledger }
import ./pallets { Position, Risk }
import ./records { Consignment, Market, Pallet, SprayWait }
import ./state { State }

// Each pallet comes with its id.
pub fn pallets_in(db: State, id: Text, consignment: Consignment) -> List<(Text, Pallet)> {
  claim facts.is_cargo(db, id, result)
  claim every (_, pallet) in result { consignment.carries(pallet.market_id, pallet.stage) }

  pallets = db.pallets_in(id)
  if not pallets.all(((_, pallet)) => consignment.carries(pallet.market_id, pallet.stage)) {
    panic("a pallet goes where its consignment does")
  }

  pallets
}

// ## What a decision rests on

// The revision also covers the pallets, since a change to one is in its consignment's history.
pub fn position(db: State, book: Ledger, id: Str, pallets: [(Text, Pallet)]) -> Position {
  risk(db, book, id, pallets).position()
}

// Each spray is listed once, however many of the pallets it counts against.
pub fn risk(db: State, book: Ledger, id: Str, pallets: [(Text, Pallet)]) -> Risk {
  var waits = Set<SprayWait>()
  for (_, pallet) in pallets {
    for wait in book.waits_against(pallet) { waits.add(wait) }
  }

  Risk { id, revision: db.history.count_under(id), waits: waits.into_list() }
}

// ## Refusals

pub fn check_is_loading(consignment: Consignment) {
  if consignment.phase is :departed {
    fail calls.invalid("{consignment.reference} has already departed.")
  }
}

// Returns the consignment, for an officer to act on after its departure.
pub fn departed(db: State, user: User, id: Str) -> Consignment {
  access.permit(user, :manage)
  consignment = access.consignment(db, user, id)
  if consignment.phase is :loading {
    fail calls.invalid("{consignment.reference} hasn't departed.")
  }

  consignment
}

pub fn check_is_cleared(
  db: State,
  book: Ledger,
  consignment: Consignment,
  pallets: [(Text, Pallet)],
  market: Market,
) {
  claim succeeds
    == (not pallets.is_empty() and every (_, pallet) in pallets {
      facts.looks_cleared(book.db, book.user, pallet.picks, market)
    })

  if pallets.is_empty() {
    fail calls.invalid("{consignment.reference} has no pallets.")
  }

  refuse_if_any(pallets.filter_map(((_, pallet)) => why_not_cleared(db, book, pallet, market)))
}

// This is none if the pallet is in store and in no consignment.
pub fn why_not_free(db: State, pallet: Pallet) -> Text? {
  claim (result is none) == (pallet.stage is :in_store and pallet.consignment_id is none)

  match pallet.stage {
    :in_store => "{pallet.label} is loaded in {db.reference_of(try pallet.consignment_id)}."
    :shipped => "{pallet.label} has already shipped."
    :cancelled => "{pallet.label} has been cancelled."
  }
}

// This is none if the pallet is cleared. A refusal can be about 500, so each gets one spray.
pub fn why_not_cleared(db: State, book: Ledger, pallet: Pallet, market: Market) -> Text? {
  claim (result is none) == facts.looks_cleared(book.db, book.user, pallet.picks, market)

  breaches = book.breaches(pallet.picks, market)
  first = try breaches.first()
  others = Set.of(breaches.map(it => copy it.spray.id)).size - 1
  rest: Text = if others > 0 {
    " and {others.with_noun("other spray", "other sprays")}"
  } else {
    ""
  }

  "{pallet.label} isn't cleared for {market.name}, because of {db.spray_title(first.pick.block_id, first.spray)}{rest}."
}

pub fn refuse_if_any(reasons: [Text]) {
  if not reasons.is_empty() { fail calls.invalid(reasons.join(" ")) }
}

// ## Saving

// A pallet as it's to be saved, and the line for its history.
pub data Move { id: Text, pallet: Pallet, note: Text }

// Saves some pallets, and adds `note` to their consignment's history.
pub fn save(edit db: State, edit tx: Tx, consignment_id: Text, note: Text, moves: [Move]) {
  spec stamp = history.stamp(old tx)
  claim identical(db, State { ..old db, pallets: db.pallets, history: db.history })
  claim history.only_adds(old db, db, stamp) and history.has_grown(old db, db, consignment_id)
  claim are_saved(old db, db, moves)

  history.add(edit db, edit tx, consignment_id, note)
  for i, move in moves {
    invariant history.stamp(tx) == stamp
    invariant history.only_adds(old db, db, stamp) and history.has_grown(old db, db, consignment_id)
    invariant are_saved(old db, db, moves[..i])

    history.add(edit db, edit tx, move.id, move.note)
    db.pallets.put(move.id, move.pallet)
  }
}

// Each of these pallets is saved, with a new line in its history, and no other has changed.
spec fn are_saved(before: State, after: State, moves: [Move]) -> Bool {
  every id: Text {
    if any move in moves { move.id == id } {
      history.has_grown(before, after, id) and any move in moves {
        move.id == id and identical(after.pallets.row(id), some(move.pallet))
      }
    } else {
      identical(after.pallets.row(id), before.pallets.row(id))
    }
  }
}

pub fn labels(moves: [Move]) -> Text { moves.map(it => Text(it.pallet.label)).join(", ") }

// A change to one pallet also goes in the history of its consignment, if it's in one.
pub fn note_change(edit db: State, edit tx: Tx, id: Str, was: Pallet, note: Text) {
  history.add(edit db, edit tx, id, note)
  if was.consignment_id is some(consignment_id) {
    history.add(edit db, edit tx, consignment_id, "{was.label}: {note}")
  }
}
