// The pallets in a consignment, and what the steps that move several of them at once share.
import calls
import server/backend { Tx, User }
import ./access
import ./facts
import ./history
import ./ledger { Ledger }
import ./records { Consignment, Market, Pallet }
import ./state { State }

// Each pallet comes with its id.
pub fn pallets_in(db: State, id: Text, consignment: Consignment) -> List<(Text, Pallet)> {
  claim facts.is_cargo(db, id, result)
  claim every (_, pallet) in result { consignment.carries(pallet.market_id, pallet.stage) }

  pallets = db.pallets_in(id)
  if not pallets.all(((_, pallet)) => consignment.carries(pallet.market_id, pallet.stage)) {
    panic("a pallet goes where its consignment does")
  }

  pallets
}

// The names of the markets that the whole load is cleared for. An empty one has none.
pub fn open_markets(book: Ledger, id: Text, pallets: [(Text, Pallet)]) -> List<Text> {
  proved require facts.is_cargo(book.db, id, pallets) and facts.is_staff(book.user)
  claim facts.are_open_to_cargo(book.db, id, result)

  var names = List<Text>()
  for market_id, market in book.markets {
    invariant every name: Text {
      names.has(name) == any done: Text {
        not _rest.has(done)
          and book.db.markets.row(done)?.name == name
          and facts.is_cargo_cleared(book.db, id, done)
      }
    }

    is_open = are_cleared(book, pallets, market)
    prove is_open == facts.is_cargo_cleared(book.db, id, market_id)
    if is_open { names.push(market.name) }
  }

  names
}

fn are_cleared(book: Ledger, pallets: [(Text, Pallet)], market: Market) -> Bool {
  proved require facts.is_staff(book.user)
  claim result
    == (not pallets.is_empty()
      and every (_, pallet) in pallets { facts.is_cleared(book.db, pallet.picks, market) })

  not pallets.is_empty()
    and pallets.all(((_, pallet)) => book.breaches(pallet.picks, market).is_empty())
}

// ## Refusals

pub fn check_is_loading(consignment: Consignment) {
  if consignment.phase is :departed {
    fail calls.invalid("{consignment.reference} has already departed.")
  }
}

// Returns the consignment, for an officer to act on after its departure.
pub fn departed(db: State, user: User, id: Str) -> Consignment {
  access.permit(user, :manage)
  consignment = access.consignment(db, user, id)
  if consignment.phase is :loading {
    fail calls.invalid("{consignment.reference} hasn't departed.")
  }

  consignment
}

// Returns the consignment's pallets, if there are some and all are cleared for that market.
pub fn cleared_for(
  db: State,
  book: Ledger,
  id: Text,
  consignment: Consignment,
  market_id: Text,
) -> List<(Text, Pallet)> {
  proved require identical(db, book.db) and facts.is_staff(book.user)
  claim succeeds == facts.is_cargo_cleared(db, id, market_id)
  claim if succeeds { facts.is_cargo(db, id, result) }
  claim if succeeds {
    every (_, pallet) in result { consignment.carries(pallet.market_id, pallet.stage) }
  }

  (pallets, market) = (pallets_in(db, id, consignment), db.market(market_id))
  if pallets.is_empty() {
    fail calls.invalid("{consignment.reference} has no pallets.")
  }

  refuse_if_any(pallets.filter_map(((_, pallet)) => why_not_cleared(db, book, pallet, market)))
  pallets
}

// This is none if the pallet is in store and in no consignment.
pub fn why_not_free(db: State, pallet: Pallet) -> Text? {
  claim (result is none) == (pallet.stage is :in_store and pallet.consignment_id is none)

  match pallet.stage {
    :in_store => "{pallet.label} is loaded in {db.reference_of(try pallet.consignment_id)}."
    :shipped => "{pallet.label} has already shipped."
    :cancelled => "{pallet.label} has been cancelled."
  }
}

// This is none if the pallet is cleared. A refusal can be about 500, so each gets one spray.
pub fn why_not_cleared(db: State, book: Ledger, pallet: Pallet, market: Market) -> Text? {
  claim (result is none) == facts.looks_cleared(book.db, book.user, pallet.picks, market)

  breaches = book.breaches(pallet.picks, market)
  first = try breaches.first()
  others = Set.of(breaches.map(it => copy it.spray.id)).size - 1
  rest: Text = if others > 0 {
    " and {others.with_noun("other spray", "other sprays")}"
  } else {
    ""
  }

  "{pallet.label} isn't cleared for {market.name}, because of {db.spray_title(first.pick.block_id, first.spray)}{rest}."
}

pub fn refuse_if_any(reasons: [Text]) {
  if not reasons.is_empty() { fail calls.invalid(reasons.join(" ")) }
}

// ## Saving

// A pallet as it's to be saved, and the line for its history.
pub data Move { id: Text, pallet: Pallet, note: Text }

// Saves some pallets, and adds `note` to their consignment's history.
pub fn save(edit db: State, edit tx: Tx, consignment_id: Text, note: Text, moves: [Move]) {
  spec stamp = history.stamp(old tx)
  claim identical(db, State { ..old db, pallets: db.pallets, history: db.history })
  claim history.only_adds(old db, db, stamp) and history.has_grown(old db, db, consignment_id)
  claim are_saved(old db, db, moves) and history.stamp(tx) == stamp

  history.add(edit db, edit tx, consignment_id, note)
  for i, move in moves {
    invariant history.stamp(tx) == stamp
    invariant history.only_adds(old db, db, stamp) and history.has_grown(old db, db, consignment_id)
    invariant are_saved(old db, db, moves[..i])

    history.add(edit db, edit tx, move.id, move.note)
    db.pallets.put(move.id, move.pallet)
  }
}

// Each of these pallets is saved, with a new line in its history, and no other has changed.
spec fn are_saved(before: State, after: State, moves: [Move]) -> Bool {
  every id: Text {
    if any move in moves { move.id == id } {
      history.has_grown(before, after, id) and any move in moves {
        move.id == id and identical(after.pallets.row(id), some(move.pallet))
      }
    } else {
      identical(after.pallets.row(id), before.pallets.row(id))
    }
  }
}

// The consignment's history has grown, and so has that of each pallet in it.
pub spec fn is_in_each_history(before: State, after: State, id: Text) -> Bool {
  history.has_grown(before, after, id) and every pallet_id: Text {
    if facts.cargo_row(before, id, pallet_id) is not none {
      history.has_grown(before, after, pallet_id)
    }
  }
}

pub fn labels(moves: [Move]) -> Text { moves.map(it => Text(it.pallet.label)).join(", ") }

// A change to one pallet also goes in the history of its consignment, if it's in one.
pub fn note_change(edit db: State, edit tx: Tx, id: Str, was: Pallet, note: Text) {
  history.add(edit db, edit tx, id, note)
  if was.consignment_id is some(consignment_id) {
    history.add(edit db, edit tx, consignment_id, "{was.label}: {note}")
  }
}

// Moving a load does nothing to its clearances.
pub proof fn stays_cleared(before: State, after: State, id: Text, market_id: Text) {
  require identical(after.sprays, before.sprays) and identical(after.markets, before.markets)
  require every pallet_id: Text {
    facts.cargo_row(after, id, pallet_id)?.picks == facts.cargo_row(before, id, pallet_id)?.picks
  }

  require facts.is_cargo_cleared(before, id, market_id)
  claim facts.is_cargo_cleared(after, id, market_id)
}
