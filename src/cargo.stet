// The pallets in a consignment, and the checks that come before a step on all of them.
import calls
import server/backend { User }
import ./access
import ./facts
import ./history
import ./ledger { Ledger }
import ./records { Consignment, Market, Pallet }
import ./refusals
import ./state { State }

// Each pallet comes with its id.
pub fn pallets_in(db: State, id: Text, consignment: Consignment) -> List<(Text, Pallet)> {
  claim facts.is_cargo(db, id, result)
  claim every (_, pallet) in result { consignment.carries(pallet.market_id, pallet.stage) }

  pallets = db.pallets_in(id)
  if not pallets.all(((_, pallet)) => consignment.carries(pallet.market_id, pallet.stage)) {
    panic("a pallet goes where its consignment does")
  }

  pallets
}

// The names of the markets that the whole load is cleared for. An empty one has none.
pub fn open_markets(book: Ledger, id: Text, pallets: [(Text, Pallet)]) -> List<Text> {
  proved require facts.is_cargo(book.db, id, pallets) and facts.is_staff(book.user)
  claim facts.are_open_to_cargo(book.db, id, result)

  var names = List<Text>()
  for market_id, market in book.markets {
    invariant every name: Text {
      names.has(name) == any done: Text {
        not _rest.has(done)
          and book.db.markets.row(done)?.name == name
          and facts.is_cargo_cleared(book.db, id, done)
      }
    }

    is_open = are_cleared(book, pallets, market)
    prove is_open == facts.is_cargo_cleared(book.db, id, market_id)
    if is_open { names.push(market.name) }
  }

  names
}

fn are_cleared(book: Ledger, pallets: [(Text, Pallet)], market: Market) -> Bool {
  proved require facts.is_staff(book.user)
  claim result
    == (not pallets.is_empty()
      and every (_, pallet) in pallets { facts.is_cleared(book.db, pallet.picks, market) })

  not pallets.is_empty()
    and pallets.all(((_, pallet)) => book.breaches(pallet.picks, market).is_empty())
}

// ## Checks

pub fn check_is_loading(consignment: Consignment) {
  if consignment.phase is :departed {
    fail calls.invalid("{consignment.reference} has already departed.")
  }
}

// Returns the consignment, for an officer to act on after its departure.
pub fn departed(db: State, user: User, id: Str) -> Consignment {
  access.permit(user, :manage)
  consignment = access.consignment(db, user, id)
  if consignment.phase is :loading {
    fail calls.invalid("{consignment.reference} hasn't departed.")
  }

  consignment
}

// Returns the consignment's pallets, if there are some and all are cleared for that market.
pub fn cleared_for(
  db: State,
  book: Ledger,
  id: Text,
  consignment: Consignment,
  market_id: Text,
) -> List<(Text, Pallet)> {
  proved require identical(db, book.db) and facts.is_staff(book.user)
  claim succeeds == facts.is_cargo_cleared(db, id, market_id)
  claim if succeeds { facts.is_cargo(db, id, result) }
  claim if succeeds {
    every (_, pallet) in result { consignment.carries(pallet.market_id, pallet.stage) }
  }

  (pallets, market) = (pallets_in(db, id, consignment), db.market(market_id))
  if pallets.is_empty() {
    fail calls.invalid("{consignment.reference} has no pallets.")
  }

  refusals.fail_if_any(
    pallets.filter_map(((_, pallet)) => refusals.why_not_cleared_in_brief(db, book, pallet, market))
  )
  pallets
}

// ## For the claims

// The consignment's history has grown, and so has that of each pallet in it.
pub spec fn is_in_each_history(before: State, after: State, id: Text) -> Bool {
  history.has_grown(before, after, id) and every pallet_id: Text {
    if facts.cargo_row(before, id, pallet_id) is not none {
      history.has_grown(before, after, pallet_id)
    }
  }
}

// Moving a load does nothing to its clearances.
pub proof fn stays_cleared(before: State, after: State, id: Text, market_id: Text) {
  require identical(after.sprays, before.sprays) and identical(after.markets, before.markets)
  require every pallet_id: Text {
    facts.cargo_row(after, id, pallet_id)?.picks == facts.cargo_row(before, id, pallet_id)?.picks
  }

  require facts.is_cargo_cleared(before, id, market_id)
  claim facts.is_cargo_cleared(after, id, market_id)
}
