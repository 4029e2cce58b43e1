// Why a pallet can't go somewhere, whether by itself or with others.
import calls
import ./facts
import ./ledger { Breach, Ledger }
import ./records { Market, Pallet }
import ./state { State }

// This is none if the pallet is in store and in no consignment.
pub fn why_not_free(db: State, pallet: Pallet) -> Text? {
  claim (result is none) == (pallet.stage is :in_store and pallet.consignment_id is none)

  match pallet.stage {
    :in_store => "{pallet.label} is loaded in {db.reference_of(try pallet.consignment_id)}."
    :shipped => "{pallet.label} has already shipped."
    :cancelled => "{pallet.label} has been cancelled."
  }
}

// Why a pallet that's sent by itself isn't cleared for where it's headed.
pub fn why_not_cleared_in_full(db: State, book: Ledger, pallet: Pallet) -> Text {
  sprays = Set.of(book.holding(pallet).map(breach => title_of(db, breach))).into_list()
  not_cleared(pallet, book.destination(pallet), sprays.join(" and "))
}

// The short form of that, for a message that can be about 500 pallets. It counts the other sprays,
// and is none if the pallet is cleared for the market.
pub fn why_not_cleared_in_brief(db: State, book: Ledger, pallet: Pallet, market: Market) -> Text? {
  claim (result is none) == facts.looks_cleared(book.db, book.user, pallet.picks, market)

  breaches = book.breaches(pallet.picks, market)
  first = title_of(db, try breaches.first())
  others = Set.of(breaches.map(it => copy it.spray.id)).size - 1
  if others == 0 { return not_cleared(pallet, market, first) }
  not_cleared(pallet, market, "{first} and {others.with_noun("other spray", "other sprays")}")
}

fn not_cleared(pallet: Pallet, market: Market, sprays: Str) -> Text {
  "{pallet.label} isn't cleared for {market.name}, because of {sprays}."
}

fn title_of(db: State, breach: Breach) -> Text {
  db.spray_title(breach.pick.block_id, breach.spray)
}

pub fn fail_if_any(reasons: [Text]) {
  if not reasons.is_empty() { fail calls.invalid(reasons.join(" ")) }
}
