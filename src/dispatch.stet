// Sending a pallet on its way. There's no way round a hold here, whoever is asking.
import calls { Seen }
import server/backend { Tx, User }
import ./access
import ./history
import ./ledger { Ledger }
import ./pallets { Position }
import ./records { Pallet }
import ./rules
import ./state { State }

export mutation ship(user: User, edit db: State, edit tx: Tx, seen: Seen<Position>) {
  id = seen.value.id
  pallet = pallet_in_store(db, user, id)
  book = Ledger(db, user)
  if not rules.is_cleared(db, pallet) { fail calls.invalid(why_not_cleared(db, book, pallet)) }
  seen.check_unchanged(pallets.position(db, book, id, pallet))

  history.add(edit db, edit tx, id, "Shipped to {book.destination(pallet).name}.")
  db.pallets.put(id, Pallet { ..pallet, stage: :shipped })
}

export mutation redirect(
  user: User,
  edit db: State,
  edit tx: Tx,
  seen: Seen<Position>,
  market_id: Text,
) {
  id = seen.value.id
  pallet = pallet_in_store(db, user, id)
  book = Ledger(db, user)
  market = db.markets.get(market_id) else fail calls.invalid("Choose a market.")
  redirected = Pallet { ..pallet, market_id }
  if not rules.is_cleared(db, redirected) {
    fail calls.invalid(why_not_cleared(db, book, redirected))
  }

  seen.check_unchanged(pallets.position(db, book, id, pallet))
  if redirected == pallet { return }

  aside = if book.status(pallet) is :held { ", where it was on hold," } else { "" }
  history.add(
    edit db,
    edit tx,
    id,
    "Redirected from {book.destination(pallet).name}{aside} to {market.name}.",
  )
  db.pallets.put(id, redirected)
}

fn pallet_in_store(db: State, user: User, id: Str) -> Pallet {
  pallet = access.pallet(db, user, id)
  match pallet.stage {
    :in_store => pallet
    :shipped => fail calls.invalid("{pallet.label} has already shipped.")
    :cancelled => fail calls.invalid("{pallet.label} has been cancelled.")
  }
}

fn why_not_cleared(db: State, book: Ledger, pallet: Pallet) -> Text {
  causes = book.holding(pallet).map(breach => db.spray_title(breach.pick.block_id, breach.spray))
  reason = Set.of(causes).into_list().join(" and ")
  "{pallet.label} isn't cleared for {book.destination(pallet).name}, because of {reason}."
}
