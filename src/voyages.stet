// What an officer does about a whole consignment that's at sea.
import calls { Seen }
import time { Date }
import server/backend { Tx, User }
import ../share/dates
import ./calendar
import ./cargo { Move }
import ./ledger { Ledger }
import ./pallets { Position, Risk }
import ./records { Consignment, Name, Pallet, Reason }
import ./state { State }
import ./statements

export mutation follow_up(
  user: User,
  edit db: State,
  edit tx: Tx,
  seen: Seen<Risk>,
  reason: Reason,
) {
  id = seen.value.id
  consignment = cargo.departed(db, user, id)
  (book, pallets) = (Ledger(db, user), cargo.pallets_in(db, id, consignment))
  seen.check_unchanged(cargo.risk(db, book, id, pallets))
  at_risk = pallets.filter(((_, pallet)) => book.status(pallet) is :at_risk)
  if at_risk.is_empty() { fail calls.invalid("None of its pallets is at risk.") }

  moves = at_risk.map(((pallet_id, pallet)) => Move {
    id: pallet_id,
    pallet: Pallet { ..pallet, follow_up: book.waits_against(pallet) },
    note: "Followed up: “{reason}”",
  })

  cargo.save(edit db, edit tx, id, "Followed up {cargo.labels(moves)}: “{reason}”", moves)
}

pub data Diversion { market_id: Text, buyer: Name, arrives_on: Date, reason: Reason }

export mutation divert(
  user: User,
  edit db: State,
  edit tx: Tx,
  seen: Seen<Position>,
  diversion: Diversion,
) {
  Diversion { market_id, buyer, arrives_on, reason } = diversion
  id = seen.value.id
  was = cargo.departed(db, user, id)
  if calendar.day_of(tx.now) > was.arrives_on {
    fail calls.invalid(
      "{was.reference} arrived on {dates.long(was.arrives_on)}, so it can't be diverted."
    )
  }

  market = db.markets.get(market_id) else fail calls.invalid("Choose a market.", field: "market_id")
  if market_id == was.market_id {
    fail calls.invalid("It's already headed for {market.name}.", field: "market_id")
  }

  (book, pallets) = (Ledger(db, user), cargo.pallets_in(db, id, was))
  cargo.check_is_cleared(db, book, was, pallets, market)
  seen.check_unchanged(cargo.position(db, book, id, pallets))

  // A follow-up was about the old market's waits, so it doesn't carry over.
  route: Text = "from {db.market_name(was.market_id)} to {market.name}"
  moves = pallets.map(((pallet_id, pallet)) => Move {
    id: pallet_id,
    pallet: Pallet { ..pallet, market_id, follow_up: [] },
    note: "Diverted with {was.reference} {route}: “{reason}”",
  })

  note: Text = "Diverted {route}, for {buyer}, arriving on {dates.long(arrives_on)}: “{reason}”"
  cargo.save(edit db, edit tx, id, note, moves)
  diverted = Consignment { ..was, market_id, buyer, arrives_on }
  db.consignments.put(id, diverted)
  statements.issue(edit db, edit tx, id, diverted, pallets)
}
