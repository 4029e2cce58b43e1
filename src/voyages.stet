// What an officer does about a whole consignment that's at sea.
import calls { Seen }
import time { Date }
import server/backend { Tx, User }
import ../share/dates
import ./calendar
import ./cargo
import ./facts
import ./history
import ./ledger { Ledger }
import ./moves { Move }
import ./positions { Position, Risk }
import ./records { Consignment, Name, Pallet, Reason }
import ./state { State }
import ./statements

export mutation follow_up(
  user: User,
  edit db: State,
  edit tx: Tx,
  seen: Seen<Risk>,
  reason: Reason,
) {
  claim if succeeds {
    history.is_current(old db, seen.value.id, seen.value.revision)
  }

  // Each pallet that's at risk gets just the sprays and waits against it, all of which the officer
  // saw. No other changes.
  claim if succeeds {
    every pallet_id: Text {
      if facts.cargo_row(old db, seen.value.id, pallet_id) is some(was)
          and facts.status(old db, user, was) is some(:at_risk) {
        db.pallets.row(pallet_id) is some(saved)
          and saved == Pallet { ..was, follow_up: saved.follow_up }
          and facts.are_waits_against(old db, user, was, saved.follow_up)
          and every wait in saved.follow_up { seen.value.waits.has(wait) }
      } else {
        db.pallets.row(pallet_id) == (old db).pallets.row(pallet_id)
      }
    }
  }

  id = seen.value.id
  consignment = cargo.departed(db, user, id)
  (book, pallets) = (Ledger(db, user), cargo.pallets_in(db, id, consignment))
  seen.check_unchanged(positions.risk_of_cargo(db, book, id, pallets))
  at_risk = pallets.filter(((_, pallet)) => book.status(pallet) is :at_risk)
  if at_risk.is_empty() { fail calls.invalid("None of its pallets is at risk.") }

  planned = at_risk.map(
    ((pallet_id, pallet)) => moves.follow_up(pallet_id, pallet, book.waits_against(pallet), reason)
  )
  moves.save_all(edit db, edit tx, id, "Followed up {moves.labels(planned)}: “{reason}”", planned)
}

pub data Diversion { market_id: Text, buyer: Name, arrives_on: Date, reason: Reason }

export mutation divert(
  user: User,
  edit db: State,
  edit tx: Tx,
  seen: Seen<Position>,
  diversion: Diversion,
) {
  claim if succeeds {
    facts.is_cargo_cleared(old db, seen.value.id, diversion.market_id)
      and history.is_current(old db, seen.value.id, seen.value.revision)
      and db.consignments.row(seen.value.id)?.market_id == diversion.market_id
      and facts.is_issued(old db, db, seen.value.id)
  }

  // Each of its pallets heads there, with no follow-up, and no other changes.
  claim if succeeds {
    every pallet_id: Text {
      match facts.cargo_row(old db, seen.value.id, pallet_id) {
        some(pallet) => db.pallets.row(pallet_id)
          == Pallet { ..pallet, market_id: diversion.market_id, follow_up: [] }
        none => db.pallets.row(pallet_id) == (old db).pallets.row(pallet_id)
      }
    }
  }

  claim if succeeds {
    facts.is_cargo_cleared(db, seen.value.id, diversion.market_id)
  }

  claim if succeeds { cargo.is_in_each_history(old db, db, seen.value.id) }

  Diversion { market_id, buyer, arrives_on, reason } = diversion
  id = seen.value.id
  was = cargo.departed(db, user, id)
  if calendar.day_of(tx.now) > was.arrives_on {
    fail calls.invalid(
      "{was.reference} arrived on {dates.long(was.arrives_on)}, so it can't be diverted."
    )
  }

  market = db.markets.get(market_id) else fail calls.invalid("Choose a market.", field: "market_id")
  if market_id == was.market_id {
    fail calls.invalid("It's already headed for {market.name}.", field: "market_id")
  }

  book = Ledger(db, user)
  pallets = cargo.cleared_for(db, book, id, was, market_id)
  seen.check_unchanged(positions.of_cargo(db, book, id, pallets))

  // A follow-up was about the old market's waits, so it doesn't carry over.
  route: Text = "from {db.market_name(was.market_id)} to {market.name}"
  planned = pallets.map(((pallet_id, pallet)) => Move {
    id: pallet_id,
    pallet: Pallet { ..pallet, market_id, follow_up: [] },
    note: "Diverted with {was.reference} {route}: “{reason}”",
  })

  note: Text = "Diverted {route}, for {buyer}, arriving on {dates.long(arrives_on)}: “{reason}”"
  moves.save_all(edit db, edit tx, id, note, planned)
  diverted = Consignment { ..was, market_id, buyer, arrives_on }
  db.consignments.put(id, diverted)
  statements.issue(edit db, edit tx, id, diverted, pallets)
  proof cargo.stays_cleared(old db, db, id, market_id)
}
