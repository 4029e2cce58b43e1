// Sending a pallet on its way. There's no way round a hold here, whoever is asking.
import calls { Seen }
import server/backend { Tx, User }
import ./access
import ./facts
import ./history
import ./ledger { Ledger }
import ./moves { Move }
import ./positions { Position }
import ./records { Pallet }
import ./refusals
import ./shipping_check
import ./state { State }

export mutation ship(user: User, edit db: State, edit tx: Tx, seen: Seen<Position>) {
  spec was = (old db).pallets.row(seen.value.id)
  spec is_ready = facts.is_staff(user)
    and was is some(saved)
    and saved.consignment_id is none
    and facts.status(old db, user, saved) is some(:cleared)
  claim if succeeds {
    is_ready
      and was is some(saved)
      and db.pallets.row(seen.value.id) == Pallet { ..saved, stage: :shipped }
  }

  // A pallet that's shown as cleared and in no consignment can be shipped, unless it has changed
  // since it was shown.
  claim if is_ready
      and seen.value.spray_ids.is_empty()
      and history.is_current(old db, seen.value.id, seen.value.revision) {
    succeeds
  }

  id = seen.value.id
  pallet = free_pallet(db, user, id)
  book = Ledger(db, user)
  check_is_cleared(db, book, pallet)
  seen.check_unchanged(positions.of_pallet(db, book, id, pallet))

  note: Text = "Shipped to {book.destination(pallet).name}."
  shipped = Pallet { ..pallet, stage: :shipped }
  moves.save_one(edit db, edit tx, pallet, Move { id, pallet: shipped, note })
}

export mutation redirect(
  user: User,
  edit db: State,
  edit tx: Tx,
  seen: Seen<Position>,
  market_id: Text,
) {
  spec was = (old db).pallets.row(seen.value.id)
  spec is_open = facts.is_staff(user)
    and was is some(saved)
    and saved.consignment_id is none
    and facts.status(old db, user, Pallet { ..saved, market_id }) is some(:cleared)
  claim if succeeds {
    is_open
      and was is some(saved)
      and db.pallets.row(seen.value.id) == Pallet { ..saved, market_id }
  }

  // A market that's open is refused only if the screen is out of date.
  claim if is_open and fails {
    fails calls.CallError(refusal) and refusal.code == "changed_elsewhere"
  }

  id = seen.value.id
  pallet = free_pallet(db, user, id)
  book = Ledger(db, user)
  market = db.markets.get(market_id) else fail calls.invalid("Choose a market.")
  redirected = Pallet { ..pallet, market_id }
  check_is_cleared(db, book, redirected)
  seen.check_unchanged(positions.of_pallet(db, book, id, pallet))
  if redirected == pallet { return }

  note: Text = "Redirected {moves.redirection(book, pallet, market)}."
  moves.save_one(edit db, edit tx, pallet, Move { id, pallet: redirected, note })
}

fn free_pallet(db: State, user: User, id: Str) -> Pallet {
  pallet = access.pallet(db, user, id)
  if refusals.why_not_free(db, pallet) is some(reason) { fail calls.invalid(reason) }
  pallet
}

fn check_is_cleared(db: State, book: Ledger, pallet: Pallet) {
  if not shipping_check.is_cleared(db, pallet) {
    fail calls.invalid(refusals.why_not_cleared_in_full(db, book, pallet))
  }
}
