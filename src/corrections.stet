// What only an officer does to a pallet. Each needs a reason, which goes in the pallet's history.
import calls { Edit, Seen }
import server/backend { Tx, User }
import ../share/decisions { Decision }
import ../share/status { Status }
import ./access
import ./calendar
import ./facts
import ./ledger { Ledger }
import ./moves { Move }
import ./pallet_contents { Contents }
import ./positions { Position, Risk }
import ./records { Pallet, Reason }
import ./refusals
import ./state { State }

// `corrections_seen` is how many the pallet had when the form was opened.
export mutation correct(
  user: User,
  edit db: State,
  edit tx: Tx,
  id: Text,
  corrections_seen: Int,
  change: Edit<Contents>,
  reason: Reason,
) -> Contents {
  // Nobody has corrected the pallet since the officer saw it. It gets the label and the fruit that
  // they entered, and no other pallet changes.
  claim if succeeds {
    (old db).pallets.row(id) is some(was)
      and was.corrections == corrections_seen
      and change.over(pallet_contents.of(was)) returns entered
      and db.pallets.row(id) is some(saved)
      and is_corrected_to(was, entered, saved)
      and db.pallets.differs_only_at((old db).pallets, id)
  }

  // A shipped pallet that's corrected and isn't cleared comes back on the hold list.
  claim if succeeds {
    db.pallets.row(id) is some(saved) and saved.follow_up.is_empty()
  }

  access.permit(user, :manage)
  pallet = access.pallet(db, user, id)
  if pallet.corrections != corrections_seen {
    fail calls.invalid(
      "This pallet has been corrected since you opened the form, so nothing was saved. Start again from the pallet as it now stands."
    )
  }

  wanted = change.over(pallet_contents.of(pallet))
  pallet_contents.check_label_is_free(db, id, wanted.label)
  picks = pallet_contents.checked_picks(db, wanted.picks, calendar.day_of(pallet.recorded.at))
  if wanted.label == pallet.label and picks == pallet.picks {
    fail calls.invalid("Nothing has been changed.")
  }

  // A follow-up was about the pallet as it was recorded then, so it doesn't carry over.
  corrected = Pallet {
    ..pallet,
    label: wanted.label,
    picks,
    follow_up: [],
    corrections: pallet.corrections + 1,
  }

  note: Text =
    "Corrected to {corrected.label}, with {pallet_contents.describe(db, picks)}: “{reason}”"
  moves.save_one(edit db, edit tx, pallet, Move { id, pallet: corrected, note })
  pallet_contents.of(corrected)
}

spec fn is_corrected_to(was: Pallet, entered: Contents, saved: Pallet) -> Bool {
  pallet_contents.are_as_entered(saved.picks, entered.picks)
    and saved == Pallet {
      ..was,
      label: entered.label,
      picks: saved.picks,
      follow_up: saved.follow_up,
      corrections: saved.corrections,
    }
}

export mutation decide(
  user: User,
  edit db: State,
  edit tx: Tx,
  seen: Seen<Position>,
  decision: Decision,
  reason: Reason,
) {
  spec was = (old db).pallets.row(seen.value.id)

  // Cancelling can't take a pallet that has shipped off the hold list.
  claim if succeeds and decision is :cancel { was?.stage is some(:in_store) }

  access.permit(user, :manage)
  (id, book) = (seen.value.id, Ledger(db, user))
  saved = access.pallet(db, user, id)
  seen.check_unchanged(positions.of_pallet(db, book, id, saved))
  standing = book.status(saved)
  if not decisions.applies(decision, standing) { fail wrong_status(standing) }
  if decision is :cancel and refusals.why_not_free(db, saved) is some(why) {
    fail calls.invalid(why)
  }

  var pallet = copy saved
  match decision {
    :cancel => pallet.stage = :cancelled
    :return_to_store => {
      pallet.stage = :in_store
      pallet.follow_up = []
      pallet.consignment_id = none
    }
  }

  aside = saved.consignment_id.map(it => Text(", and taken out of {db.reference_of(it)}")) else ""
  note: Text = "{decision.done}{aside}: “{reason}”"
  moves.save_one(edit db, edit tx, saved, Move { id, pallet, note })
}

export mutation follow_up(
  user: User,
  edit db: State,
  edit tx: Tx,
  seen: Seen<Risk>,
  reason: Reason,
) {
  // A follow-up is of a pallet that has shipped. It replaces any earlier one with just the sprays
  // and the waits that the officer saw, and those are the ones in force.
  claim if succeeds {
    (old db).pallets.row(seen.value.id) is some(was)
      and was.stage is :shipped
      and db.pallets.row(seen.value.id) == Pallet { ..was, follow_up: seen.value.waits }
      and facts.are_waits_against(old db, user, was, seen.value.waits)
  }

  access.permit(user, :manage)
  (id, book) = (seen.value.id, Ledger(db, user))
  pallet = access.pallet(db, user, id)
  risk = positions.risk_of_pallet(db, book, id, pallet)
  seen.check_unchanged(risk)
  standing = book.status(pallet)
  if standing is not :at_risk { fail wrong_status(standing) }

  moves.save_one(edit db, edit tx, pallet, moves.follow_up(id, pallet, risk.waits, reason))
}

fn wrong_status(standing: Status) -> calls.CallError {
  calls.invalid("That can't be done to a pallet whose status is “{standing.title}”.")
}
