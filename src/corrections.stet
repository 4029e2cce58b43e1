// What only an officer does to a pallet. Each needs a reason, which goes in the pallet's history.
import calls { Edit, Seen }
import server/backend { Tx, User }
import ../share/decisions { Decision }
import ./access
import ./calendar
import ./history
import ./ledger { Ledger }
import ./packing { Contents }
import ./pallets { Position }
import ./records { Pallet, Reason }
import ./state { State }

export mutation correct(
  user: User,
  edit db: State,
  edit tx: Tx,
  id: Text,
  change: Edit<Contents>,
  reason: Reason,
) -> Contents {
  // A shipped pallet that's corrected and isn't cleared comes back on the hold list.
  claim if succeeds {
    db.pallets.row(id) is some(saved) and saved.followed_up.is_empty()
  }

  access.permit(user, :manage)
  pallet = access.pallet(db, user, id)
  wanted = change.over(packing.contents(pallet))
  packing.check_label_is_free(db, id, wanted.label)
  picks = packing.checked_picks(db, wanted.picks, calendar.day_of(pallet.recorded.at))
  if wanted.label == pallet.label and picks == pallet.picks {
    fail calls.invalid("Nothing has been changed.")
  }

  // A follow-up was about the pallet as it was recorded then, so it doesn't carry over.
  corrected = Pallet { ..pallet, label: wanted.label, picks, followed_up: [] }
  text: Text = "Corrected to {corrected.label}, with {packing.describe(db, picks)}: “{reason}”"
  history.add(edit db, edit tx, id, text)
  db.pallets.put(id, corrected)
  packing.contents(corrected)
}

export mutation decide(
  user: User,
  edit db: State,
  edit tx: Tx,
  seen: Seen<Position>,
  decision: Decision,
  reason: Reason,
) {
  spec was = (old db).pallets.row(seen.value.id)

  // A follow-up covers only the sprays that the officer saw, and only a pallet that has shipped.
  claim if succeeds and decision is :follow_up {
    was?.stage is some(:shipped)
      and db.pallets.row(seen.value.id)?.followed_up == seen.value.spray_ids
  }

  // Cancelling can't take a pallet that has shipped off the hold list.
  claim if succeeds and decision is :cancel { was?.stage is some(:in_store) }

  access.permit(user, :manage)
  (id, book) = (seen.value.id, Ledger(db, user))
  var pallet = access.pallet(db, user, id)
  position = pallets.position(db, book, id, pallet)
  seen.check_unchanged(position)
  standing = book.status(pallet)
  if not decisions.applies(decision, standing) {
    fail calls.invalid("That can't be done to a pallet whose status is “{standing.title}”.")
  }

  match decision {
    :cancel => pallet.stage = :cancelled
    :follow_up => pallet.followed_up = position.spray_ids
    :return_to_store => {
      pallet.stage = :in_store
      pallet.followed_up = []
    }
  }

  history.add(edit db, edit tx, id, "{decision.done}: “{reason}”")
  db.pallets.put(id, pallet)
}
