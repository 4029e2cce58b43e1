// Putting right a spray that was logged by mistake. Striking one out can release a hold, so a
// grower can only ask, and an officer decides.
import calls { Seen }
import server/backend { Tx, User }
import server/private_rows { Private }
import ./access
import ./facts
import ./history
import ./records { Reason, Remark, Spray }
import ./sprays { Mark }
import ./state { State }

pub data Queried { key id: Text, block_id: Text, spray: Text, remark: history.Line }

// The sprays that are waiting for an officer's decision.
export query waiting(user: User, db: State) -> List<Queried> {
  access.permit(user, :manage)
  var found = List<Queried>()
  for block_id in db.blocks.all().keys() {
    for spray in access.diary(db, user, block_id) {
      :queried(asked) = spray.standing else continue
      remark = history.line(db, asked.reason, asked.stamp)
      found.push(Queried { id: spray.id, block_id, spray: db.spray_title(block_id, spray), remark })
    }
  }

  found
}

export mutation report_mistake(
  user: User,
  edit db: State,
  edit tx: Tx,
  block_id: Text,
  id: Text,
  reason: Reason,
) {
  access.permit(user, :spray)
  spray = counted_spray(db, user, block_id, id)
  if spray.standing is not :logged { fail calls.invalid("That spray has already been reported.") }
  remark = Remark { reason, stamp: history.stamp(tx) }
  db.sprays.put((block_id, id), Private(block_id, spray.with_standing(:queried(remark))))
}

// The other steps can each follow only one mark. This can follow three, so it asks which was seen.
export mutation strike_out(
  user: User,
  edit db: State,
  edit tx: Tx,
  block_id: Text,
  id: Text,
  seen: Seen<Mark>,
  reason: Reason,
) {
  // No other spray is struck out, and nor is one with a remark that the officer wasn't shown.
  claim if succeeds {
    db.sprays.differs_only_at((old db).sprays, (block_id, id))
      and facts.saved_spray(old db, block_id, (block_id, id)) is some(was)
      and sprays.mark_of(was.standing) == seen.value
  }

  access.permit(user, :manage)
  spray = counted_spray(db, user, block_id, id)
  seen.check_unchanged(sprays.mark_of(spray.standing))
  remark = Remark { reason, stamp: history.stamp(tx) }
  db.sprays.put((block_id, id), Private(block_id, spray.with_standing(:struck_out(remark))))
}

export mutation uphold(
  user: User,
  edit db: State,
  edit tx: Tx,
  block_id: Text,
  id: Text,
  reason: Reason,
) {
  access.permit(user, :manage)
  spray = counted_spray(db, user, block_id, id)
  if spray.standing is not :queried(_) {
    fail calls.invalid("That spray isn't waiting for a decision.")
  }

  remark = Remark { reason, stamp: history.stamp(tx) }
  db.sprays.put((block_id, id), Private(block_id, spray.with_standing(:upheld(remark))))
}

fn counted_spray(db: State, user: User, block_id: Str, id: Str) -> Spray {
  spray = access.spray(db, user, block_id, id)
  if spray.standing is :struck_out(_) {
    fail calls.invalid("That spray has already been struck out.")
  }

  spray
}
