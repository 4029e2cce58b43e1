// What's shown of a consignment beside one of its pallets.
import fields
import time { Date }
import server/backend { User }
import ./access
import ./facts
import ./records { Pallet }
import ./state { State }

pub data Passage { id: Text, reference: Text, vessel: Text, arrives_on: Date }

pub Passage is fields.Fields

// For a grower, this is always none.
pub fn of(db: State, user: User, pallet: Pallet) -> Passage? {
  claim facts.is_passage(db, user, pallet, result)

  if not access.sees_consignments(user) { return none }
  id = try pallet.consignment_id
  saved = db.consignment(id)
  Passage { id, reference: saved.reference, vessel: saved.vessel, arrives_on: saved.arrives_on }
}
