// What the screens show about consignments.
import fields
import time { Date }
import server/backend { User }
import ./access
import ./booking { Booking }
import ./facts
import ./history
import ./records { Consignment }
import ./state { State }

pub data ConsignmentRow {
  key id: Text,
  reference: Text,
  market: Text,
  buyer: Text,
  vessel: Text,
  arrives_on: Date,
}

pub ConsignmentRow is fields.Fields

// The newest comes first.
export query list(user: User, db: State) -> List<ConsignmentRow> {
  claim succeeds == facts.is_staff(user)

  access.permit(user, :pack)
  db.consignments.all()
    .reversed()
    .to_list()
    .map(((id, consignment)) => row_for(db, id, consignment))
}

fn row_for(db: State, id: Str, consignment: Consignment) -> ConsignmentRow {
  ConsignmentRow {
    id,
    reference: consignment.reference,
    market: db.market_name(consignment.market_id),
    buyer: consignment.buyer,
    vessel: consignment.vessel,
    arrives_on: consignment.arrives_on,
  }
}

pub data ConsignmentPage { id: Text, booking: Booking, market: Text, history: List<history.Line> }

export query one(user: User, db: State, id: Text) -> ConsignmentPage {
  claim succeeds == (facts.is_staff(user) and db.consignments.row(id) is not none)

  consignment = access.consignment(db, user, id)
  ConsignmentPage {
    id,
    booking: booking.booking_of(consignment),
    market: db.market_name(consignment.market_id),
    history: history.newest_first(db, id),
  }
}
