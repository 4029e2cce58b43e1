// Opening a consignment, and editing its details.
import calls { Edit }
import time { Date }
import server/backend { Tx, User }
import ../share/dates
import ../share/phases { Phase }
import ./access
import ./history
import ./records { Consignment, Label, Name }
import ./state { State }

// A consignment, as its form edits it.
pub data Booking { reference: Label, market_id: Text, buyer: Name, vessel: Name, arrives_on: Date }

pub fn booking_of(consignment: Consignment) -> Booking {
  Booking {
    reference: consignment.reference,
    market_id: consignment.market_id,
    buyer: consignment.buyer,
    vessel: consignment.vessel,
    arrives_on: consignment.arrives_on,
  }
}

export mutation open(user: User, edit db: State, edit tx: Tx, booking: Booking) -> Text {
  access.permit(user, :pack)
  id = tx.new_id()
  consignment = checked(db, id, booking, :loading)
  market = db.market_name(booking.market_id)
  text: Text = "Opened as {booking.reference} for {market}, to {booking.buyer} on the {booking.vessel}, arriving on {dates.long(booking.arrives_on)}."
  history.add(edit db, edit tx, id, text)
  db.consignments.insert(id, consignment)
  id
}

export mutation update(
  user: User,
  edit db: State,
  edit tx: Tx,
  id: Text,
  change: Edit<Booking>,
) -> Booking {
  saved = access.consignment(db, user, id)
  if saved.phase is :departed { access.permit(user, :manage) }
  before = booking_of(saved)
  wanted = change.over(before)
  if wanted == before { return before }

  if saved.phase is :departed
      and (wanted.reference != before.reference or wanted.market_id != before.market_id) {
    fail calls.invalid("Its reference and market can't be edited once it has departed.")
  }

  if wanted.market_id != before.market_id and not db.pallets_in(id).is_empty() {
    fail calls.invalid("Unload its pallets before you change its market.", field: "market_id")
  }

  consignment = checked(db, id, wanted, saved.phase)
  history.add(edit db, edit tx, id, describe_change(db, before, wanted))
  db.consignments.put(id, consignment)
  wanted
}

fn checked(db: State, id: Str, booking: Booking, phase: Phase) -> Consignment {
  Booking { reference, market_id, buyer, vessel, arrives_on } = booking
  if db.consignments.find(it => it.reference, records.label_key(reference))
        is some((other_id, other))
      and other_id != id {
    fail calls.invalid("There's already a consignment {other.reference}.", field: "reference")
  }

  if not db.markets.has(market_id) { fail calls.invalid("Choose a market.", field: "market_id") }
  Consignment { reference, market_id, buyer, vessel, arrives_on, phase }
}

fn describe_change(db: State, before: Booking, after: Booking) -> Text {
  details: List<(Text, Text, Text)> = [
    ("reference", before.reference, after.reference),
    ("market", db.market_name(before.market_id), db.market_name(after.market_id)),
    ("buyer", before.buyer, after.buyer),
    ("vessel", before.vessel, after.vessel),
    ("arrival date", dates.long(before.arrives_on), dates.long(after.arrives_on)),
  ]

  changes = details.filter(it => it.1 != it.2).map(it => Text("the {it.0} from {it.1} to {it.2}"))
  "Changed {changes.join("; ")}."
}
