// What the screens show about consignments.
import fields
import time { Date }
import server/backend { User }
import ../share/phases { Phase }
import ../share/status { Status }
import ./access
import ./blocks { Choice }
import ./booking { Booking }
import ./cargo
import ./facts
import ./history
import ./ledger { Ledger }
import ./pallets { Position }
import ./records { Consignment, Pallet }
import ./state { State }
import ./statements { StatementRow }

pub data ConsignmentRow {
  key id: Text,
  reference: Text,
  phase: Phase,
  market: Text,
  buyer: Text,
  vessel: Text,
  arrives_on: Date,
  pallets: Int,

  // How many of them are held or at risk.
  on_hold_list: Int,
}

pub ConsignmentRow is fields.Fields

// The newest comes first.
export query list(user: User, db: State) -> List<ConsignmentRow> {
  claim succeeds == facts.is_staff(user)

  access.permit(user, :pack)
  book = Ledger(db, user)
  db.consignments.all()
    .reversed()
    .to_list()
    .map(((id, consignment)) => row_for(db, book, id, consignment))
}

fn row_for(db: State, book: Ledger, id: Text, consignment: Consignment) -> ConsignmentRow {
  pallets = db.pallets_in(id)
  ConsignmentRow {
    id,
    reference: consignment.reference,
    phase: consignment.phase,
    market: db.market_name(consignment.market_id),
    buyer: consignment.buyer,
    vessel: consignment.vessel,
    arrives_on: consignment.arrives_on,
    pallets: pallets.size,
    on_hold_list: pallets.count(((_, pallet)) => book.status(pallet).is_listed()),
  }
}

// The consignments that pallets can be loaded into, newest first.
export query choices(user: User, db: State) -> List<Choice> {
  claim succeeds == facts.is_staff(user)

  access.permit(user, :pack)
  db.consignments.all()
    .reversed()
    .to_list()
    .filter(((_, it)) => it.phase is :loading)
    .map(((id, it)) => Choice { id, name: "{it.reference}, for {db.market_name(it.market_id)}" })
}

pub data CargoRow { key id: Text, label: Text, blocks: Text, status: Status }

pub CargoRow is fields.Fields

pub data ConsignmentPage {
  id: Text,
  position: Position,
  phase: Phase,
  booking: Booking,
  market: Text,
  pallets: List<CargoRow>,
  open_markets: List<Text>,
  statements: List<StatementRow>,
  history: List<history.Line>,
}

export query one(user: User, db: State, id: Text) -> ConsignmentPage {
  claim succeeds == (facts.is_staff(user) and db.consignments.row(id) is not none)

  consignment = access.consignment(db, user, id)
  (book, pallets) = (Ledger(db, user), db.pallets_in(id))
  ConsignmentPage {
    id,
    position: cargo.position(db, book, id, pallets),
    phase: consignment.phase,
    booking: booking.booking_of(consignment),
    market: db.market_name(consignment.market_id),
    pallets: pallets.map(((pallet_id, pallet)) => cargo_row(db, book, pallet_id, pallet)),
    open_markets: book.open_to_all(pallets),
    statements: statements.rows(db, book, id),
    history: history.newest_first(db, id),
  }
}

fn cargo_row(db: State, book: Ledger, id: Text, pallet: Pallet) -> CargoRow {
  CargoRow { id, label: pallet.label, blocks: db.blocks_in(pallet), status: book.status(pallet) }
}
