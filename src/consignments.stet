// What the screens show about consignments.
import fields
import time { Date }
import server/backend { User }
import ../share/phases { Phase }
import ../share/status { Status }
import ./access
import ./booking { Booking }
import ./cargo
import ./facts
import ./history
import ./ledger { Ledger }
import ./picking { Cause }
import ./positions { Position, Risk }
import ./records { Consignment, Market, Pallet }
import ./state { State }
import ./statements { StatementRow }

pub data ConsignmentRow {
  key id: Text,
  reference: Text,
  phase: Phase,
  market: Text,
  buyer: Text,
  vessel: Text,
  arrives_on: Date,
  pallets: Int,

  // How many of them are held or at risk.
  on_hold_list: Int,
}

pub ConsignmentRow is fields.Fields

// The newest comes first.
export query list(user: User, db: State) -> List<ConsignmentRow> {
  claim succeeds == facts.is_staff(user)

  access.permit(user, :pack)
  book = Ledger(db, user)
  db.consignments.all()
    .reversed()
    .to_list()
    .map(((id, consignment)) => row_for(db, book, id, consignment))
}

fn row_for(db: State, book: Ledger, id: Text, consignment: Consignment) -> ConsignmentRow {
  pallets = db.pallets_in(id)
  ConsignmentRow {
    id,
    reference: consignment.reference,
    phase: consignment.phase,
    market: db.market_name(consignment.market_id),
    buyer: consignment.buyer,
    vessel: consignment.vessel,
    arrives_on: consignment.arrives_on,
    pallets: pallets.size,
    on_hold_list: pallets.count(((_, pallet)) => book.status(pallet).is_held_or_at_risk()),
  }
}

// `name` gives the reference and the market.
pub data LoadChoice { key id: Text, market_id: Text, name: Text }

// The consignments that pallets can be loaded into, newest first.
export query choices(user: User, db: State) -> List<LoadChoice> {
  claim succeeds == facts.is_staff(user)

  access.permit(user, :pack)
  db.consignments.all()
    .reversed()
    .to_list()
    .filter(((_, it)) => it.phase is :loading)
    .map(((id, it)) => LoadChoice {
      id,
      market_id: it.market_id,
      name: "{it.reference}, for {db.market_name(it.market_id)}",
    })
}

pub data CargoRow { key id: Text, label: Text, status: Status }

pub CargoRow is fields.Fields

// A spray that counts against some of the load.
pub data SprayAgainst { key id: Text, block_id: Text, block: Text, cause: Cause }

pub data ConsignmentPage {
  id: Text,
  position: Position,
  risk: Risk,
  phase: Phase,
  booking: Booking,
  market: Text,
  pallets: List<CargoRow>,
  sprays: List<SprayAgainst>,
  open_markets: List<Text>,
  statements: List<StatementRow>,
  history: List<history.Line>,
}

export query one(user: User, db: State, id: Text) -> ConsignmentPage {
  claim succeeds == (facts.is_staff(user) and db.consignments.row(id) is not none)

  // It has each of the consignment's pallets and no other, with its true status.
  claim if succeeds {
    every pallet_id: Text {
      if facts.cargo_row(db, id, pallet_id) is not none {
        any row in result.pallets { row.id == pallet_id }
      }
    }
  }

  claim if succeeds {
    every row in result.pallets {
      facts.cargo_row(db, id, row.id) is some(pallet)
        and row.label == pallet.label
        and row.status == facts.status(db, user, pallet)
    }
  }

  claim if succeeds { facts.are_open_to_cargo(db, id, result.open_markets) }
  claim if succeeds {
    every row in result.statements { statements.is_truly_marked(db, id, row) }
  }

  consignment = access.consignment(db, user, id)
  (book, pallets) = (Ledger(db, user), db.pallets_in(id))
  (market, risk) =
    (db.market(consignment.market_id), positions.risk_of_cargo(db, book, id, pallets))
  ConsignmentPage {
    id,
    position: risk.position(),
    risk,
    phase: consignment.phase,
    booking: booking.booking_of(consignment),
    market: market.name,
    pallets: pallets.map(((pallet_id, it)) => CargoRow {
      id: pallet_id,
      label: it.label,
      status: book.status(it),
    }),
    sprays: sprays_against(db, book, pallets, market),
    open_markets: cargo.open_markets(book, id, pallets),
    statements: statements.rows(db, book, id),
    history: history.newest_first(db, id),
  }
}

fn sprays_against(
  db: State,
  book: Ledger,
  pallets: [(Text, Pallet)],
  market: Market,
) -> List<SprayAgainst> {
  var found = Map<Text, SprayAgainst>()
  for pick in Set.of(pallets.flat_map(((_, pallet)) => copy pallet.picks)) {
    for breach in book.breaches([pick], market) {
      if found.has(breach.spray.id) { continue }
      found[breach.spray.id] = SprayAgainst {
        id: breach.spray.id,
        block_id: pick.block_id,
        block: db.block_title(pick.block_id),
        cause: picking.cause_of(db, breach.spray, market),
      }
    }
  }

  found.values()
}
