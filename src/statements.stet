// Clearance statements. What one says is saved, and whether it's valid is worked out on each
// reading.
import calls { Seen }
import server/backend { Now, Tx, User }
import ./access
import ./account
import ./cargo
import ./history
import ./ledger { Ledger }
import ./pallets { Position }
import ./records { Consignment, Market, Pallet, StatedPallet, Statement }
import ./state { State }

// ## Issuing

export mutation reissue(user: User, edit db: State, edit tx: Tx, seen: Seen<Position>) {
  id = seen.value.id
  consignment = cargo.departed(db, user, id)
  (book, pallets) = (Ledger(db, user), cargo.pallets_in(db, id, consignment))
  cargo.check_is_cleared(db, book, consignment, pallets, db.market(consignment.market_id))
  seen.check_unchanged(cargo.position(db, book, id, pallets))
  issue(edit db, edit tx, id, consignment, pallets)
}

pub fn issue(
  edit db: State,
  edit tx: Tx,
  id: Text,
  consignment: Consignment,
  pallets: [(Text, Pallet)],
) {
  statement = Statement {
    reference: consignment.reference,
    market_id: consignment.market_id,
    market: db.market_name(consignment.market_id),
    buyer: consignment.buyer,
    vessel: consignment.vessel,
    issuer: account.name_of(db, tx.user_id),
    issued_at: tx.now,
    pallets: pallets.map(((pallet_id, it)) => StatedPallet {
      id: pallet_id,
      label: it.label,
      picks: it.picks,
      corrections: it.corrections,
    }),
    block_titles: block_titles(db, pallets),
  }

  number = db.statements.count_under(id) + 1
  history.add(edit db, edit tx, id, "Issued statement {number}.")
  db.statements.insert((id, number), statement)
}

fn block_titles(db: State, pallets: [(Text, Pallet)]) -> Map<Text, Text> {
  ids = Set.of(pallets.flat_map(((_, pallet)) => pallet.picks.map(it => copy it.block_id)))
  Map.of(ids.into_list(), id => (copy id, db.block_title(id)))
}

// ## Reading

// It's valid if it has no faults.
pub data StatementPage { statement: Statement, faults: List<Text>, checked_at: Moment }

export query one(user: User, now: Now, db: State, id: Text, number: Int) -> StatementPage {
  statement = access.statement(db, user, id, number)
  StatementPage {
    faults: faults(db, Ledger(db, user), id, number, statement),
    statement,
    checked_at: now,
  }
}

pub data StatementRow { key number: Int, market: Text, issued_at: Moment, is_valid: Bool }

// The latest comes first.
pub fn rows(db: State, book: Ledger, id: Text) -> List<StatementRow> {
  db.statements.all().under(id).reversed().to_list().map(((key, statement)) => StatementRow {
    number: key.1,
    market: statement.market,
    issued_at: statement.issued_at,
    is_valid: faults(db, book, id, key.1, statement).is_empty(),
  })
}

fn faults(db: State, book: Ledger, id: Text, number: Int, statement: Statement) -> List<Text> {
  latest = db.statements.count_under(id)
  if number != latest { return ["It has been replaced by statement {latest}."] }
  market = db.market(statement.market_id)
  statement.pallets.filter_map(stated => fault_in(db, book, id, stated, market))
}

fn fault_in(db: State, book: Ledger, id: Text, stated: StatedPallet, market: Market) -> Text? {
  pallet = db.pallets.get(stated.id) else panic("a pallet is never removed")
  if pallet.consignment_id != id { return "{stated.label} is no longer in the consignment." }
  if pallet.corrections != stated.corrections { return "{stated.label} has been corrected." }
  cargo.why_not_cleared(db, book, pallet, market)
}
