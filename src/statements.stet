// Clearance statements. What one says is saved, and whether it's valid is worked out on each
// reading.
import calls { Seen }
import server/backend { Now, Tx, User }
import ./access
import ./account
import ./cargo
import ./facts
import ./history
import ./ledger { Ledger }
import ./positions { Position }
import ./records { Consignment, Market, Pallet, Stamp, StatedPallet, Statement }
import ./refusals
import ./shipping_check
import ./state { State }

// ## Issuing

export mutation reissue(user: User, edit db: State, edit tx: Tx, seen: Seen<Position>) {
  spec was = (old db).consignments.row(seen.value.id)
  claim if succeeds {
    was is some(saved)
      and facts.is_cargo_cleared(old db, seen.value.id, saved.market_id)
      and history.is_current(old db, seen.value.id, seen.value.revision)
      and facts.is_issued(old db, db, seen.value.id)
  }

  id = seen.value.id
  consignment = cargo.departed(db, user, id)
  book = Ledger(db, user)
  pallets = cargo.cleared_for(db, book, id, consignment, consignment.market_id)
  seen.check_unchanged(positions.of_cargo(db, book, id, pallets))
  issue(edit db, edit tx, id, consignment, pallets)
}

pub fn issue(
  edit db: State,
  edit tx: Tx,
  id: Text,
  consignment: Consignment,
  pallets: [(Text, Pallet)],
) {
  claim identical(db, State { ..old db, statements: db.statements, history: db.history })
  claim history.only_adds(old db, db, history.stamp(old tx)) and history.has_grown(old db, db, id)
  claim facts.latest_number(db, id) == facts.latest_number(old db, id) + 1
  claim 1 <= facts.latest_number(db, id) <= Int.max_value()
  claim (old db).statements.row((id, facts.latest_number(db, id))) is none
  claim db.statements.differs_only_at((old db).statements, (id, facts.latest_number(db, id)))
  claim db.statements.row((id, facts.latest_number(db, id))) is some(saved)
    and is_drawn_up(old db, saved, consignment, pallets)

  statement = draw_up(db, consignment, pallets, history.stamp(tx))
  number = db.statements.count_under(id) + 1
  history.add(edit db, edit tx, id, "Issued statement {number}.")
  db.statements.insert((id, number), statement)
}

fn draw_up(
  db: State,
  consignment: Consignment,
  pallets: [(Text, Pallet)],
  issued: Stamp,
) -> Statement {
  claim is_drawn_up(db, result, consignment, pallets)

  Statement {
    reference: consignment.reference,
    market_id: consignment.market_id,
    market: db.market_name(consignment.market_id),
    buyer: consignment.buyer,
    vessel: consignment.vessel,
    issuer: account.name_of(db, issued.user_id),
    issued_at: issued.at,
    pallets: pallets.map(((id, it)) => StatedPallet {
      id,
      label: it.label,
      picks: it.picks,
      corrections: it.corrections,
    }),
    block_titles: block_titles(db, pallets),
  }
}

spec fn is_drawn_up(
  db: State,
  statement: Statement,
  consignment: Consignment,
  pallets: [(Text, Pallet)],
) -> Bool {
  misses_none = every (id, _) in pallets {
    any stated in statement.pallets { stated.id == id }
  }

  facts.is_headed(db, statement, consignment)
    and misses_none
    and every stated in statement.pallets {
      any (id, pallet) in pallets { stated.id == id and facts.reads_as(stated, pallet) }
    }
}

fn block_titles(db: State, pallets: [(Text, Pallet)]) -> Map<Text, Text> {
  ids = Set.of(pallets.flat_map(((_, pallet)) => pallet.picks.map(it => copy it.block_id)))
  Map.of(ids.into_list(), id => (copy id, db.block_title(id)))
}

// ## Reading

// It's valid if it has no faults.
pub data StatementPage { statement: Statement, faults: List<Text>, checked_at: Moment }

export query one(user: User, now: Now, db: State, id: Text, number: Int) -> StatementPage {
  claim succeeds == (facts.is_staff(user) and db.statements.row((id, number)) is not none)
  claim if succeeds {
    db.statements.row((id, number)) == result.statement
      and result.faults.is_empty() == facts.is_valid(db, id, number, result.statement)
  }

  // A buyer is never shown a valid statement with a pallet that the check at shipping would stop.
  claim if succeeds and result.faults.is_empty() {
    every stated in result.statement.pallets {
      db.pallets.row(stated.id) is some(pallet) and shipping_check.is_cleared(db, Pallet {
        ..pallet,
        market_id: result.statement.market_id,
      })
    }
  }

  // Nor one that names a buyer or a vessel which the consignment no longer has.
  claim if succeeds and result.faults.is_empty() {
    db.consignments.row(id) is some(consignment)
      and consignment.buyer == result.statement.buyer
      and consignment.vessel == result.statement.vessel
  }

  statement = access.statement(db, user, id, number)
  StatementPage {
    faults: faults(db, Ledger(db, user), id, number, statement),
    statement,
    checked_at: now,
  }
}

pub data StatementRow {
  key number: Int,
  market: Text,
  issued_at: Moment,
  is_valid: Bool,

  // The faults in its buyer and vessel. Those in its pallets can be too many for a row.
  name_faults: List<Text>,
}

// The latest comes first.
pub fn rows(db: State, book: Ledger, id: Text) -> List<StatementRow> {
  proved require identical(db, book.db) and facts.is_staff(book.user)
  claim every row in result { is_truly_marked(db, id, row) }

  db.statements.all().under(id).reversed().to_list().map(((key, statement)) => StatementRow {
    number: key.1,
    market: statement.market,
    issued_at: statement.issued_at,
    is_valid: faults(db, book, id, key.1, statement).is_empty(),
    name_faults: name_faults(db, id, statement),
  })
}

pub spec fn is_truly_marked(db: State, id: Text, row: StatementRow) -> Bool {
  db.statements.row((id, row.number)) is some(statement)
    and row.is_valid == facts.is_valid(db, id, row.number, statement)
}

fn faults(db: State, book: Ledger, id: Text, number: Int, statement: Statement) -> List<Text> {
  proved require identical(db, book.db) and facts.is_staff(book.user)
  claim result.is_empty() == facts.is_valid(db, id, number, statement)

  (latest, in_names) = (db.statements.count_under(id), name_faults(db, id, statement))
  if number != latest {
    return [Text("It has been replaced by statement {latest}.")] + in_names
  }

  market = db.market(statement.market_id)
  in_names + statement.pallets.filter_map(stated => fault_in(db, book, id, stated, market))
}

// These don't give the new names, since a printout may go to the earlier buyer.
fn name_faults(db: State, id: Text, statement: Statement) -> List<Text> {
  consignment = db.consignment(id)
  var found = List<Text>()
  if statement.buyer != consignment.buyer { found.push("The buyer has changed.") }
  if statement.vessel != consignment.vessel { found.push("The vessel has changed.") }
  found
}

fn fault_in(db: State, book: Ledger, id: Text, stated: StatedPallet, market: Market) -> Text? {
  pallet = db.pallet(stated.id)
  if pallet.consignment_id != id { return "{stated.label} is no longer in the consignment." }
  if pallet.corrections != stated.corrections { return "{stated.label} has been corrected." }
  refusals.why_not_cleared_in_brief(db, book, pallet, market)
}
