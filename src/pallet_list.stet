// The list of all pallets. A season has too many to send at once, so the server pages them.
import calls
import fields
import text_search
import extra/data_table { Query, ServerPage }
import server/backend { User }
import ../share/status { Status }
import ./access
import ./facts
import ./ledger { Ledger }
import ./passages { Passage }
import ./positions { Position }
import ./records { Pallet }
import ./state { State }

pub data PalletRow {
  key id: Text,
  label: Text,
  blocks: Text,
  status: Status,
  market: Text,
  recorded_at: Moment,

  // These are only worked out for the rows that are sent.
  open_markets: List<Text> = [],
  position: Position? = none,
  passage: Passage? = none,
}

pub PalletRow is fields.Fields

export query page(user: User, db: State, query: Query) -> ServerPage<PalletRow> {
  claim succeeds == (facts.is_staff(user) and not is_too_long(query))
  claim if succeeds {
    every row in result.rows {
      has_true_status(db, user, row) and has_true_markets(db, user, row)
    }
  }

  access.permit(user, :pack)
  if is_too_long(query) { fail calls.invalid("That search or filter is too long.") }

  book = Ledger(db, user)
  var rows = List<PalletRow>()
  for row in db.pallets.all() { rows.push(row_for(db, book, row.key(), row.value())) }
  prove every row in rows { has_true_status(db, user, row) }
  keep_matches(edit rows, query)
  sort(edit rows, query.order("-recorded_at"))
  prove every row in rows { has_true_status(db, user, row) }

  var found = query.page_of(rows)
  prove every row in found.rows { has_true_status(db, user, row) }
  for i, edit row in found.rows {
    invariant every other in found.rows { has_true_status(db, user, other) }
    invariant every done in found.rows[..i] { has_true_markets(db, user, done) }

    pallet = access.pallet(db, user, row.id)
    row.open_markets = book.open_markets(pallet)
    row.position = positions.of_pallet(db, book, row.id, pallet)
    row.passage = passages.of(db, user, pallet)
  }

  found
}

// The time to read a query grows with the square of its length. The filter's limit allows 200
// markets with names of 60 letters.
pub fn is_too_long(query: Query) -> Bool {
  query.search.size > 500 or query.sort.size > 500 or query.filter.size > 15_000
}

spec fn has_true_status(db: State, user: User, row: PalletRow) -> Bool {
  db.pallets.row(row.id) is some(pallet)
    and row.label == pallet.label
    and db.markets.row(pallet.market_id)?.name == row.market
    and row.status == facts.status(db, user, pallet)
}

spec fn has_true_markets(db: State, user: User, row: PalletRow) -> Bool {
  db.pallets.row(row.id) is some(pallet) and facts.are_open(db, user, pallet, row.open_markets)
}

fn row_for(db: State, book: Ledger, id: Str, pallet: Pallet) -> PalletRow {
  PalletRow {
    id,
    label: pallet.label,
    blocks: Set.of(pallet.picks.map(pick => db.block_title(pick.block_id))).into_list().join(", "),
    status: book.status(pallet),
    market: book.destination(pallet).name,
    recorded_at: pallet.recorded.at,
  }
}

fn keep_matches(edit rows: List<PalletRow>, query: Query) {
  claim every row in rows {
    any was in old rows { identical(row, was) }
  }

  (statuses, markets) = (query.filter_values("status"), query.filter_values("market"))
  rows.retain(row => statuses.is_empty() or statuses.has(row.status.name))
  rows.retain(row => markets.is_empty() or markets.has(row.market))
  for word in query.search_words() {
    rows.retain(row => text_search.contains("{row.label} {row.blocks} {row.market}", word))
  }
}

fn sort(edit rows: List<PalletRow>, order: data_table.Sort) {
  claim is_permutation(rows, old rows)

  match order.field {
    "label" => rows.sort_by(row => (row.label.size, row.label[..]))  // KP-9 comes before KP-10.
    "status" => rows.sort_by(row => Int(row.status))
    "market" => rows.sort_by(row => row.market[..])
    else => rows.sort_by(row => row.recorded_at)
  }

  if order.is_descending { rows.reverse() }
}
