// The list of all pallets. A season has too many to send at once, so the server pages them.
import fields
import text_search
import extra/data_table { Query, ServerPage }
import server/backend { User }
import ../share/status { Status }
import ./access
import ./ledger { Ledger }
import ./pallets { Position }
import ./records { Pallet }
import ./state { State }

pub data PalletRow {
  key id: Text,
  label: Text,
  blocks: Text,
  status: Status,
  market: Text,
  recorded_at: Moment,

  // These are only worked out for the rows that are sent.
  open_markets: List<Text> = [],
  position: Position? = none,
}

pub PalletRow is fields.Fields

export query page(user: User, db: State, query: Query) -> ServerPage<PalletRow> {
  access.permit(user, :pack)
  book = Ledger(db, user)
  var rows = db.pallets.all().map(row => row_for(db, book, row.key(), row.value()))
  keep_matches(edit rows, query)
  sort(edit rows, query.order("-recorded_at"))

  var found = query.page_of(rows)
  for edit row in found.rows {
    pallet = access.pallet(db, user, row.id)
    row.open_markets = book.open_markets(pallet)
    row.position = pallets.position(db, book, row.id, pallet)
  }

  found
}

fn row_for(db: State, book: Ledger, id: Str, pallet: Pallet) -> PalletRow {
  PalletRow {
    id,
    label: pallet.label,
    blocks: Set.of(pallet.picks.map(pick => db.block_title(pick.block_id))).into_list().join(", "),
    status: book.status(pallet),
    market: book.destination(pallet).name,
    recorded_at: pallet.recorded.at,
  }
}

fn keep_matches(edit rows: List<PalletRow>, query: Query) {
  (statuses, markets) = (query.filter_values("status"), query.filter_values("market"))
  rows.retain(row => statuses.is_empty() or statuses.has(row.status.name))
  rows.retain(row => markets.is_empty() or markets.has(row.market))
  for word in query.search_words() {
    rows.retain(row => text_search.contains("{row.label} {row.blocks} {row.market}", word))
  }
}

fn sort(edit rows: List<PalletRow>, order: data_table.Sort) {
  match order.field {
    "label" => rows.sort_by(row => (row.label.size, row.label[..]))  // KP-9 comes before KP-10.
    "status" => rows.sort_by(row => Int(row.status))
    "market" => rows.sort_by(row => row.market[..])
    else => rows.sort_by(row => row.recorded_at)
  }

  if order.is_descending { rows.reverse() }
}
