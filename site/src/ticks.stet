// A table of pallets that are ticked for a step. A data table unticks a row that leaves it, or that
// no longer matches its search, and someone else's save mustn't do that to a pallet.
import fields
import extra/data_table { Column, DataTable, Query }

// The state of such a table. The parameters are as for `data_table.table`.
pub helper ticking<T: fields.Fields + Owned + Copy + Equal>(
  rows: List<T>,
  id_of: fn(T) -> Text,
  columns: [Column],
  query: Query? = none,
  default_sort: Str = "",
  selectable: Bool = true,
  server_total: Int? = none,
  is_loading: Bool = false,
  on.query: Query,
) {
  // Each is as it was when it was ticked.
  pub var ticked: List<T> = []

  pub live table = data_table.table(
    with_ticked(rows, @ticked, row => id_of(row)),
    row => id_of(row),
    columns,
    query,
    default_sort: default_sort,
    // A table that stops being selectable drops its ticks, as when its consignment departs.
    selectable: selectable or not @ticked.is_empty(),
    // Told that there are no rows, it would say "No results" under those that are still ticked.
    server_total: server_total.map(total => max(total, @ticked.size)),
    is_loading: is_loading,
    on.query: turn_to(value),
  )

  task keep_ticks {
    restart on @table.rows_when_selected()

    @ticked = @table.rows_when_selected()
  }

  fn turn_to(next: Query) {
    // The table also turns back by itself, when others' saves leave nothing on this page.
    is_own_move = query is some(shown) and shown.page <= @table.page_count
    if is_own_move { clear() }
    on.query(next)
  }

  pub fn clear() { @table.clear_selection() }

  // A row as it is now, or none if it's only in the table because it's ticked.
  pub fn latest(row: T) -> T? { rows.first_where(it => id_of(it) == id_of(row)) }
}

// A ticked row goes at the end if it has left `rows`.
fn with_ticked<T: Owned + Copy>(rows: [T], ticked: [T], id_of: fn(T) -> Text) -> List<T> {
  var kept = Map.of(rows, row => (id_of(row), copy row))
  for row in ticked { kept[id_of(row)] = row }
  kept.values()
}

// Draws the table, which has to have the columns "label" and "status". `cell` is given each pallet
// as it is now, and isn't asked about one that has left the list.
pub view TickingTable<T: fields.Fields + Owned + Copy + Equal>(
  ticks: ticking<T>,
  empty: Str,
  buttons: view(),
  cell: view(T, Text),
) {
  <DataTable table={ticks.table} label="Pallets" empty={empty} buttons={buttons}>
    view cell(row, field) {
      match ticks.latest(row) {
        some(pallet) => cell(pallet, field)
        none if field == "label" => <strong>{ticks.table.cell_text(row, field)}</strong>
        none if field == "status" => <span class="muted">"Moved out of this list"</span>
        none => {}
      }
    }
  </DataTable>
}
