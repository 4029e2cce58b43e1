// Every pallet, with the markets that are still open to it.
import icons { Icon }
import extra/data_table { Column, DataTable, FilterOption, Query }
import ../../share/status { Status }
import ../../src/blocks { Choice }
import ../../src/packing
import ../../src/pallet_list { PalletRow }
import ./dispatch_buttons { ShipSelected }
import ./findings { OpenMarkets, StatusBadge }
import ./layout { Shell }
import ./loading_forms { LoadSelected }
import ./parts
import ./ticks { GoneCell }

view PalletsScreen(
  edit search: Text = "",
  edit filter: Text = "",
  edit sort: Text = "",
  edit page: Int = 1,
  edit page_size: Int = 25,
) at "/pallets" in Shell {
  live markets = await Server.packing.markets()
  live found = await Server.pallet_list.page(Query {
    search: @search,
    filter: @filter,
    sort: @sort,
    page: @page,
    page_size: @page_size,
  })

  live query = Query {
    search: @search,
    filter: @filter,
    sort: @sort,
    page: @page,
    page_size: @page_size,
  }

  var ticked: List<PalletRow> = []
  live columns = columns_for(@markets)
  live table = data_table.table(
    ticks.with_ticked(@found.rows, @ticked, pallet => pallet.id),
    pallet => pallet.id,
    @columns,
    @query,
    default_sort: "-recorded_at",
    selectable: true,
    server_total: max(@found.total, @ticked.size),
    is_loading: @found.query != @query,
    on.query: show(value),
  )

  task keep_ticks {
    restart on @table.rows_when_selected()

    @ticked = @table.rows_when_selected()
  }

  fn show(next: Query) {
    // The table also turns back by itself, when others' saves leave nothing on this page.
    is_own_move = @page <= @table.page_count
    if is_own_move { @table.clear_selection() }
    (@search, @filter, @sort, @page, @page_size) = next.parts()
  }

  <title>"Pallets"</title>
  <header>
    <hgroup>
      <h1>"Pallets"</h1><p>"Where each one is headed, and the markets still open to it."</p>
    </hgroup>
    <a class="button primary" href="/pallets/new"><Icon name={icons.plus}/>"Record a pallet"</a>
  </header>
  <DataTable table={@table} label="Pallets" empty="No pallets have been recorded yet.">
    view buttons() {
      <LoadSelected selected={@ticked} on.done={@table.clear_selection()}/>
      <ShipSelected selected={@ticked} on.done={@table.clear_selection()}/>
    }
    view cell(row, field) {
      if @found.rows.first_where(it => it.id == row.id) is some(pallet) {
        <PalletCell pallet={pallet} field={field}/>
      } else {
        <GoneCell label={row.label} field={field}/>
      }
    }
  </DataTable>
}

fn columns_for(markets: [Choice]) -> List<Column> {
  statuses = Status.all.map(it => FilterOption { value: it.name, label: it.title })
  names = markets.map(it => FilterOption { value: it.name, label: it.name })
  [
    data_table.column("label", "Pallet", cell_class: "wrap"),
    data_table.column("status", "Status", options: statuses, cell_class: "card-top"),
    data_table.column("market", "Headed for", options: names),
    data_table.column("open_markets", "Open markets", sortable: false, cell_class: "wrap"),
    data_table.column("recorded_at", "Recorded"),
  ]
}

view PalletCell(pallet: PalletRow, field: Str) {
  match field {
    "label" => <PalletName pallet={pallet}/>
    "status" => <StatusBadge status={pallet.status}/>
    "market" => <div class="two-lines destination">
      <span>{pallet.market}</span>
      if pallet.passage is some(passage) { <small>"In {passage.reference}"</small> }
    </div>
    "open_markets" => <OpenMarkets names={pallet.open_markets}/>
    else => "{parts.day_of(pallet.recorded_at)}"
  }
}

view PalletName(pallet: PalletRow) {
  <div class="two-lines">
    <a class="row-link" href="/pallets/{pallet.id}">{pallet.label}</a>
    <small>{pallet.blocks}</small>
  </div>
}
