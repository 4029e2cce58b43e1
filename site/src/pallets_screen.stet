// Every pallet, with the markets that are still open to it.
import icons { Icon }
import extra/data_table { Column, FilterOption, Query }
import ../../share/form_choices { Choice }
import ../../share/status { Status }
import ../../src/packing
import ../../src/pallet_list { PalletRow }
import ./dispatch_buttons { ShipSelected }
import ./findings { OpenMarkets, StatusBadge }
import ./layout { Shell }
import ./loading_forms { LoadSelected }
import ./parts
import ./ticks { TickingTable, ticking }

view PalletsScreen(
  edit search: Text = "",
  edit filter: Text = "",
  edit sort: Text = "",
  edit page: Int = 1,
  edit page_size: Int = 25,
) at "/pallets" in Shell {
  live markets = await Server.packing.markets()
  live found = await Server.pallet_list.page(query_of(@search, @filter, @sort, @page, @page_size))
  live query = query_of(@search, @filter, @sort, @page, @page_size)
  live columns = columns_for(@markets)
  live ticks = ticking(
    @found.rows,
    pallet => pallet.id,
    @columns,
    @query,
    default_sort: "-recorded_at",
    server_total: @found.total,
    is_loading: @found.query != @query,
    on.query: (@search, @filter, @sort, @page, @page_size) = value.parts(),
  )

  <title>"Pallets"</title>
  <header>
    <hgroup>
      <h1>"Pallets"</h1><p>"Where each one is headed, and the markets still open to it."</p>
    </hgroup>
    <a class="button primary" href="/pallets/new"><Icon name={icons.plus}/>"Record a pallet"</a>
  </header>
  <TickingTable ticks={@ticks} empty="No pallets have been recorded yet.">
    view buttons() {
      <LoadSelected selected={@ticks.ticked} on.done={@ticks.clear()}/>
      <ShipSelected selected={@ticks.ticked} on.done={@ticks.clear()}/>
    }
    view cell(pallet, field) { <PalletCell pallet={pallet} field={field}/> }
  </TickingTable>
}

// An awaited call can use its screen's parameters but not its `live` values, so the call and the
// table each get their query from here.
fn query_of(search: Text, filter: Text, sort: Text, page: Int, page_size: Int) -> Query {
  Query { search, filter, sort, page, page_size }
}

fn columns_for(markets: [Choice]) -> List<Column> {
  statuses = Status.all.map(it => FilterOption { value: it.name, label: it.title })
  names = markets.map(it => FilterOption { value: it.name, label: it.name })
  [
    data_table.column("label", "Pallet", cell_class: "wrap"),
    data_table.column("status", "Status", options: statuses, cell_class: "card-top"),
    data_table.column("market", "Headed for", options: names),
    data_table.column("open_markets", "Open markets", sortable: false, cell_class: "wrap"),
    data_table.column("recorded_at", "Recorded"),
  ]
}

view PalletCell(pallet: PalletRow, field: Str) {
  match field {
    "label" => <PalletName pallet={pallet}/>
    "status" => <StatusBadge status={pallet.status}/>
    "market" => <div class="two-lines destination">
      <span>{pallet.market}</span>
      if pallet.passage is some(passage) { <small>"In {passage.reference}"</small> }
    </div>
    "open_markets" => <OpenMarkets names={pallet.open_markets}/>
    else => "{parts.day_of(pallet.recorded_at)}"
  }
}

view PalletName(pallet: PalletRow) {
  <div class="two-lines">
    <a class="row-link" href="/pallets/{pallet.id}">{pallet.label}</a>
    <small>{pallet.blocks}</small>
  </div>
}
