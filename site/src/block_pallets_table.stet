// The pallets that have fruit from one block.
import extra/data_table { Column, Query }
import ../../share/dates
import ../../src/account { Me }
import ../../src/block_pallets { Listing, TracedPallet }
import ./findings { StatusBadge }

pub view BlockPallets(listing: Listing, query: Query, me: Me, on.query: Query) {
  live table = data_table.table(
    listing.found.rows,
    pallet => pallet.id,
    columns(),
    query,
    server_total: listing.found.total,
    is_loading: listing.found.query != query,
    on.query: on.query(value),
  )

  <section class="block-pallets">
    <h2>"Pallets"</h2>
    if listing.count == 0 {
      <p class="muted">"There are no pallets with fruit from this block."</p>
    } else {
      <p class="muted">
        "{listing.count.with_noun("pallet has", "pallets have")} fruit from this block."
      </p>
      <data_table.Search table={@table} label="Search by label"/>
      <data_table.Table table={@table} label="Pallets">
        view cell(pallet, field) {
          match field {
            "label" if me.may.has(:pack) => <a href="/pallets/{pallet.id}">
              <strong>{pallet.label}</strong>
            </a>
            "label" => <strong>{pallet.label}</strong>
            "fruit" => <Pickings pallet={pallet}/>
            "status" => <Standing pallet={pallet}/>
            else => <div class="two-lines">
              <span>{pallet.market}</span>
              if pallet.passage is some(passage) { <small>"In {passage.reference}"</small> }
            </div>
          }
        }
      </data_table.Table>
      <data_table.Footer table={@table} label="Pages of pallets"/>
    }
  </section>
}

fn columns() -> List<Column> {
  [
    data_table.column("label", "Pallet", sortable: false),
    data_table.column("fruit", "Pickings", sortable: false, cell_class: "wrap"),
    data_table.column("status", "Status", sortable: false, cell_class: "card-top"),
    data_table.column("market", "Headed for", sortable: false),
  ]
}

view Pickings(pallet: TracedPallet) {
  <div class="two-lines">
    for i, fruit in pallet.fruit key i {
      <div>"{fruit.block}, picked {dates.long(fruit.picked_on)}"</div>
    }
    if pallet.has_other_fruit { <small>"Also has another grower's fruit."</small> }
  </div>
}

view Standing(pallet: TracedPallet) {
  <div class="two-lines">
    <div>
      if pallet.status is some(status) {
        <StatusBadge status={status}/>
      } else {
        <span class="badge">"In store"</span>
      }
    </div>
    if pallet.has_other_fruit and pallet.status != :cancelled {
      <small>"Counting only your sprays"</small>
    }
  </div>
}
