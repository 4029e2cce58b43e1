// The table of waits, which everyone reads and the officer edits.
import fields
import icons { Icon }
import extra/data_table
import ../../src/account
import ../../src/waits { Axis, Listed, WaitTable }
import ./layout { Shell }
import ./parts { History }
import ./wait_forms { AddDialog, SheetDialog }

view WaitsScreen() at "/waits" in Shell {
  live me = await Server.account.me()
  live all = await Server.waits.whole_table()
  live changes = await Server.waits.changes()
  live may_edit = @me.may.has(:manage)
  var adding: Axis? = none
  var editing: (Axis, Text)? = none

  <title>"Waits"</title>
  <header>
    <hgroup>
      <h1>"Waits"</h1>
      <p>"The days that each market requires between a spray and picking."</p>
    </hgroup>
    if @may_edit {
      <button on.click={@adding = :market}><Icon name={icons.plus}/>"Add a market"</button>
      <button class="primary" on.click={@adding = :product}>
        <Icon name={icons.plus}/>"Add a product"
      </button>
    }
  </header>
  <Matrix all={@all} may_edit={@may_edit} on.open={@editing = (:product, value)}/>
  <p class="muted">
    "Where a wait isn't set, that market is closed to any fruit picked after that spray."
  </p>
  if @may_edit and not @all.markets.is_empty() {
    <div class="row">
      "Edit a whole market:"
      for market in @all.markets {
        <button
          class="small"
          aria-label="Edit {market.sheet.name}"
          on.click={@editing = (:market, market.id)}
        >
          {market.sheet.name}
        </button>
      }
    </div>
  }
  if not @changes.is_empty() { <History lines={@changes}/> }

  if @adding is some(axis) {
    <AddDialog axis={axis} on.add={@editing = (axis, value)} on.close={@adding = none}/>
  }
  if @editing is some((axis, id)) {
    <SheetDialog all={@all} axis={axis} id={id} on.close={@editing = none}/>
  }
}

data Row { id: Text, name: Text }

Row is fields.Fields

view Matrix(all: WaitTable, may_edit: Bool, on.open: Text) {
  live rows = all.products.map(product => Row { id: product.id, name: product.sheet.name })
  live columns = [data_table.column("name", "Product", width: 190, cell_class: "wrap")]
    + all.markets.map(
      market => data_table.column(market.id, market.sheet.name, numeric: true, has_data: false)
    )
    + [data_table.actions_column("Changes")].filter(_ => may_edit)
  live table =
    data_table.table(@rows, row => row.id, @columns, default_sort: "name", is_paged: false)

  <data_table.Table
    table={@table}
    label="Waits"
    class="pin-first"
    empty="No products have been added yet."
  >
    view cell(row, field) {
      match field {
        "name" => <strong>{row.name}</strong>
        "actions" => <button
          class="ghost icon small"
          aria-label="Edit {row.name}"
          on.click={on.open(row.id)}
        >
          <Icon name={icons.pencil}/>
        </button>
        else => <WaitCell days={days_for(all, row.id, field)}/>
      }
    }
  </data_table.Table>
}

fn days_for(all: WaitTable, product_id: Str, market_id: Str) -> Int? {
  product = try all.products.first_where(it => it.id == product_id)
  wait = try product.sheet.waits.first_where(it => it.id == market_id)
  Int(try wait.days)
}

view WaitCell(days: Int?) {
  match days {
    some(count) => "{count.with_noun("day", "days")}"
    none => <span class="badge warning">"Not set"</span>
  }
}
