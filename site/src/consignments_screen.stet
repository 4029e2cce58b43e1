// Every consignment.
import icons { Icon }
import extra/data_table { Column, DataTable, FilterOption }
import ../../share/dates
import ../../share/phases { Phase }
import ../../src/consignments
import ./booking_form { OpenDialog }
import ./layout { Shell }

view ConsignmentsScreen() at "/consignments" in Shell {
  live rows = await Server.consignments.list()
  live table = data_table.table(@rows, it => it.id, columns())
  var is_opening = false

  <title>"Consignments"</title>
  <header>
    <hgroup>
      <h1>"Consignments"</h1><p>"The loads that are being filled, and those that have left."</p>
    </hgroup>
    <button class="primary" on.click={@is_opening = true}>
      <Icon name={icons.plus}/>"Open a consignment"
    </button>
  </header>
  <DataTable table={@table} label="Consignments" empty="No consignments have been opened yet.">
    view cell(consignment, field) {
      match field {
        "reference" => <div class="two-lines">
          <a class="row-link" href="/consignments/{consignment.id}">{consignment.reference}</a>
          <small>{consignment.buyer}</small>
        </div>
        "phase" => <span class="badge {consignment.phase.tone}">{consignment.phase.title}</span>
        "arrives_on" => "{dates.long(consignment.arrives_on)}"
        "on_hold_list" if consignment.on_hold_list > 0 => <span class="badge danger">
          "{consignment.on_hold_list}"
        </span>
        else => "{@table.cell_text(consignment, field)}"
      }
    }
  </DataTable>
  if @is_opening { <OpenDialog on.close={@is_opening = false}/> }
}

fn columns() -> List<Column> {
  phases = Phase.all.map(it => FilterOption { value: it.name, label: it.title })
  [
    data_table.column("reference", "Consignment", cell_class: "wrap", also_shows: ["buyer"]),
    data_table.column("phase", "Status", options: phases, cell_class: "card-top"),
    data_table.column("market", "Headed for", filter: true),
    data_table.column("vessel", "Vessel", cell_class: "wrap"),
    data_table.column("arrives_on", "Arrives"),
    data_table.column("pallets", "Pallets", numeric: true, searchable: false),
    data_table.column("on_hold_list", "Held or at risk", numeric: true, searchable: false),
  ]
}
