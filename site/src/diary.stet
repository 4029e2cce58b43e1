// A block's spray diary.
import extra/data_table
import ../../share/dates
import ../../src/sprays { SprayRow }
import ./parts

pub view Diary(rows: List<SprayRow>) {
  live columns = [
    data_table.column("product", "Product", cell_class: "wrap"),
    data_table.column("sprayed_on", "Sprayed"),
    data_table.column("logged.at", "Logged"),
  ]
  live table = data_table.table(rows, spray => spray.id, @columns, default_sort: "-sprayed_on")

  <section class="diary">
    <h2>"Spray diary"</h2>
    <data_table.Table
      table={@table}
      label="Spray diary"
      empty="No sprays have been logged on this block."
    >
      view cell(spray, field) {
        match field {
          "product" => <Product spray={spray}/>
          "sprayed_on" => "{dates.long(spray.sprayed_on)}"
          else => "{parts.day_of(spray.logged.at)} by {spray.logged.author}"
        }
      }
    </data_table.Table>
    if rows.size > 10 { <data_table.Footer table={@table}/> }
  </section>
}

view Product(spray: SprayRow) {
  <div class="two-lines">
    <strong>{spray.product}</strong>
    if not spray.logged.text.is_blank() { <small>{spray.logged.text}</small> }
  </div>
}
