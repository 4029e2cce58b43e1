// A block's spray diary, and the steps that put right a mistake in it.
import calls { Seen }
import extra/data_table
import ../../share/dates
import ../../src/account { Me }
import ../../src/records { Reason }
import ../../src/spray_review
import ../../src/sprays { Mark, SprayRow }
import ./parts { ReasonDialog }

table Step   | title: Str         | effect: Str {
  report     | "Report a mistake" | "It counts until a compliance officer strikes it out."
  strike_out | "Strike out"       | "It stays in the diary, but will no longer hold any pallet."
  uphold     | "Let it stand"     | "It goes on counting, and the grower will see your reason."
}

fn steps_for(spray: SprayRow, me: Me) -> List<Step> {
  if spray.mark is :struck_out or not me.may.has(:spray) { return [] }
  if me.may.has(:manage) {
    return if spray.mark is :queried { [:uphold, :strike_out] } else { [:strike_out] }
  }

  if spray.mark is :logged { [:report] } else { [] }
}

pub view Diary(rows: List<SprayRow>, me: Me) {
  live columns = [
    data_table.column("product", "Product", cell_class: "wrap"),
    data_table.column("sprayed_on", "Sprayed"),
    data_table.column("logged.at", "Logged"),
  ] + [data_table.actions_column("Changes", width: 220)].filter(_ => me.may.has(:spray))
  live table = data_table.table(rows, spray => spray.id, @columns, default_sort: "-sprayed_on")
  var asking: (Step, SprayRow)? = none

  <section class="diary">
    <h2>"Spray diary"</h2>
    <data_table.Table
      table={@table}
      label="Spray diary"
      empty="No sprays have been logged on this block."
    >
      view cell(spray, field) {
        match field {
          "product" => <Product spray={spray}/>
          "sprayed_on" => "{dates.long(spray.sprayed_on)}"
          "logged.at" => "{parts.day_of(spray.logged.at)} by {spray.logged.author}"
          else => for step in steps_for(spray, me) key step {
            <button class="small screen-only" on.click={@asking = (step, spray)}>
              {step.title}
            </button>
          }
        }
      }
    </data_table.Table>
    if rows.size > 10 { <data_table.Footer table={@table}/> }
  </section>
  if @asking is some((step, spray)) {
    <StepDialog step={step} spray={spray} on.close={@asking = none}/>
  }
}

table kind(mark: Mark) -> Str {
  :logged     => "Logged"
  :queried    => "Reported as a mistake"
  :upheld     => "Let stand"
  :struck_out => "Struck out"
}

view Product(spray: SprayRow) {
  <div class="two-lines">
    <div class="row tight">
      if spray.mark is :struck_out {
        <del>{spray.product}</del>
      } else {
        <strong>{spray.product}</strong>
      }
      match spray.mark {
        :logged => {}
        :queried => <span class="badge warning">"Reported as a mistake"</span>
        :upheld => <span class="badge">"Stands"</span>
        :struck_out => <span class="badge">"Struck out"</span>
      }
    </div>
    if not spray.logged.text.is_blank() { <small>{spray.logged.text}</small> }
    for i, remark in spray.remarks key i {
      line = remark.line
      <small>
        "{kind(remark.mark)} by {line.author}, {parts.day_and_time(line.at)}: “{line.text}”"
      </small>
    }
  </div>
}

view StepDialog(step: Step, spray: SprayRow, on.close) {
  fn send(reason: Reason) {
    match step {
      :report => await Server.spray_review.report_mistake(spray.block_id, spray.id, reason)
      :strike_out => {
        // allow(unchecked-edit): This is the row as it was when the dialog opened, and not a later one.
        await Server.spray_review.strike_out(spray.block_id, spray.id, Seen.of(spray.mark), reason)
      }
      :uphold => await Server.spray_review.uphold(spray.block_id, spray.id, reason)
    }
  }

  <ReasonDialog
    title="{spray.product} on {dates.long(spray.sprayed_on)}"
    effect={step.effect}
    accept={step.title}
    on.send={await send(value)}
    on.close={on.close()}
  />
}
