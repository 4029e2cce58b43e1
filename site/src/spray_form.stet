// The form that logs a spray.
import calls
import icons { Icon }
import time { Date }
import widgets/combobox
import widgets/toasts
import ../../share/dates
import ../../share/form_choices { Choice }
import ../../src/account { Me }
import ../../src/blocks
import ../../src/sprays
import ../../src/waits { Listed }
import ./parts { DialogButtons, Field, FormDialog }

// `block_id` is the block that the form starts with.
pub view LogSprayButton(me: Me, block_id: Str = "") {
  var is_open = false

  if me.may.has(:spray) {
    <button class="primary" on.click={@is_open = true}>
      <Icon name={icons.spray_can}/>"Log a spray"
    </button>
  }
  if @is_open {
    <SprayDialog block_id={block_id} today={me.today} on.close={@is_open = false}/>
  }
}

view SprayDialog(block_id: Str, today: Date, on.close) {
  live choices = Server.blocks.choices()
  live all = Server.waits.whole_table()

  if @choices is some(choices) and @all is some(all) {
    first = choices.filter(choice => choice.id == block_id or choices.size == 1)
    <FormDialog title="Log a spray" on.close={on.close()}>
      <SprayForm
        choices={choices}
        first={first}
        products={all.products}
        today={today}
        on.close={on.close()}
      />
    </FormDialog>
  }
}

view SprayForm(choices: [Choice], first: [Choice], products: [Listed], today: Date, on.close) {
  var chosen = first.map(choice => parts.option_for(choice))
  var search = ""
  var sprayed_on: Date? = none

  // The form sends only the blocks that were chosen, but one that's just typed looks included too.
  fn check_nothing_is_left_over() {
    if @search.is_blank() { return }
    fail calls.invalid("Choose “{@search.trim()}” from the list, or clear it.", field: "block_ids")
  }

  <form
    on.submit={
      check_nothing_is_left_over()

      // allow(unchecked-edit): This adds a spray, and only suggests which block it was on.
      held = await Server.sprays.log(form)
      announce(held)
      on.close()
    }
  >
    <div>
      <label>
        "Product used"
        <select name="product_id" required>
          <option value="">"Choose…"</option>
          for product in products.sorted_by(it => it.sheet.name[..]) {
            <option value={product.id}>{product.sheet.name}</option>
          }
        </select>
      </label>
      <small class="muted">
        "If it isn't listed, ask a compliance officer to add it before you pick."
      </small>
    </div>
    <div class="stack tight">
      <label for="sprayed-blocks">"Blocks sprayed"</label>
      <combobox.MultiSelect
        id="sprayed-blocks"
        name="block_ids"
        chosen={@chosen}
        options={parts.matching(choices, @search)}
        on.search={@search = value}
        on.change={@chosen = value}
      />
    </div>
    // This starts blank. A late report that was left at today's date would miss the packed fruit.
    <Field label="Sprayed on" name="sprayed_on" type="date" value={edit @sprayed_on} required/>
    if @sprayed_on is some(day)
        and dates.is_year_old(day, today)
        and not dates.is_over_two_years_old(day, today) {
      <YearQuestion day={day} key={day}/>
    }
    <Field label="Note (optional)" name="note" placeholder="Rate, operator or weather"/>
    <DialogButtons accept="Log spray" on.cancel={on.close()}/>
  </form>
}

// The box sends the date that it names. Its key is that date, so it's unticked again for another.
view YearQuestion(day: Date) {
  <div class="alert warning">
    <div class="stack tight">
      <span>"That's a year or more ago. Is {day.year} the right year?"</span>
      <label>
        <input type="checkbox" name="confirmed_date" value="{day}"/>
        "Yes, it was sprayed on {dates.spelled_out(day)}"
      </label>
    </div>
  </div>
}

fn announce(held: Int) {
  if held == 0 { return toasts.show("The spray is logged.", kind: :success) }
  pallets = held.with_noun("packed pallet", "packed pallets")
  toasts.show(
    "The spray is logged. It puts {pallets} on the hold list.",
    kind: :warning,
    duration: 0s,
  )
}
