// Loading and unloading pallets.
import icons { Icon }
import widgets/combobox
import widgets/toasts
import ../../src/blocks { Choice }
import ../../src/consignments { CargoRow }
import ../../src/loading { Named }
import ../../src/pallet_list { PalletRow }
import ./parts { DialogButtons, FormDialog }

pub view LoadByLabel(id: Str, market_id: Str) {
  fn load(typed: Text) {
    named = typed.replace(",", " ").words().list().map(label => Named.labelled(label))
    await Server.loading.load(id, market_id, named)
  }

  <form
    class="screen-only"
    on.submit={
      await load(form)
      form.reset()
    }
  >
    <div>
      <label>
        "Labels to load"
        <textarea
          name="typed"
          placeholder="KP-1041, KP-1042"
          autocomplete="off"
          required
        ></textarea>
      </label>
    </div>
    <div><button>"Load"</button></div>
  </form>
}

// Loads the pallets that are ticked in the list of pallets.
pub view LoadSelected(selected: [PalletRow], on.done) {
  var is_choosing = false

  if not selected.is_empty() {
    <button on.click={@is_choosing = true}>
      <Icon name={icons.container}/>"Load {selected.size} selected"
    </button>
    if @is_choosing {
      <ChooseConsignment selected={selected} on.done={on.done()} on.close={@is_choosing = false}/>
    }
  }
}

view ChooseConsignment(selected: [PalletRow], on.done, on.close) {
  live loads = Server.consignments.choices()

  // An option stands for a market too, so a choice keeps the one that was shown when it was made.
  live choices = @loads?.map(it => Choice { id: "{it.id} {it.market_id}", name: it.name })
  live pallets = selected.size.with_noun("pallet", "pallets")
  var search = ""

  // Typing a whole name chooses it too, and it has to stay an option for the server to hear of it.
  var typed_in_full: Choice? = none

  fn load(chosen: Text) {
    [id, market_id] = chosen.words().list() else panic("an option has both")
    await Server.loading.load(id, market_id, selected.map(it => Named.ticked(it.id)))
    toasts.show("Loaded {@pallets}.", kind: :success)
    await on.close()
    await on.done()
  }

  <FormDialog title="Load {@pallets}" on.close={on.close()}>
    // allow(unchecked-edit): Its one field starts blank, and only names where the pallets go.
    <form on.submit={await load(form)}>
      if @choices is some(choices) {
        <div class="picker">
          <label>
            "Load into"
            <combobox.SearchableSelect
              name="chosen"
              options={parts.matching(
                if @typed_in_full is some(it) { [it] } else { choices },
                @search,
              )}
              on.search={
                @search = value
                @typed_in_full =
                  choices.first_where(it => it.name.equals_no_case_ascii(value.trim()))
              }
              placeholder="Type to search"
              required
            />
          </label>
        </div>
        if choices.is_empty() {
          <p class="alert warning">"None is being loaded. Open one under Consignments first."</p>
        }
      }
      <p class="muted">"Loading redirects each pallet to the consignment's market."</p>
      <DialogButtons accept="Load" on.cancel={on.close()}/>
    </form>
  </FormDialog>
}

pub view UnloadSelected(id: Str, selected: [CargoRow], on.done) {
  if not selected.is_empty() {
    <button
      on.click={
        await Server.loading.unload(id, selected.map(it => Named.ticked(it.id)))
        await on.done()
      }
    >
      "Unload {selected.size} selected"
    </button>
  }
}
