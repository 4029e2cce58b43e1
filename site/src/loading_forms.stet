// Loading and unloading pallets.
import icons { Icon }
import json { Json }
import unicode
import widgets/combobox
import widgets/toasts
import ../../share/form_choices { Choice }
import ../../src/consignments { CargoRow, LoadChoice }
import ../../src/loading { Named }
import ../../src/pallet_list { PalletRow }
import ./parts { DialogButtons, FormDialog }

pub view LoadByLabel(id: Str, market_id: Str) {
  fn load(typed: Text) {
    named = typed.replace(",", " ").words().list().map(label => Named.labelled(label))
    await Server.loading.load(id, market_id, named)
  }

  <form
    class="screen-only"
    on.submit={
      await load(form)
      form.reset()
    }
  >
    <div>
      <label>
        "Labels to load"
        <textarea
          name="typed"
          placeholder="KP-1041, KP-1042"
          autocomplete="off"
          required
        ></textarea>
      </label>
    </div>
    <div><button>"Load"</button></div>
  </form>
}

// Loads the pallets that are ticked in the list of pallets.
pub view LoadSelected(selected: [PalletRow], on.done) {
  var is_choosing = false

  if not selected.is_empty() {
    <button on.click={@is_choosing = true}>
      <Icon name={icons.container}/>"Load {selected.size} selected"
    </button>
    if @is_choosing {
      <ChooseConsignment selected={selected} on.done={on.done()} on.close={@is_choosing = false}/>
    }
  }
}

view ChooseConsignment(selected: [PalletRow], on.done, on.close) {
  live loads = Server.consignments.choices()
  live pallets = selected.size.with_noun("pallet", "pallets")

  // This takes text, since a form that reads a record with `form-json` also parses whatever is
  // typed while no option is chosen.
  fn load(chosen: Text) {
    target = json.decode<Target>(chosen)
    await Server.loading.load(target.id, target.market_id, selected.map(it => Named.ticked(it.id)))
    toasts.show("Loaded {@pallets}.", kind: :success)
    await on.close()
    await on.done()
  }

  <FormDialog title="Load {@pallets}" on.close={on.close()}>
    // allow(unchecked-edit): Its one field starts blank, and only names where the pallets go.
    <form on.submit={await load(form)}>
      <TargetField loads={@loads}/>
      <p class="muted">"Loading redirects each pallet to the consignment's market."</p>
      <DialogButtons accept="Load" on.cancel={on.close()}/>
    </form>
  </FormDialog>
}

// A consignment, and the market that it was shown with when it was chosen.
data Target { id: Text, market_id: Text }

Target is Json

fn choice_of(load: LoadChoice) -> Choice {
  Choice { id: json.encode(Target { id: load.id, market_id: load.market_id }), name: load.name }
}

// Finds a Target by typing, and gives its form the JSON as `chosen`. It's drawn even before `loads`
// has come, since the form can be sent by then, and its message needs a field to go under.
view TargetField(loads: List<LoadChoice>?) {
  live choices = (loads else []).map(load => choice_of(load))
  var search = ""

  // Typing a whole name chooses it too, and it has to stay an option for the server to hear of it.
  var typed_in_full: Choice? = none
  live offered = if @typed_in_full is some(choice) { [choice] } else { @choices }

  fn look_for(typed: Text) {
    @search = typed
    wanted = unicode.name_key(typed)
    @typed_in_full = @choices.first_where(it => unicode.name_key(it.name) == wanted)
  }

  task look_once_they_come {
    run while loads is not none

    look_for(@search)
  }

  <div class="picker">
    <label>
      "Load into"
      <combobox.SearchableSelect
        name="chosen"
        options={parts.matching(@offered, @search)}
        on.search={look_for(value)}
        placeholder="Type to search"
        required
      />
    </label>
  </div>
  if loads?.is_empty() == true {
    <p class="alert warning">"None is being loaded. Open one under Consignments first."</p>
  }
}

pub view UnloadSelected(id: Str, selected: [CargoRow], on.done) {
  if not selected.is_empty() {
    <button
      on.click={
        await Server.loading.unload(id, selected.map(it => Named.ticked(it.id)))
        await on.done()
      }
    >
      "Unload {selected.size} selected"
    </button>
  }
}
