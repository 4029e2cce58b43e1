// The officer's forms for a market or a product.
import editing { Draft }
import widgets/toasts
import ../../src/waits { Axis, Listed, WaitTable }
import ./parts { DialogButtons, Field, FormDialog }

pub view AddDialog(axis: Axis, on.add: Text, on.close) {
  <FormDialog title="Add a {axis.name}" on.close={on.close()}>
    <form
      on.submit={
        id = await Server.waits.add(axis, form)
        on.add(id)
        on.close()
      }
    >
      <Field label="Name" name="name" required autocomplete="off"/>
      <DialogButtons accept="Add, and enter its waits" on.cancel={on.close()}/>
    </form>
  </FormDialog>
}

pub view SheetDialog(all: WaitTable, axis: Axis, id: Str, on.close) {
  live along = if axis is :market { all.markets } else { all.products }
  live across = if axis is :market { all.products } else { all.markets }

  if @along.first_where(it => it.id == id) is some(listed) {
    <FormDialog title="Waits for {listed.sheet.name}" on.close={on.close()}>
      <SheetForm axis={axis} listed={listed} across={@across} on.close={on.close()}/>
    </FormDialog>
  }
}

view SheetForm(axis: Axis, listed: Listed, across: [Listed], on.close) {
  var draft = Draft.of(listed.sheet)

  <form
    edits={edit @draft}
    key={listed.id}
    on.submit={
      await Server.waits.update(axis, listed.id, form)
      toasts.show("The waits are saved.", kind: :success)
      on.close()
    }
  >
    <Field label="Name" value={edit @draft.name} required/>
    <div class="wait-fields">
      for i, wait in @draft.waits {
        other = across.first_where(it => it.id == wait.id.text()) else continue
        <Field
          label="{other.sheet.name} (days)"
          inputmode="numeric"
          placeholder="Not set"
          value={edit @draft.waits[i].days}
        />
      }
    </div>
    <p class="muted">"A change applies at once to every pallet, even one that has shipped."</p>
    <DialogButtons accept="Save" on.cancel={on.close()}/>
  </form>
}
