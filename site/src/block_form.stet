// The officer's forms for a block.
import editing { Draft }
import ../../src/blocks { Details }
import ./parts { DialogButtons, Field, FormDialog, Picker }

pub view NewBlockDialog(on.close) {
  var draft = Draft<Details>.blank()

  <FormDialog title="Add a block" on.close={on.close()}>
    <form
      edits={edit @draft}
      key={1}
      on.submit={
        _ = await Server.blocks.add(form)
        on.close()
      }
    >
      <BlockFields block={edit @draft}/>
      <DialogButtons accept="Add block" on.cancel={on.close()}/>
    </form>
  </FormDialog>
}

pub view EditBlockDialog(id: Str, details: Details, on.close) {
  var draft = Draft.of(details)

  <FormDialog title="Edit this block" on.close={on.close()}>
    <form
      edits={edit @draft}
      key={id}
      on.submit={
        await Server.blocks.update(id, form)
        on.close()
      }
    >
      <BlockFields block={edit @draft}/>
      <p class="muted">"If the block changes hands, its spray diary goes with it."</p>
      <DialogButtons accept="Save" on.cancel={on.close()}/>
    </form>
  </FormDialog>
}

view BlockFields(edit block: Draft<Details>) {
  live growers = Server.blocks.growers()

  <Field label="Orchard" value={edit @block.orchard} required/>
  <Field label="Block name" value={edit @block.name} required/>
  <Field
    label="Kiwifruit variety"
    value={edit @block.variety}
    placeholder="Such as Hayward"
    required
  />
  if @growers is some(growers) {
    <Picker label="Grown by" choices={growers} id={edit @block.grower_id}/>
    if growers.is_empty() {
      <p class="alert warning">"There are no growers yet. Invite one under People first."</p>
    }
  }
}
