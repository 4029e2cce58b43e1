// One block: when it can be picked, and what it has been sprayed with.
import icons { Icon }
import ../../src/account
import ../../src/picking
import ../../src/sprays
import ./block_form { EditBlockDialog }
import ./diary { Diary }
import ./layout { Shell }
import ./openings { PickingCalendar }
import ./spray_form { LogSprayButton }

view BlockScreen(id: Text) at "/blocks/{id}" in Shell {
  live me = await Server.account.me()
  live block = await Server.picking.one_block(id)
  live rows = await Server.sprays.diary(id)
  var is_editing = false

  <title>{@block.title}</title>
  <header>
    <hgroup>
      <h1>{@block.title}</h1><p>"{@block.details.variety}, grown by {@block.grower}"</p>
    </hgroup>
    if @me.may.has(:manage) {
      <button on.click={@is_editing = true}><Icon name={icons.pencil}/>"Edit block"</button>
    }
    <LogSprayButton me={@me} block_id={id}/>
  </header>
  <PickingCalendar openings={@block.openings} today={@me.today}/>
  <Diary rows={@rows} me={@me}/>
  if @is_editing {
    <EditBlockDialog id={id} details={@block.details} on.close={@is_editing = false}/>
  }
}
