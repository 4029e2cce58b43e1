// One block: when it can be picked, what it has been sprayed with, and where its fruit went.
import icons { Icon }
import extra/data_table { Query }
import ../../src/account
import ../../src/block_pallets
import ../../src/picking
import ../../src/sprays
import ./block_form { EditBlockDialog }
import ./block_pallets_table { BlockPallets }
import ./diary { Diary }
import ./layout { Shell }
import ./openings { PickingCalendar }
import ./spray_form { LogSprayButton }

view BlockScreen(
  id: Text,
  edit search: Text = "",
  edit page: Int = 1,
  edit page_size: Int = 25,
) at "/blocks/{id}" in Shell {
  live me = await Server.account.me()
  live block = await Server.picking.one_block(id)
  live rows = await Server.sprays.diary(id)
  live listing = await Server.block_pallets.page(id, query_of(@search, @page, @page_size))
  var is_editing = false

  <title>{@block.title}</title>
  <header>
    <hgroup>
      <h1>{@block.title}</h1><p>"{@block.details.variety}, grown by {@block.grower}"</p>
    </hgroup>
    if @me.may.has(:manage) {
      <button on.click={@is_editing = true}><Icon name={icons.pencil}/>"Edit block"</button>
    }
    <LogSprayButton me={@me} block_id={id}/>
  </header>
  <PickingCalendar openings={@block.openings} today={@me.today}/>
  <Diary rows={@rows} me={@me}/>
  <BlockPallets
    listing={@listing}
    query={query_of(@search, @page, @page_size)}
    me={@me}
    on.query={(@search, @page, @page_size) = (value.search, value.page, value.page_size)}
  />
  if @is_editing {
    <EditBlockDialog id={id} details={@block.details} on.close={@is_editing = false}/>
  }
}

// An awaited call can use its screen's parameters but not its `live` values, so the call and the
// table each get their query from here.
fn query_of(search: Text, page: Int, page_size: Int) -> Query { Query { search, page, page_size } }
