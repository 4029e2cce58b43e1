// Every block that the user may see, and when it can next be picked for each market.
import icons { Icon }
import extra/data_table { DataTable }
import ../../src/account
import ../../src/picking
import ./block_form { NewBlockDialog }
import ./layout { Shell }
import ./openings { OpeningBadge }
import ./spray_form { LogSprayButton }

view BlocksScreen() at "/blocks" in Shell {
  live me = await Server.account.me()
  live rows = await Server.picking.all_blocks()
  live markets = @rows.first()?.openings else []
  live columns = [data_table.column("title", "Block", also_shows: ["grower", "details.variety"])]
    + @markets.map(it => data_table.column(it.market_id, it.market, has_data: false))
  live table = data_table.table(@rows, block => block.id, @columns, default_sort: "title")
  var is_adding = false

  <title>"Blocks"</title>
  <header>
    <hgroup><h1>"Blocks"</h1><p>"When each block can next be picked for each market."</p></hgroup>
    if @me.may.has(:manage) {
      <button on.click={@is_adding = true}><Icon name={icons.plus}/>"Add a block"</button>
    }
    if not @rows.is_empty() { <LogSprayButton me={@me}/> }
  </header>
  <DataTable
    table={@table}
    label="Blocks"
    class="pin-first"
    empty="No blocks yet. A compliance officer adds them."
  >
    view cell(block, field) {
      if block.openings.first_where(it => it.market_id == field) is some(opening) {
        <span class="has-tip" data-tip={openings.explain(opening)}>
          <OpeningBadge opening={opening} today={@me.today}/>
        </span>
      } else {
        <BlockName block={block}/>
      }
    }
  </DataTable>
  if @is_adding { <NewBlockDialog on.close={@is_adding = false}/> }
}

view BlockName(block: picking.BlockRow) {
  <div class="two-lines">
    <a class="row-link" href="/blocks/{block.id}">{block.title}</a>
    <small>"{block.details.variety}, {block.grower}"</small>
  </div>
}
