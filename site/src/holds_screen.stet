// The hold list.
import browser
import icons { Icon }
import extra/data_table { Column, DataTable }
import ../../share/status { Status }
import ../../src/account
import ../../src/holds { Board, Explained, Hold, PalletIds }
import ./attention { Attention }
import ./findings { Explanation, OpenMarkets, StatusBadge }
import ./first_steps { FirstSteps }
import ./hold_sheet
import ./layout { Shell }
import ./parts { PassageLine }

view HoldsScreen() at "/holds" in Shell {
  live me = await Server.account.me()
  live board = await Server.holds.board()
  live packs = @me.may.has(:pack)

  <title>"Hold list"</title>
  <header>
    <hgroup>
      <h1>"Hold list"</h1>
      <p>
        if @packs {
          "Pallets that aren't cleared for where they're headed."
        } else {
          "Pallets that are held because of a spray on one of your blocks."
        }
      </p>
    </hgroup>
    if @packs {
      <a class="button primary screen-only" href="/pallets/new">
        <Icon name={icons.plus}/>"Record a pallet"
      </a>
    }
  </header>
  if @me.may.has(:manage) { <FirstSteps/> }
  if @packs { <Totals board={@board}/> }
  if @me.may.has(:manage) { <Attention/> }
  if @board.holds.is_empty() {
    <div class="empty"><Icon name={icons.circle_check}/><p>"Nothing is on hold."</p></div>
  } else {
    <HoldTable rows={@board.holds} packs={@packs}/>
  }
}

view Totals(board: Board) {
  <dl class="stats">
    <Total
      status={:at_risk}
      count={board.holds.count(it => it.status is :at_risk)}
      hint="Gone, and no longer cleared"
    />
    <Total
      status={:held}
      count={board.holds.count(it => it.status is :held)}
      hint="In store, and can't ship"
    />
    <Total status={:cleared} count={board.cleared} hint="In store, and ready to ship"/>
    <Total status={:shipped} count={board.shipped} hint="Gone, and still cleared"/>
  </dl>
}

view Total(status: Status, count: Int, hint: Str) {
  <div class="total" class.tinted={count > 0} data-status={status.name}>
    <dt><a href="/pallets?filter=status:{status.name}">{status.title}</a></dt>
    <dd>"{count.with_commas()}"</dd>
    <dd class="wide-only">{hint}</dd>
  </div>
}

fn columns_for(packs: Bool) -> List<Column> {
  var columns: List<Column> = [
    data_table.column("label", "Pallet"),
    data_table.column("status", "Status", cell_class: "card-top"),
    data_table.column("market", "Headed for", filter: true, cell_class: "wrap", also_shows: [
      "passage.reference", "passage.vessel",
    ]),
    data_table.column("causes", "Spray responsible", cell_class: "wrap causes-cell"),
  ]
  if packs {
    columns.push(data_table.column("open", "Still open", cell_class: "wrap", has_data: false))
  }

  columns
}

view HoldTable(rows: List<Hold>, packs: Bool) {
  live columns = columns_for(packs)
  live table = data_table.table(rows, hold => hold.id, @columns, default_sort: "status")
  live shown_ids = PalletIds.of(@table.page.map(row => copy row.id))
    else panic("a table's page has up to 100 rows")
  live explanations = Server.holds.explain(@shown_ids)

  fn download() {
    sheet = await hold_sheet.text(@table.matching_rows(), packs)
    Files.download(File([sheet], "hold-list.csv"))
  }

  <DataTable table={@table} label="Holds" class="holds">
    view buttons() {
      <button class="wide-only" on.click={await download()}>
        <Icon name={icons.download}/>"Download"
      </button>
    }
    view cell(hold, field) {
      explained = @explanations?.first_where(it => it.hold.id == hold.id)
      match field {
        "label" if packs => <a href="/pallets/{hold.id}"><strong>{hold.label}</strong></a>
        "label" => <strong>{hold.label}</strong>
        "status" => <StatusBadge status={hold.status}/>
        "market" => <div class="two-lines">
          <span>{hold.market}</span>
          if hold.passage is some(passage) { <small><PassageLine passage={passage}/></small> }
        </div>
        "open" if hold.status is :at_risk => <span class="muted">"Already shipped"</span>
        "open" => if explained is some(found) { <OpenMarkets names={found.open_markets}/> }
        else => if explained is some(found) { <Causes explained={found}/> } else { "{hold.causes}" }
      }
    }
  </DataTable>
}

view Causes(explained: Explained) {
  <div class="stack tight causes">
    for i, finding in explained.findings key i {
      <Explanation finding={finding} recorded_at={explained.recorded_at}/>
    }
  </div>
}
