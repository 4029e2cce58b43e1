// One consignment: where it's going, what's in it, and what has happened to it.
import icons { Icon }
import extra/data_table
import ../../share/dates
import ../../share/status { Status }
import ../../src/account
import ../../src/consignments { ConsignmentPage, SprayAgainst }
import ./booking_form { EditDialog }
import ./consignment_buttons { DepartButton, DivertButton, FollowUpButton, ReissueButton }
import ./findings { OpenMarkets, StatusBadge }
import ./layout { Shell }
import ./loading_forms { LoadByLabel, UnloadSelected }
import ./parts { History }
import ./ticks { TickingTable, ticking }

view ConsignmentScreen(id: Text) at "/consignments/{id}" in Shell {
  live me = await Server.account.me()
  live consignment = await Server.consignments.one(id)
  live details = @consignment.booking
  live is_loading = @consignment.phase is :loading
  var is_editing = false

  <title>"Consignment {@details.reference}"</title>
  <header>
    <hgroup>
      <h1>"Consignment {@details.reference}"</h1>
      <p>
        "For {@consignment.market}, to {@details.buyer} on the {@details.vessel}, arriving on {dates.long(@details.arrives_on)}"
      </p>
    </hgroup>
    if @is_loading or @me.may.has(:manage) {
      <button class="screen-only" on.click={@is_editing = true}>
        <Icon name={icons.pencil}/>"Edit details"
      </button>
    }
  </header>
  <div class="banner tinted" data-status={most_urgent(@consignment)?.name}>
    <hgroup role="status"><h2>{@consignment.phase.title}</h2><p>{summary(@consignment)}</p></hgroup>
    if @is_loading {
      <DepartButton consignment={@consignment}/>
    } else if @me.may.has(:manage) {
      <DivertButton consignment={@consignment}/>
      <FollowUpButton consignment={@consignment}/>
    }
  </div>
  <div class="columns from-top pallet-details">
    <section class="stack">
      <h2>"Pallets"</h2>
      if @is_loading { <LoadByLabel id={id} market_id={@details.market_id}/> }
      <CargoTable consignment={@consignment}/>
      if not @is_loading and @me.may.has(:manage) {
        <p class="muted screen-only">"To take a pallet out, open it and return it to store."</p>
      }
    </section>
    <div class="stack">
      if not @consignment.pallets.is_empty() {
        <section>
          <h2>"Markets open to the whole load"</h2>
          <OpenMarkets names={@consignment.open_markets}/>
        </section>
      }
      if not @consignment.sprays.is_empty() { <SprayList sprays={@consignment.sprays}/> }
      if not @is_loading {
        <section>
          <h2>"Statements"</h2>
          <StatementList consignment={@consignment}/>
          if @me.may.has(:manage) { <ReissueButton consignment={@consignment}/> }
        </section>
      }
      <History lines={@consignment.history}/>
    </div>
  </div>
  if @is_editing {
    <EditDialog consignment={@consignment} on.close={@is_editing = false}/>
  }
}

fn most_urgent(consignment: ConsignmentPage) -> Status? {
  consignment.pallets.map(it => it.status).min_by(it => Int(it))
}

fn summary(consignment: ConsignmentPage) -> Text {
  if consignment.pallets.is_empty() { return "It has no pallets." }
  pallets = consignment.pallets.size.with_noun("pallet", "pallets")
  uncleared = consignment.pallets.count(it => it.status is not :cleared | :shipped)
  if uncleared == 0 {
    return "It has {pallets}, all cleared for {consignment.market}."
  }

  "It has {pallets}, of which {uncleared.with_noun("isn't", "aren't")} cleared for {consignment.market}."
}

view CargoTable(consignment: ConsignmentPage) {
  live columns = [
    data_table.column("label", "Pallet"),
    data_table.column("status", "Status", cell_class: "card-top"),
  ]
  live ticks = ticking(
    consignment.pallets,
    it => it.id,
    @columns,
    default_sort: "status",
    selectable: consignment.phase is :loading,
  )

  <TickingTable ticks={@ticks} empty="There are no pallets in it.">
    view buttons() {
      <UnloadSelected id={consignment.id} selected={@ticks.ticked} on.done={@ticks.clear()}/>
    }
    view cell(pallet, field) {
      if field == "status" {
        <StatusBadge status={pallet.status}/>
      } else {
        <a class="row-link" href="/pallets/{pallet.id}"><strong>{pallet.label}</strong></a>
      }
    }
  </TickingTable>
}

view SprayList(sprays: [SprayAgainst]) {
  <section>
    <h2>"Sprays responsible"</h2>
    <ul class="list against">
      for spray in sprays {
        <li>
          <div>
            <p>
              <strong>{spray.cause.product}</strong>
              " on " <a href="/blocks/{spray.block_id}">{spray.block}</a>
              ", {dates.long(spray.cause.sprayed_on)}"
            </p>
            <small>"Wait: {findings.wait_of(spray.cause)}"</small>
          </div>
        </li>
      }
    </ul>
  </section>
}

view StatementList(consignment: ConsignmentPage) {
  <ul class="list statements">
    for statement in consignment.statements {
      <li>
        <div>
          <a href="/consignments/{consignment.id}/statements/{statement.number}">
            "Statement {statement.number}"
          </a>
          <small>"{statement.market}, {parts.day_and_time(statement.issued_at)}"</small>
          for fault in statement.name_faults { <p class="danger">{fault}</p> }
        </div>
        if statement.is_valid {
          <span class="badge success">"Valid"</span>
        } else {
          <span class="badge danger">"Not valid"</span>
        }
      </li>
    }
  </ul>
}
