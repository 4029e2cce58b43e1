// What can be done with a whole consignment.
import calls
import icons { Icon }
import widgets/dialog
import ../../src/consignments { ConsignmentPage }
import ../../src/departure
import ../../src/packing
import ../../src/statements
import ../../src/voyages
import ./findings
import ./parts { DialogButtons, Field, FormDialog, MarketField, ReasonDialog, ReasonField }

pub view DepartButton(consignment: ConsignmentPage) {
  live decision = calls.deciding_on(consignment.position)
  live pallets = consignment.pallets.size.with_noun("pallet", "pallets")

  <button
    class="primary"
    disabled={consignment.pallets.is_empty()}
    on.click={
      question: Text = "Ship {@pallets} to {consignment.market} in {consignment.booking.reference}?"
      if await dialog.confirm(question, accept: "Ship them") {
        await Server.departure.depart(@decision.seen)
      }
    }
  >
    <Icon name={icons.ship}/>"Depart"
  </button>
}

pub view ReissueButton(consignment: ConsignmentPage) {
  live decision = calls.deciding_on(consignment.position)

  <button class="small screen-only" on.click={await Server.statements.reissue(@decision.seen)}>
    "Issue a fresh statement"
  </button>
}

pub view FollowUpButton(consignment: ConsignmentPage) {
  live decision = calls.deciding_on(consignment.risk)
  live at_risk = consignment.pallets.count(it => it.status is :at_risk)
  live covered = findings.waits_in(consignment.sprays.map(it => copy it.cause))
  var is_asking = false

  if @at_risk > 0 {
    <button class="primary" on.click={@is_asking = true}>
      "Follow up {@at_risk.with_noun("pallet", "pallets")}"
    </button>
  }
  if @is_asking {
    <ReasonDialog
      title="Consignment {consignment.booking.reference}"
      effect="Say what was done, such as a recall. Each pallet that's at risk leaves the hold list, unless another spray turns up or a wait grows ({@covered})."
      accept="Record a follow-up"
      on.send={await Server.voyages.follow_up(@decision.seen, value)}
      on.close={@is_asking = false}
    />
  }
}

pub view DivertButton(consignment: ConsignmentPage) {
  live decision = calls.deciding_on(consignment.position)
  var is_asking = false

  <button disabled={consignment.pallets.is_empty()} on.click={@is_asking = true}>
    <Icon name={icons.signpost}/>"Divert"
  </button>
  if @is_asking {
    <FormDialog title="Divert {consignment.booking.reference}" on.close={@is_asking = false}>
      <form
        on.submit={
          await Server.voyages.divert(@decision.seen, form)
          @is_asking = false
        }
      >
        <p class="muted">"Its pallets lose their follow-ups, and a new statement is issued."</p>
        <OtherMarkets consignment={consignment}/>
        <Field label="New buyer" name="buyer" required/>
        <Field label="New arrival date" name="arrives_on" type="date" required/>
        <ReasonField/>
        <DialogButtons accept="Divert the load" on.cancel={@is_asking = false}/>
      </form>
    </FormDialog>
  }
}

view OtherMarkets(consignment: ConsignmentPage) {
  live markets = Server.packing.markets()
  live open = (@markets else []).filter(
    it => it.id != consignment.booking.market_id and consignment.open_markets.has(it.name)
  )

  <MarketField label="New market" markets={@open} name="market_id"/>
  if @markets is not none and @open.is_empty() {
    <p class="alert warning">"No other market is open to the whole load."</p>
  }
}
