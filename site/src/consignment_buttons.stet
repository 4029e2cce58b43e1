// What can be done with a whole consignment.
import calls
import icons { Icon }
import widgets/dialog
import ../../src/consignments { ConsignmentPage }
import ../../src/departure
import ../../src/statements
import ../../src/voyages
import ./findings
import ./parts { ReasonDialog }

pub view DepartButton(consignment: ConsignmentPage) {
  live decision = calls.deciding_on(consignment.position)
  live pallets = consignment.pallets.size.with_noun("pallet", "pallets")

  <button
    class="primary"
    disabled={consignment.pallets.is_empty()}
    on.click={
      question: Text = "Ship {@pallets} to {consignment.market} in {consignment.booking.reference}?"
      if await dialog.confirm(question, accept: "Ship them") {
        await Server.departure.depart(@decision.seen)
      }
    }
  >
    <Icon name={icons.ship}/>"Depart"
  </button>
}

pub view ReissueButton(consignment: ConsignmentPage) {
  live decision = calls.deciding_on(consignment.position)

  <button class="small screen-only" on.click={await Server.statements.reissue(@decision.seen)}>
    "Issue a fresh statement"
  </button>
}

pub view FollowUpButton(consignment: ConsignmentPage) {
  live decision = calls.deciding_on(consignment.risk)
  live at_risk = consignment.pallets.count(it => it.status is :at_risk)
  live covered = findings.waits_in(consignment.sprays.map(it => copy it.cause))
  var is_asking = false

  if @at_risk > 0 {
    <button class="primary" on.click={@is_asking = true}>
      "Follow up {@at_risk.with_noun("pallet", "pallets")}"
    </button>
  }
  if @is_asking {
    <ReasonDialog
      title="Consignment {consignment.booking.reference}"
      effect="Say what was done, such as a recall. Each pallet that's at risk leaves the hold list, unless another spray turns up or a wait grows ({@covered})."
      accept="Record a follow-up"
      on.send={await Server.voyages.follow_up(@decision.seen, value)}
      on.close={@is_asking = false}
    />
  }
}
