// What can be done with a whole consignment.
import calls
import icons { Icon }
import widgets/dialog
import ../../src/consignments { ConsignmentPage }
import ../../src/departure
import ../../src/statements

pub view DepartButton(consignment: ConsignmentPage) {
  live decision = calls.deciding_on(consignment.position)
  live pallets = consignment.pallets.size.with_noun("pallet", "pallets")

  <button
    class="primary"
    disabled={consignment.pallets.is_empty()}
    on.click={
      question: Text = "Ship {@pallets} to {consignment.market} in {consignment.booking.reference}?"
      if await dialog.confirm(question, accept: "Ship them") {
        await Server.departure.depart(@decision.seen)
      }
    }
  >
    <Icon name={icons.ship}/>"Depart"
  </button>
}

pub view ReissueButton(consignment: ConsignmentPage) {
  live decision = calls.deciding_on(consignment.position)

  <button class="small screen-only" on.click={await Server.statements.reissue(@decision.seen)}>
    "Issue a fresh statement"
  </button>
}
