// One consignment: where it's going, what's in it, and what has happened to it.
import icons { Icon }
import ../../share/dates
import ../../src/consignments
import ./booking_form { EditDialog }
import ./layout { Shell }
import ./parts { History }

view ConsignmentScreen(id: Text) at "/consignments/{id}" in Shell {
  live consignment = await Server.consignments.one(id)
  live details = @consignment.booking
  var is_editing = false

  <title>"Consignment {@details.reference}"</title>
  <header>
    <hgroup>
      <h1>"Consignment {@details.reference}"</h1>
      <p>
        "For {@consignment.market}, to {@details.buyer} on the {@details.vessel}, arriving on {dates.long(@details.arrives_on)}"
      </p>
    </hgroup>
    <button class="screen-only" on.click={@is_editing = true}>
      <Icon name={icons.pencil}/>"Edit details"
    </button>
  </header>
  <History lines={@consignment.history}/>
  if @is_editing {
    <EditDialog consignment={@consignment} on.close={@is_editing = false}/>
  }
}
