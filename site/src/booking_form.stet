// The forms that open a consignment and edit its details.
import editing { Draft }
import router
import ../../src/booking { Booking }
import ../../src/consignments { ConsignmentPage }
import ../../src/packing
import ./parts { DialogButtons, Field, FormDialog, MarketField }

pub view OpenDialog(on.close) {
  var draft = Draft<Booking>.blank()

  <FormDialog title="Open a consignment" on.close={on.close()}>
    <form
      edits={edit @draft}
      key={1}
      on.submit={
        id = await Server.booking.open(form)
        router.push("/consignments/{id}")
      }
    >
      <ReferenceAndMarket details={edit @draft}/>
      <VoyageFields details={edit @draft}/>
      <DialogButtons accept="Open consignment" on.cancel={on.close()}/>
    </form>
  </FormDialog>
}

pub view EditDialog(consignment: ConsignmentPage, on.close) {
  var draft = Draft.of(consignment.booking)

  <FormDialog title="Edit {consignment.booking.reference}" on.close={on.close()}>
    <form
      edits={edit @draft}
      key={consignment.id}
      on.submit={
        await Server.booking.update(consignment.id, form)
        on.close()
      }
    >
      if consignment.phase is :loading { <ReferenceAndMarket details={edit @draft}/> }
      <VoyageFields details={edit @draft}/>
      if consignment.phase is :departed {
        <p class="muted">
          "A new buyer or vessel makes the latest statement not valid, so issue a fresh one."
        </p>
      }
      <DialogButtons accept="Save" on.cancel={on.close()}/>
    </form>
  </FormDialog>
}

view ReferenceAndMarket(edit details: Draft<Booking>) {
  live markets = Server.packing.markets()

  <Field label="Reference" value={edit @details.reference} required autocomplete="off"/>
  if @markets is some(markets) {
    <MarketField label="Destination market" markets={markets} value={edit @details.market_id}/>
  }
}

view VoyageFields(edit details: Draft<Booking>) {
  <Field label="Buyer's name" value={edit @details.buyer} required/>
  <Field label="Vessel's name" value={edit @details.vessel} required/>
  <Field label="Arrival date" type="date" value={edit @details.arrives_on} required/>
}
