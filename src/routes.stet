// The server's routes.
import server/backend
import server/http
import ./account
import ./account_mail
import ./alerts
import ./block_pallets
import ./blocks
import ./booking
import ./consignments
import ./corrections
import ./departure
import ./dispatch
import ./holds
import ./loading
import ./packing
import ./pallet_list
import ./pallets
import ./people
import ./picking
import ./reset
import ./sample
import ./spray_review
import ./sprays
import ./state { database }
import ./statements
import ./voyages
import ./waits

pub fn config() -> http.Config {
  http.Config {
    logged_params: ["id"],  // The log shows each mutation's id, so it mustn't be a secret.
  }
}

// A file's add_routes serves its queries and mutations.
pub fn add(edit router: backend.Router) {
  account.add_routes(edit router)
  block_pallets.add_routes(edit router)
  blocks.add_routes(edit router)
  booking.add_routes(edit router)
  consignments.add_routes(edit router)
  corrections.add_routes(edit router)
  departure.add_routes(edit router)
  dispatch.add_routes(edit router)
  holds.add_routes(edit router)
  loading.add_routes(edit router)
  packing.add_routes(edit router)
  pallet_list.add_routes(edit router)
  pallets.add_routes(edit router)
  people.add_routes(edit router)
  picking.add_routes(edit router)
  reset.add_routes(edit router)
  sample.add_routes(edit router)
  spray_review.add_routes(edit router)
  sprays.add_routes(edit router)
  statements.add_routes(edit router)
  voyages.add_routes(edit router)
  waits.add_routes(edit router)
  backend.add_sign_out(edit router, database)
  router.background(() => alerts.send_queued())
  router.background(() => account_mail.send_links(database))
}

// Says who sent each request.
pub fn identify(request: backend.Credentials) -> backend.Identity {
  backend.identify(request, database.members())
}
