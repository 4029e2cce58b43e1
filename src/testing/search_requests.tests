// Requests about consignments, for access.tests and requests.tests to copy in their searches. Their
// fruit was picked before any of the block's sprays, and there have to be two markets.
import calls
import server/scenarios { TestClient }
import ../booking { Booking }
import ../departure
import ../packing
import ../records { Label }
import ../statements
import ../voyages { Diversion }
import ./export_calls { cargo_seen_by, loading_of, recording, spraying, unloading_of }
import ./values { label_of, southern_star }

fn label_for(name: Str, number: Int) -> Label { label_of("{name}-at-sea-{number}") }

// Returns the id of a consignment that's waiting for a follow-up.
pub fn put_at_risk(officer: TestClient, name: Str, block: Str, product: Str) -> Text {
  (market, label) = (copy officer.send(Server.packing.markets())[0].id, label_for(name, 1))
  _ = officer.send(recording(label, market, [(block, "2027-02-10")]))
  id = officer.send(Server.booking.open(southern_star(label, market)))
  officer.send(loading_of(id, market, label))
  officer.send(Server.departure.depart(cargo_seen_by(officer, id)))
  _ = officer.send(spraying(block, product, "2027-02-09"))
  id
}

// Makes each of the other requests about a consignment.
pub fn sail_round(officer: TestClient, packer: TestClient, name: Str, block: Str) {
  markets = packer.send(Server.packing.markets())
  labels = [label_for(name, 2), label_for(name, 3)]
  for label in labels {
    _ = packer.send(recording(label, markets[0].id, [(block, "2027-02-08")]))
  }

  details = southern_star(labels[0], markets[0].id)
  id = packer.send(Server.booking.open(details))
  change = calls.Edit.of(details, Booking { ..details, vessel: "Coral Chief" })
  _ = packer.send(Server.booking.update(id, change))
  both: Text = "{labels[0]} {labels[1]}"
  loading = loading_of(id, markets[0].id, both)
  for call in [copy loading, unloading_of(id, both), loading] { packer.send(call) }

  packer.send(Server.departure.depart(cargo_seen_by(packer, id)))
  _ = packer.send(Server.statements.one(id, 1))
  officer.send(Server.statements.reissue(cargo_seen_by(officer, id)))
  diversion = Diversion {
    market_id: markets[1].id,
    buyer: "Another",
    arrives_on: details.arrives_on,
    reason: "Why.",
  }

  officer.send(Server.voyages.divert(cargo_seen_by(officer, id), diversion))
}
