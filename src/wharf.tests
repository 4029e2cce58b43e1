// What the scenes about consignments start from.
import calls { ExportCall, Seen }
import server/scenarios { TestClient }
import ../share/status { Status }
import ./booking { Booking }
import ./clearance { date }
import ./consignments { ConsignmentPage }
import ./departure
import ./dispatch { status_of }
import ./exporter { Exporter, set_up }
import ./loading { Named }
import ./packing { recording }
import ./pallets
import ./positions { Position }
import ./records { Label, Statement }
import ./sprays { spraying }
import ./statements
import ./voyages { Diversion }
import ./waits { set_wait }

// KP-1 has North and KP-2 has East, both picked on 25 February and headed for Japan. C-1 is an
// empty consignment for Japan, and C-2 one for China. Copper needs 21 days for the EU.
pub data Wharf { firm: Exporter, eu: Text, kp1: Text, kp2: Text, c1: Text, c2: Text }

pub fn set_up_wharf() -> Wharf {
  firm = set_up()
  eu = firm.officer.send(Server.waits.add(:market, "EU"))
  set_wait(firm.officer, eu, firm.copper, 21)
  kp1 = firm.pat.send(recording("KP-1", firm.japan, [(firm.north, "2027-02-25")]))
  kp2 = firm.pat.send(recording("KP-2", firm.japan, [(firm.east, "2027-02-25")]))
  c1 = firm.pat.send(Server.booking.open(southern_star("C-1", firm.japan)))
  c2 = firm.pat.send(Server.booking.open(Booking {
    ..southern_star("C-2", firm.china),
    buyer: "Canton Fruit",
    vessel: "Tasman Trader",
  }))

  Wharf { firm, eu, kp1, kp2, c1, c2 }
}

pub fn southern_star(reference: Label, market_id: Text) -> Booking {
  Booking {
    reference,
    market_id,
    buyer: "Tokyo Fresh",
    vessel: "Southern Star",
    arrives_on: date("2027-03-20"),
  }
}

pub fn Wharf.page(self, id: Str) -> ConsignmentPage { @firm.pat.send(Server.consignments.one(id)) }

pub fn Wharf.edit_as(self, client: TestClient, id: Str, make_edit: fn(edit Booking)) {
  seen = @page(id).booking
  var wanted = copy seen
  make_edit(edit wanted)
  _ = client.send(Server.booking.update(id, calls.Edit.of(seen, wanted)))
}

fn by_label(labels: Str) -> List<Named> { labels.words().list().map(it => Named.labelled(it)) }

pub fn loading_of(id: Str, market_id: Str, labels: Str) -> ExportCall<()> {
  Server.loading.load(id, market_id, by_label(labels))
}

pub fn unloading_of(id: Str, labels: Str) -> ExportCall<()> {
  Server.loading.unload(id, by_label(labels))
}

pub fn Wharf.labels(self, id: Str) -> List<Text> { @page(id).pallets.map(it => copy it.label) }

// Where KP-1 and KP-2 are headed.
pub fn Wharf.markets(self) -> List<Text> {
  [@kp1, @kp2].map(id => @firm.pat.send(Server.pallets.one(id)).market)
}

// The newest line comes first.
pub fn Wharf.history(self, id: Str) -> List<Text> { @page(id).history.map(it => copy it.text) }

pub fn Wharf.pallet_history(self, id: Str) -> List<Text> {
  @firm.pat.send(Server.pallets.one(id)).history.map(it => copy it.text)
}

pub fn Wharf.statuses(self) -> List<Status> { [@kp1, @kp2].map(id => status_of(@firm, id)) }

// This is sent from the page as it is now.
pub fn Wharf.departure_of(self, id: Str) -> ExportCall<()> {
  Server.departure.depart(Seen.of(@page(id).position))
}

pub fn Wharf.depart_with_both(self) {
  @firm.pat.send(loading_of(@c1, @firm.japan, "KP-1 KP-2"))
  @firm.pat.send(@departure_of(@c1))
}

pub fn Wharf.reissue_of(self, id: Str) -> ExportCall<()> {
  Server.statements.reissue(Seen.of(@page(id).position))
}

pub fn Wharf.statement(self, id: Str, number: Int) -> Statement {
  @firm.pat.send(Server.statements.one(id, number)).statement
}

// Why each statement isn't valid, oldest first. The consignment's page has to agree.
pub fn Wharf.faults(self, id: Str) -> List<List<Text>> {
  @page(id).statements.reversed().map(row => {
    faults = @firm.pat.send(Server.statements.one(id, row.number)).faults
    expect row.is_valid == faults.is_empty()
    faults
  })
}

pub fn Wharf.follow_up_of(self, id: Str) -> ExportCall<()> {
  Server.voyages.follow_up(Seen.of(@page(id).risk), "Why.")
}

pub fn Wharf.diversion_of(self, id: Str, market_id: Text) -> ExportCall<()> {
  diversion = Diversion {
    market_id,
    buyer: "Shanghai Produce",
    arrives_on: date("2027-03-24"),
    reason: "Why.",
  }

  Server.voyages.divert(Seen.of(@page(id).position), diversion)
}

// ## Requests for the searches to copy
// Their fruit was picked before any of the block's sprays, and there have to be two markets.

fn label_for(name: Str, number: Int) -> Label {
  Label.of("{name}-at-sea-{number}") else panic("a name is all letters")
}

fn position_seen_by(client: TestClient, id: Str) -> Seen<Position> {
  Seen.of(client.send(Server.consignments.one(id)).position)
}

// Returns the id of a consignment that's waiting for a follow-up.
pub fn put_at_risk(officer: TestClient, name: Str, block: Str, product: Str) -> Text {
  (market, label) = (copy officer.send(Server.packing.markets())[0].id, label_for(name, 1))
  _ = officer.send(recording(label, market, [(block, "2027-02-10")]))
  id = officer.send(Server.booking.open(southern_star(label, market)))
  officer.send(loading_of(id, market, label))
  officer.send(Server.departure.depart(position_seen_by(officer, id)))
  _ = officer.send(spraying(block, product, "2027-02-09"))
  id
}

pub fn follow_up_load(officer: TestClient, id: Str) {
  officer.send(
    Server.voyages.follow_up(Seen.of(officer.send(Server.consignments.one(id)).risk), "Why.")
  )
}

// Makes each of the other requests about a consignment.
pub fn sail_round(officer: TestClient, packer: TestClient, name: Str, block: Str) {
  markets = packer.send(Server.packing.markets())
  labels = [label_for(name, 2), label_for(name, 3)]
  for label in labels {
    _ = packer.send(recording(label, markets[0].id, [(block, "2027-02-08")]))
  }

  details = southern_star(labels[0], markets[0].id)
  id = packer.send(Server.booking.open(details))
  change = calls.Edit.of(details, Booking { ..details, vessel: "Coral Chief" })
  _ = packer.send(Server.booking.update(id, change))
  both: Text = "{labels[0]} {labels[1]}"
  loading = loading_of(id, markets[0].id, both)
  for call in [copy loading, unloading_of(id, both), loading] { packer.send(call) }

  packer.send(Server.departure.depart(position_seen_by(packer, id)))
  _ = packer.send(Server.statements.one(id, 1))
  officer.send(Server.statements.reissue(position_seen_by(officer, id)))
  diversion = Diversion {
    market_id: markets[1].id,
    buyer: "Another",
    arrives_on: details.arrives_on,
    reason: "Why.",
  }

  officer.send(Server.voyages.divert(position_seen_by(officer, id), diversion))
}
