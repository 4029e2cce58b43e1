// What the scenes about consignments start from.
import calls { ExportCall }
import server/scenarios { TestClient }
import ../../share/status { Status }
import ../booking { Booking }
import ../consignments { ConsignmentPage }
import ../departure
import ../pallets
import ../records { Statement }
import ../statements
import ../voyages { Diversion }
import ../waits
import ./export_calls { cargo_seen_by, loading_of, recording, set_wait }
import ./exporter { Exporter, set_up, status_of }
import ./values { date, southern_star }

// KP-1 has North and KP-2 has East, both picked on 25 February and headed for Japan. C-1 is an
// empty consignment for Japan, and C-2 one for China. Copper needs 21 days for the EU.
pub data Wharf { firm: Exporter, eu: Text, kp1: Text, kp2: Text, c1: Text, c2: Text }

pub fn set_up_wharf() -> Wharf {
  firm = set_up()
  eu = firm.officer.send(Server.waits.add(:market, "EU"))
  set_wait(firm.officer, eu, firm.copper, 21)
  kp1 = firm.pat.send(recording("KP-1", firm.japan, [(firm.north, "2027-02-25")]))
  kp2 = firm.pat.send(recording("KP-2", firm.japan, [(firm.east, "2027-02-25")]))
  c1 = firm.pat.send(Server.booking.open(southern_star("C-1", firm.japan)))
  c2 = firm.pat.send(Server.booking.open(Booking {
    ..southern_star("C-2", firm.china),
    buyer: "Canton Fruit",
    vessel: "Tasman Trader",
  }))

  Wharf { firm, eu, kp1, kp2, c1, c2 }
}

pub fn Wharf.page(self, id: Str) -> ConsignmentPage { @firm.pat.send(Server.consignments.one(id)) }

pub fn Wharf.edit_as(self, client: TestClient, id: Str, make_edit: fn(edit Booking)) {
  seen = @page(id).booking
  var wanted = copy seen
  make_edit(edit wanted)
  _ = client.send(Server.booking.update(id, calls.Edit.of(seen, wanted)))
}

pub fn Wharf.labels(self, id: Str) -> List<Text> { @page(id).pallets.map(it => copy it.label) }

// Where KP-1 and KP-2 are headed.
pub fn Wharf.markets(self) -> List<Text> {
  [@kp1, @kp2].map(id => @firm.pat.send(Server.pallets.one(id)).market)
}

// The newest line comes first.
pub fn Wharf.history(self, id: Str) -> List<Text> { @page(id).history.map(it => copy it.text) }

pub fn Wharf.pallet_history(self, id: Str) -> List<Text> {
  @firm.pat.send(Server.pallets.one(id)).history.map(it => copy it.text)
}

pub fn Wharf.statuses(self) -> List<Status> { [@kp1, @kp2].map(id => status_of(@firm, id)) }

// This is sent from the page as it is now.
pub fn Wharf.departure_of(self, id: Str) -> ExportCall<()> {
  Server.departure.depart(cargo_seen_by(@firm.pat, id))
}

pub fn Wharf.depart_with_both(self) {
  @firm.pat.send(loading_of(@c1, @firm.japan, "KP-1 KP-2"))
  @firm.pat.send(@departure_of(@c1))
}

pub fn Wharf.reissue_of(self, id: Str) -> ExportCall<()> {
  Server.statements.reissue(cargo_seen_by(@firm.pat, id))
}

pub fn Wharf.statement(self, id: Str, number: Int) -> Statement {
  @firm.pat.send(Server.statements.one(id, number)).statement
}

// Why each statement isn't valid, oldest first. The consignment's page has to agree.
pub fn Wharf.faults(self, id: Str) -> List<List<Text>> {
  @page(id).statements.reversed().map(row => {
    faults = @firm.pat.send(Server.statements.one(id, row.number)).faults
    expect row.is_valid == faults.is_empty()
    faults
  })
}

pub fn Wharf.diversion_of(self, id: Str, market_id: Text) -> ExportCall<()> {
  diversion = Diversion {
    market_id,
    buyer: "Shanghai Produce",
    arrives_on: date("2027-03-24"),
    reason: "Why.",
  }

  Server.voyages.divert(cargo_seen_by(@firm.pat, id), diversion)
}
