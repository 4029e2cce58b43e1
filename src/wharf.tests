// What the scenes about consignments start from.
import calls
import server/scenarios { TestClient }
import ./booking { Booking }
import ./clearance { date }
import ./consignments { ConsignmentPage }
import ./exporter { Exporter, set_up }
import ./packing { recording }
import ./records { Label }
import ./waits { set_wait }

// KP-1 has North and KP-2 has East, both picked on 25 February and headed for Japan. C-1 is an
// empty consignment for Japan, and C-2 one for China. Copper needs 21 days for the EU.
pub data Wharf { firm: Exporter, eu: Text, kp1: Text, kp2: Text, c1: Text, c2: Text }

pub fn set_up_wharf() -> Wharf {
  firm = set_up()
  eu = firm.officer.send(Server.waits.add(:market, "EU"))
  set_wait(firm.officer, eu, firm.copper, 21)
  kp1 = firm.pat.send(recording("KP-1", firm.japan, [(firm.north, "2027-02-25")]))
  kp2 = firm.pat.send(recording("KP-2", firm.japan, [(firm.east, "2027-02-25")]))
  c1 = firm.pat.send(Server.booking.open(southern_star("C-1", firm.japan)))
  c2 = firm.pat.send(Server.booking.open(Booking {
    ..southern_star("C-2", firm.china),
    buyer: "Canton Fruit",
    vessel: "Tasman Trader",
  }))

  Wharf { firm, eu, kp1, kp2, c1, c2 }
}

pub fn southern_star(reference: Label, market_id: Text) -> Booking {
  Booking {
    reference,
    market_id,
    buyer: "Tokyo Fresh",
    vessel: "Southern Star",
    arrives_on: date("2027-03-20"),
  }
}

pub fn Wharf.page(self, id: Str) -> ConsignmentPage { @firm.pat.send(Server.consignments.one(id)) }

pub fn Wharf.edit_as(self, client: TestClient, id: Str, make_edit: fn(edit Booking)) {
  seen = @page(id).booking
  var wanted = copy seen
  make_edit(edit wanted)
  _ = client.send(Server.booking.update(id, calls.Edit.of(seen, wanted)))
}
