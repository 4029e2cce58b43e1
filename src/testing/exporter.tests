// The small exporter that most scenes start from. A scene's today is 1 March 2027.
import server/scenarios { TestClient }
import ../../share/status { Status }
import ../blocks
import ../pallets
import ../waits
import ./accounts { invited, signed_in }
import ./export_calls { recording, set_wait, spraying }
import ./values { hayward }

// Gina grows Riverbend's North and South blocks, and Hemi grows Hilltop's East. Pat packs.
pub data Exporter {
  officer: TestClient,
  gina: TestClient,
  hemi: TestClient,
  pat: TestClient,
  gina_id: Text,
  hemi_id: Text,
  north: Text,
  south: Text,
  east: Text,
  japan: Text,
  china: Text,
  copper: Text,
  oil: Text,
}

// Copper needs 14 days for Japan and 7 for China. Oil needs 3 for Japan and 10 for China.
pub fn set_up() -> Exporter {
  officer = signed_in("officer")
  ((gina, gina_id), (hemi, hemi_id)) = (invited("gina", :grower), invited("hemi", :grower))
  japan = officer.send(Server.waits.add(:market, "Japan"))
  china = officer.send(Server.waits.add(:market, "China"))
  copper = officer.send(Server.waits.add(:product, "Copper"))
  oil = officer.send(Server.waits.add(:product, "Oil"))
  set_wait(officer, japan, copper, 14)
  set_wait(officer, china, copper, 7)
  set_wait(officer, japan, oil, 3)
  set_wait(officer, china, oil, 10)
  north = officer.send(Server.blocks.add(hayward("Riverbend", "North", gina_id)))
  south = officer.send(Server.blocks.add(hayward("Riverbend", "South", gina_id)))
  east = officer.send(Server.blocks.add(hayward("Hilltop", "East", hemi_id)))
  pat = invited("pat", :packer).0
  Exporter {
    officer,
    gina,
    hemi,
    pat,
    gina_id,
    hemi_id,
    north,
    south,
    east,
    japan,
    china,
    copper,
    oil,
  }
}

// Records a pallet for Japan, and returns its id.
pub fn pack_north(firm: Exporter) -> Text {
  firm.pat.send(recording("KP-1", firm.japan, [(firm.north, "2027-02-25")]))
}

// This closes Japan to that pallet, but not China.
pub fn report_copper(firm: Exporter) {
  _ = firm.gina.send(spraying(firm.north, firm.copper, "2027-02-15"))
}

pub fn status_of(firm: Exporter, id: Str) -> Status { firm.pat.send(Server.pallets.one(id)).status }
