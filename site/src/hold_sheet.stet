// The hold list as a spreadsheet, for the coolstore or an auditor.
import csv
import ../../src/holds { Hold, PalletIds }
import ../../src/ledger { Finding }
import ../../src/passages { Passage }

const holds_in_each_call = 25

// There's a row for each spray that holds each pallet. This waits for the server to name them.
pub fn text(rows: List<Hold>, has_consignments: Bool) -> Text {
  var sheet = csv.Writer.for_people(',', [:words])
  var headings: List<Text> = [
    "Pallet", "Status", "Headed for", "Block", "Product", "Sprayed", "Picked", "Wait in days",
  ]
  if has_consignments { headings += ["Consignment", "Vessel", "Arrives"] }
  sheet.write_row(headings)
  for some_rows in rows.chunks(holds_in_each_call) {
    ids = PalletIds.of(some_rows.map(hold => copy hold.id)) else panic("a call may ask about 100")
    for explained in await Server.holds.explain(ids) {
      for found in explained.findings {
        var row = cells(explained.hold, found)
        if has_consignments { row += passage_cells(explained.hold.passage) }
        sheet.write_row(row)
      }
    }
  }

  "\u{feff}{sheet.take_text()}"  // Excel needs this mark to read the text as UTF-8.
}

fn cells(hold: Hold, found: Finding) -> List<Text> {
  wait = found.cause.wait.map(days => Text("{days}")) else "Not set"
  [
    hold.label,
    hold.status.title,
    hold.market,
    found.block,
    found.cause.product,
    "{found.cause.sprayed_on}",
    "{found.picked_on}",
    wait,
  ]
}

fn passage_cells(passage: Passage?) -> List<Text> {
  known = passage else return ["", "", ""]
  [known.reference, known.vessel, "{known.arrives_on}"]
}
