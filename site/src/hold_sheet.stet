// The hold list as a spreadsheet, for the coolstore or an auditor.
import csv
import ../../src/holds { Hold }

// There's a row for each spray that holds each pallet.
pub fn text(rows: [Hold]) -> Text {
  var sheet = csv.Writer.for_people(',', [:words])
  sheet.write_row([
    "Pallet", "Status", "Headed for", "Block", "Product", "Sprayed", "Picked", "Wait in days",
  ])
  for hold in rows {
    for found in hold.findings {
      wait = found.cause.wait.map(days => Text("{days}")) else "Not set"
      sheet.write_row([
        hold.label,
        hold.status.title,
        hold.market,
        found.block,
        found.cause.product,
        "{found.cause.sprayed_on}",
        "{found.picked_on}",
        wait,
      ])
    }
  }

  "\u{feff}{sheet.take_text()}"  // Excel needs this mark to read the text as UTF-8.
}
