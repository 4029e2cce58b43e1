// The calls that a page would make. A `reader` is whoever's page a call is built from, as it is
// now, and anyone may then send it.
import calls { Edit, ExportCall, Seen }
import server/scenarios { TestClient }
import ../consignments
import ../corrections
import ../loading { Named }
import ../packing
import ../pallet_contents { Contents }
import ../pallets
import ../positions { Position, Risk }
import ../records { Days, Label }
import ../sprays { NewSpray }
import ../voyages
import ../waits { Axis, Sheet, Wait }
import ./values { contents_of, date }

// ## Waits and sprays

// Changes some of one market's waits, or one product's, from the table as it is now.
pub fn saving_of(reader: TestClient, axis: Axis, id: Str, changed: [Wait]) -> ExportCall<Sheet> {
  all = reader.send(Server.waits.whole_table())
  along = if axis is :market { copy all.markets } else { copy all.products }
  seen = (along.first_where(it => it.id == id) else panic("not listed")).sheet
  waits = seen.waits.map(wait => copy (changed.first_where(it => it.id == wait.id) else wait))
  Server.waits.update(axis, id, Edit.of(seen, Sheet { ..seen, waits }))
}

pub fn set_wait(officer: TestClient, market_id: Str, product_id: Str, days: Days?) {
  _ = officer.send(saving_of(officer, :market, market_id, [Wait { id: product_id, days }]))
}

pub fn spraying(block_id: Text, product_id: Text, day: Str) -> ExportCall<Int> {
  Server.sprays.log(NewSpray { block_ids: [block_id], product_id, sprayed_on: date(day) })
}

// ## Pallets

pub fn recording(label: Label, market_id: Str, fruit: [(Str, Str)]) -> ExportCall<Text> {
  Server.packing.record(contents_of(label, fruit), market_id)
}

pub fn correction_of(reader: TestClient, id: Str, wanted: Contents) -> ExportCall<Contents> {
  seen = reader.send(Server.pallets.one(id))
  Server.corrections.correct(id, seen.corrections, Edit.of(seen.contents, wanted), "Typo.")
}

pub fn seen_by(reader: TestClient, id: Str) -> Seen<Position> {
  Seen.of(reader.send(Server.pallets.one(id)).position)
}

pub fn risk_seen_by(reader: TestClient, id: Str) -> Seen<Risk> {
  Seen.of(reader.send(Server.pallets.one(id)).risk)
}

// ## Consignments

pub fn loading_of(id: Str, market_id: Str, labels: Str) -> ExportCall<()> {
  Server.loading.load(id, market_id, by_label(labels))
}

pub fn unloading_of(id: Str, labels: Str) -> ExportCall<()> {
  Server.loading.unload(id, by_label(labels))
}

fn by_label(labels: Str) -> List<Named> { labels.words().list().map(it => Named.labelled(it)) }

pub fn cargo_seen_by(reader: TestClient, id: Str) -> Seen<Position> {
  Seen.of(reader.send(Server.consignments.one(id)).position)
}

pub fn cargo_follow_up_of(reader: TestClient, id: Str) -> ExportCall<()> {
  Server.voyages.follow_up(Seen.of(reader.send(Server.consignments.one(id)).risk), "Why.")
}
