// Compares what the server sends each person with what a season's model says.
import time
import extra/data_table { Query }
import ./block_pallets
import ./consignments
import ./holds { PalletIds }
import ./ledger { Finding }
import ./pallet_list
import ./pallets
import ./picking
import ./season_model { Packed, Person }
import ./season_player { Season, on_day }
import ./spray_review
import ./sprays
import ./statements

const market_names: List<Text> = ["Japan", "China"]

fn name_of(person: Person) -> Text {
  if person is :officer { "Compliance" } else { person.name }
}

fn blamed(findings: [Finding]) -> List<(Text, Int)> {
  findings.map(it => (copy it.spray_id, Int(time.days_between(on_day(0), it.picked_on))))
}

fn open_markets(season: Season, pallet: Packed) -> List<Text> {
  var names = List<Text>()
  for market, name in market_names {
    if pallet.stage is not :cancelled and season.model.is_open(pallet.fruit, market) {
      names.push(name)
    }
  }

  names
}

pub fn compare_holds(season: Season, person: Person) {
  held = season.model.pallets.filter(it => season.model.status(person, it) is :held | :at_risk)
  board = season.client(person).send(Server.holds.board())
  expect board.holds.map(it => copy it.id) == held.map(it => copy it.id)
  expect season.client(person).send(Server.holds.count()) == held.size

  // Asking about every pallet explains only those that are on this person's list.
  ids = PalletIds.of(season.model.pallets.map(it => copy it.id)) else panic("a season has fewer")
  explained = season.client(person).send(Server.holds.explain(ids))
  expect explained.map(it => copy it.hold) == board.holds
  for i, found in explained {
    load = season.model.load_of(season.model.pallets.find(held[i]) else panic("it's one of them"))
    expect found.hold.passage.map(it => (copy it.id, it.arrives_on))
      == if person.is_staff() and load is some(at) {
        some((copy season.model.loads[at].id, on_day(season.model.loads[at].arrives)))
      } else {
        none
      }

    expect found.hold.status == season.model.status(person, held[i])
    expect blamed(found.findings) == season.model.objections(person, held[i].fruit, held[i].market)
    expect found.open_markets == if person.is_staff() { open_markets(season, held[i]) } else { [] }
  }

  statuses =
    season.model.pallets.filter(_ => person.is_staff()).map(it => season.model.status(person, it))
  expect board.cleared == statuses.count(it => it is :cleared)
  expect board.shipped == statuses.count(it => it is :shipped)
}

pub fn compare_pallets(edit season: Season) {
  rows = season.firm.pat.send(Server.pallet_list.page(Query { sort: "label", page_size: 100 })).rows
  expect rows.size == season.model.pallets.size
  for i, row in rows {
    pallet = copy season.model.pallets[i]
    expect row.status == season.model.status(:pat, pallet)
      and row.market == market_names[pallet.market]
    expect row.open_markets == open_markets(season, pallet)
    season.reached.add(row.status.name)
  }
}

pub fn compare_blocks(season: Season, person: Person) {
  rows = season.client(person).send(Server.picking.all_blocks())
  blocks = [0, 1, 2].filter(block => season.model.sees(person, block))
  expect rows.map(it => copy it.id) == blocks.map(block => season.block_id(block))
  for i, block in blocks {
    expect rows[i].openings.map(it => it.first_day)
      == [0, 1].map(market => season.model.next_picking(block, market).map(day => on_day(day)))
    diary = season.client(person).send(Server.sprays.diary(season.block_id(block)))
    expect diary.map(it => (copy it.id, it.sprayed_on, it.mark))
      == season.model.sprays
        .filter(it => it.block == block)
        .map(it => (copy it.id, on_day(it.day), it.mark))
    expect diary.map(spray => spray.remarks.map(it => (it.mark, copy it.line.author)))
      == season.model.sprays
        .filter(it => it.block == block)
        .map(spray => spray.remarks.map(it => (it.0, name_of(it.1))))
  }
}

pub fn compare_block_pallets(edit season: Season, person: Person) {
  for block in 0..3 {
    call = Server.block_pallets.page(season.block_id(block), Query { page_size: 100 })
    listing = season.attempt("list", person, call, season.model.sees(person, block)) else continue
    (rows, positions) = (copy listing.found.rows, season.model.pallets_from(block))
    expect rows.map(it => copy it.label) == positions.map(at => Text("KP-{at}"))
    expect listing.count == positions.size
    for i, at in positions {
      (row, pallet) = (rows[i], copy season.model.pallets[at])
      own = pallet.fruit.filter(it => season.model.sees(person, it.block))
      expect row.fruit.map(it => (copy it.block_id, it.picked_on))
        == own.map(it => (season.block_id(it.block), on_day(it.day)))
      expect row.has_other_fruit == (own != pallet.fruit)
      expect row.market == market_names[pallet.market]
      expect row.passage?.id
        == if person.is_staff() {
          season.model.load_of(at).map(it => copy season.model.loads[it].id)
        } else {
          none
        }

      status = season.model.status(person, pallet)
      expect row.status
        == if row.has_other_fruit and status is :cleared { none } else { some(status) }
      if row.status == :cleared { expect season.model.is_open(pallet.fruit, pallet.market) }
      if row.status is none { season.reached.add("shared") }
    }
  }
}

pub fn compare_records(season: Season) {
  expect season.firm.officer.send(Server.spray_review.waiting()).map(it => copy it.id).sorted()
    == season.model.sprays.filter(it => it.mark is :queried).map(it => copy it.id)
  for pallet in season.model.pallets {
    page = season.firm.pat.send(Server.pallets.one(pallet.id))
    expect page.verdicts.map(it => blamed(it.findings))
      == [0, 1].map(market => season.model.objections(:pat, pallet.fruit, market))
    expect page.history.reversed().map(it => copy it.author)
      == pallet.authors.map(it => name_of(it))
  }
}

pub fn compare_loads(edit season: Season) {
  rows = season.firm.pat.send(Server.consignments.list()).reversed()
  expect rows.size == season.model.loads.size
  for i, load in copy season.model.loads {
    (row, page) = (rows[i], season.page_of(load))
    statuses = load.pallets.map(it => season.model.status(:pat, season.model.pallets[it]))
    expect (row.phase is :departed) == load.has_departed and row.market == market_names[load.market]
    expect row.pallets == statuses.size
      and row.on_hold_list == statuses.count(it => it is :held | :at_risk)
    expect page.pallets.map(it => copy it.id)
      == load.pallets.map(it => copy season.model.pallets[it].id)
    expect page.pallets.map(it => it.status) == statuses
    expect page.open_markets
      == [0, 1].filter(it => season.model.is_load_open(load, it)).map(it => copy market_names[it])
    expect page.statements.reversed().map(it => it.is_valid)
      == List.filled_by(load.statements.size, at => season.model.is_valid(load, at))
    if page.statements.first() is some(latest) {
      season.reached.add(if latest.is_valid { "valid" } else { "not_valid" })
      if not latest.name_faults.is_empty() { season.reached.add("misnamed") }
    }
  }
}

pub fn compare_statements(season: Season) {
  for load in season.model.loads {
    for at, stated in load.statements {
      page = season.firm.pat.send(Server.statements.one(load.id, at + 1))
      expect page.faults.is_empty() == season.model.is_valid(load, at)
      expect page.faults.has("The buyer has changed.") == (stated.buyer != load.buyer)
      expect page.faults.has("The vessel has changed.") == (stated.vessel != load.vessel)
      expect page.statement.market == market_names[stated.market]
      expect page.statement.pallets.map(
        pallet => pallet.picks.map(it => (copy it.block_id, it.picked_on))
      ) == stated.fruit.map(fruit => fruit.map(it => (season.block_id(it.block), on_day(it.day))))
    }
  }
}
