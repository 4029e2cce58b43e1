// Plays random seasons against the real server, and compares it at each step with a plain model
// that shares none of its code.
import random
import time { Date }
import extra/data_table { Query }
import server/scenarios
import ./clearance { date }
import ./dispatch { seen_now }
import ./exporter { Exporter, set_up }
import ./holds
import ./main { play }
import ./packing { recording }
import ./pallet_list
import ./picking
import ./records { Days, Label }
import ./spray_review
import ./sprays { spraying }
import ./waits { set_wait }

// The model counts days from 0 to `today`, and knows blocks, products and markets by position.
const today = 20
const market_names: List<Text> = ["Japan", "China"]

data Sprayed { block: Int, product: Int, day: Int }
data Packed { id: Text, market: Int, fruit: List<(Int, Int)>, has_shipped: Bool = false }

data Model {
  waits: List<List<Days?>> = [[14, 3], [7, 10]],
  sprays: List<Sprayed> = [],
  pallets: List<Packed> = [],
}

// Lists each day of each wait, rather than doing sums on dates.
fn Model.closed_days(self, block: Int, market: Int) -> List<Int> {
  var days = List<Int>()
  for spray in @sprays.filter(it => it.block == block) {
    length = @waits[market][spray.product].map(it => Int(it)) else 100
    for offset in 0..length { days.push(spray.day + offset) }
  }

  days
}

fn Model.objections(self, pallet: Packed, market: Int) -> Int {
  pallet.fruit.sum(((block, day)) => @closed_days(block, market).count(it => it == day))
}

fn on_day(day: Int) -> Date {
  date("2027-03-01").plus_days(day - today) else panic("that's near")
}

fn block_ids(firm: Exporter) -> List<Text> { [firm.north, firm.south, firm.east] }
fn market_ids(firm: Exporter) -> List<Text> { [firm.japan, firm.china] }
fn product_ids(firm: Exporter) -> List<Text> { [firm.copper, firm.oil] }

fn spray(firm: Exporter, edit model: Model, edit rng: random.Rng) {
  new = Sprayed { block: rng.below(3), product: rng.below(2), day: rng.below(today + 1) }
  if model.sprays.has(new) { return }
  block_id = copy block_ids(firm)[new.block]
  _ = firm.officer.send(spraying(block_id, product_ids(firm)[new.product], "{on_day(new.day)}"))
  if rng.below(4) > 0 { return model.sprays.push(new) }

  newest = copy (firm.pat.send(Server.sprays.diary(block_id)).last() else panic("it was logged"))
  firm.officer.send(Server.spray_review.strike_out(block_id, newest.id, "A mistake."))
}

fn change_wait(firm: Exporter, edit model: Model, edit rng: random.Rng) {
  (market, product, days) = (rng.below(2), rng.below(2), Days.of(rng.below(8) - 1))
  set_wait(firm.officer, market_ids(firm)[market], product_ids(firm)[product], days)
  model.waits[market][product] = days
}

fn pack(firm: Exporter, edit model: Model, edit rng: random.Rng) {
  (market, first) = (rng.below(2), rng.below(3))
  (second, first_day, second_day) = ((first + 1) % 3, rng.below(today + 1), rng.below(today + 1))
  label = Label.of("KP-{model.pallets.size}") else panic("that's a valid label")
  blocks = block_ids(firm)
  id = firm.pat.send(recording(label, market_ids(firm)[market], [
    (blocks[first], "{on_day(first_day)}"),
    (blocks[second], "{on_day(second_day)}"),
  ]))
  model.pallets.push(Packed { id, market, fruit: [(first, first_day), (second, second_day)] })
}

fn send_on(firm: Exporter, edit model: Model, edit rng: random.Rng) {
  if model.pallets.is_empty() { return }
  (at, market) = (rng.below(model.pallets.size), rng.below(2))
  pallet = copy model.pallets[at]
  (seen, is_shipping) = (seen_now(firm, pallet.id), market == pallet.market)
  call = if is_shipping {
    Server.dispatch.ship(seen)
  } else {
    Server.dispatch.redirect(seen, market_ids(firm)[market])
  }

  if pallet.has_shipped or model.objections(pallet, market) > 0 {
    expect firm.pat.send(call) fails e and e.kind is :invalid
  } else {
    firm.pat.send(call)
    model.pallets[at] = Packed { ..pallet, market, has_shipped: is_shipping }
  }
}

fn compare_pallets(firm: Exporter, model: Model) {
  held = model.pallets
    .map(it => (copy it.id, model.objections(it, it.market), it.has_shipped))
    .filter(it => it.1 > 0)
  board = firm.pat.send(Server.holds.board())
  expect board.holds.map(it => (copy it.id, Int(it.findings.size), it.status is :at_risk)) == held

  rows = firm.pat.send(Server.pallet_list.page(Query { sort: "label", page_size: 100 })).rows
  for i, pallet in model.pallets {
    for market, name in market_names {
      expect rows[i].open_markets.has(name) == (model.objections(pallet, market) == 0)
    }
  }
}

fn compare_blocks(firm: Exporter, model: Model) {
  for block, row in firm.pat.send(Server.picking.all_blocks()) {
    for market, opening in row.openings {
      closed = model.closed_days(block, market)
      var day = today
      while closed.has(day) { day += 1 }
      expect opening.first_day == if day < 100 { some(on_day(day)) } else { none }
    }
  }
}

test "the server agrees with a plain model through a random season" with scenarios {
  set_time_limit(5m)
  seed: u64 = each(1, 2, 3, 4, 5, 6)
  play(() => {
    firm = set_up()
    var model = Model {}, rng = random.new(seed)
    for _ in 0..60 {
      match rng.below(7) {
        0 => spray(firm, edit model, edit rng)
        1 => change_wait(firm, edit model, edit rng)
        2 | 3 => pack(firm, edit model, edit rng)
        else => send_on(firm, edit model, edit rng)
      }

      compare_pallets(firm, model)
      compare_blocks(firm, model)
    }
  })
}
