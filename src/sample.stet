// Loads the sample harvest, for trying the app. It has to follow the same rules as anything else.
import calls
import time { Date }
import server/backend { Tx, User }
import server/members
import ./access
import ./calendar
import ./history
import ./packing
import ./pallet_contents { Contents, PickEntry }
import ./pallet_rules
import ./records { Block, Label, Market, Pallet, Product, Stamp }
import ./sample_data
import ./shipping_check
import ./sprays { NewSpray }
import ./state { database, State, waits_subject }

// The ids that the sample's rows were given, in the order of its lists.
data Ids { markets: List<Text>, products: List<Text>, blocks: List<Text> }

data NewPallet { contents: Contents, market_id: Text, has_shipped: Bool }

export query may_load(user: User, db: State) -> Bool {
  access.permit(user, :manage)
  is_empty(db)
}

fn is_empty(db: State) -> Bool {
  db.markets.size() == 0 and db.products.size() == 0 and db.blocks.size() == 0
}

// Returns one more spray, for the page to report late. It can't be part of this change, since it
// would stop one of the pallets from shipping.
export mutation load(user: User, edit db: State, edit tx: Tx) -> NewSpray {
  access.permit(user, :manage)
  if not is_empty(db) {
    fail calls.invalid("The sample can only be loaded into an empty board.")
  }

  (markets, products) = add_waits(edit db, edit tx)
  ids = Ids { markets, products, blocks: add_blocks(edit db, edit tx) }
  today = calendar.day_of(tx.now)
  _ = sprays.save(user, edit db, edit tx, sample_data.sprays.map(row => spray_for(ids, today, row)))
  add_pallets(edit db, edit tx, pallets_for(ids, today))
  spray_for(ids, today, sample_data.late_spray)
}

fn add_waits(edit db: State, edit tx: Tx) -> (List<Text>, List<Text>) {
  var market_ids = List<Text>(), product_ids = List<Text>()
  for (name, _) in sample_data.products {
    id = tx.new_id()
    db.products.insert(id, Product { name })
    product_ids.push(id)
  }

  for column, name in sample_data.markets {
    var market = Market { name }
    for row, product in sample_data.products {
      market.set_wait(product_ids[row], product.1[column])
    }

    id = tx.new_id()
    db.markets.insert(id, market)
    market_ids.push(id)
  }

  history.add(edit db, edit tx, waits_subject, "Loaded the sample. Its waits are invented.")
  (market_ids, product_ids)
}

// The growers have no passwords, and no mail can reach their addresses.
fn add_blocks(edit db: State, edit tx: Tx) -> List<Text> {
  var ids = List<Text>()
  for (orchard, grower) in sample_data.orchards {
    email = sample_data.address_of(grower)
    grower_id = copy members.add_account(edit tx, email, members.no_password(), database).id
    db.names.put(grower_id, grower)
    for (name, variety) in sample_data.blocks {
      id = tx.new_id()
      db.blocks.insert(id, Block { orchard, name, variety, grower_id })
      ids.push(id)
    }
  }

  ids
}

fn spray_for(ids: Ids, today: Date, row: (Size, Size, Size)) -> NewSpray {
  (block, product, age) = row
  NewSpray {
    block_ids: [ids.blocks[block]],
    product_id: ids.products[product],
    sprayed_on: days_before(today, age),
  }
}

fn add_pallets(edit db: State, edit tx: Tx, pallets: [NewPallet]) {
  spec stamp = history.stamp(old tx)
  claim if succeeds {
    history.only_adds(old db, db, stamp) and only_adds_pallets(old db, db, stamp)
  }

  claim identical(db, State { ..old db, pallets: db.pallets, history: db.history })

  for new in pallets {
    invariant history.stamp(tx) == stamp
    invariant history.only_adds(old db, db, stamp)
    invariant only_adds_pallets(old db, db, stamp)

    var pallet = packing.new_pallet(db, new.contents, new.market_id, history.stamp(tx))
    if new.has_shipped { pallet.stage = :shipped }
    if pallet.stage is :shipped and not shipping_check.is_cleared(db, pallet) {
      panic("the sample ships only cleared pallets")
    }

    prove may_add(old db, pallet, stamp)
    id = tx.new_id()
    history.add(edit db, edit tx, id, packing.first_entry(db, pallet))
    if pallet.stage is :shipped { history.add(edit db, edit tx, id, "Shipped.") }
    db.pallets.insert(id, pallet)
  }
}

// No pallet has changed, and each that's new follows the store's rules.
spec fn only_adds_pallets(before: State, after: State, stamp: Stamp) -> Bool {
  every id: Text {
    identical(after.pallets.row(id), before.pallets.row(id))
      or (before.pallets.row(id) is none
        and history.has_grown(before, after, id)
        and after.pallets.row(id) is some(pallet)
        and may_add(before, pallet, stamp))
  }
}

spec fn may_add(db: State, pallet: Pallet, stamp: Stamp) -> Bool {
  pallet_rules.keeps_origin(none, pallet, stamp)
    and pallet.consignment_id is none
    and db.markets.has(pallet.market_id)
    and pallet_rules.has_blocks(db, pallet.picks)
    and pallet_rules.are_picked_by(pallet.picks, calendar.day_of(pallet.recorded.at))
    and pallet_rules.are_under_a_year_old(pallet.picks, calendar.day_of(pallet.recorded.at))
    and (pallet.stage is not :shipped or shipping_check.is_cleared(db, pallet))
}

fn pallets_for(ids: Ids, today: Date) -> List<NewPallet> {
  var pallets = List<NewPallet>()
  for i, (market, has_shipped, fruit) in sample_data.pallets {
    var picks = List<PickEntry>()
    for row, (block, age) in fruit {
      picks.push(PickEntry { row, block_id: ids.blocks[block], picked_on: days_before(today, age) })
    }

    label = Label.of("KP-{1041 + i}") else panic("that's a valid label")
    contents = Contents { label, picks }
    pallets.push(NewPallet { contents, market_id: ids.markets[market], has_shipped })
  }

  pallets
}

fn days_before(today: Date, days: Int) -> Date { Date.from_day_number(today.day_number() - days) }
