// Tries a change against the store's rules, with no server. The mutations never break a rule, so
// only a test that does so on purpose would notice if one were weakened or removed.
import server/private_rows { Private }
import server/saved_state
import ../../share/roles { Role }
import ../records { Block, Consignment, Days, Entry, Market, Pallet, Pick, Product, Spray, Stamp }
import ../state { State }
import ./values { date }

// Every change is made at 1 p.m. on 1 March in New Zealand.
pub fn now() -> Moment { date("2027-03-01").start_of_day() }

// Each person's id is the name of their role.
pub fn stamp_of(role: Role) -> Stamp { Stamp { user_id: role.name, at: now() } }

pub fn note(edit db: State, subject: Str, role: Role) {
  db.history.put((subject, "new"), Entry { text: "Changed.", stamp: stamp_of(role) })
}

pub fn block_of(grower_id: Text) -> Block {
  Block { orchard: "Riverbend", name: "North", variety: "Hayward", grower_id }
}

pub fn copper_spray(id: Text, author: Role) -> Spray {
  Spray {
    id,
    product_id: "copper",
    sprayed_on: date("2027-02-01"),
    note: "",
    logged: stamp_of(author),
  }
}

pub fn put_spray(edit db: State, block_id: Str, spray: Spray) {
  db.sprays.put((block_id, spray.id), Private(block_id, spray))
}

// It's in their name, but says that it was made a day earlier.
pub fn backdated_stamp(role: Role) -> Stamp { Stamp { ..stamp_of(role), at: now() - 24h } }

pub fn pallet_picked(day: Str) -> Pallet {
  pick = Pick { block_id: "own", picked_on: date(day) }
  Pallet { label: "KP-1", picks: [pick], market_id: "japan", recorded: stamp_of(:packer) }
}

// It was picked four days after the copper spray.
pub fn held_pallet() -> Pallet { pallet_picked("2027-02-05") }

pub fn market_waiting(days: Days) -> Market {
  var market = Market { name: "A market" }
  market.set_wait("copper", days)
  market
}

pub fn consignment_for(market_id: Text) -> Consignment {
  Consignment {
    reference: "C-1",
    market_id,
    buyer: "Tokyo Fresh",
    vessel: "Southern Star",
    arrives_on: date("2027-03-01"),
  }
}

pub fn sample_state() -> State {
  var db = State {}
  db.products.insert("copper", Product { name: "Copper" })
  db.markets.insert("japan", market_waiting(14))
  db.markets.insert("china", market_waiting(5))
  db.markets.insert("fiji", market_waiting(4))
  db.blocks.insert("own", block_of("grower"))
  db.blocks.insert("other", block_of("neighbor"))
  put_spray(edit db, "own", copper_spray("old", :grower))
  db.pallets.insert("held", held_pallet())
  db.consignments.insert("load", consignment_for("fiji"))
  note(edit db, "earlier", :packer)
  db
}

fn is_allowed(before: State, role: Role, make_edit: fn(edit State)) -> Bool {
  var after = copy before, tx = saved_state.fake_tx(role.name, now(), role.rank)
  make_edit(edit after)
  saved_state.run_rules(before, after, edit tx)
  tx.broken_rule is none
}

// Returns the roles that the rules allow to make this edit.
pub fn who_may(make_edit: fn(edit State, Role)) -> List<Role> {
  who_may_from(sample_state(), make_edit)
}

pub fn who_may_from(before: State, make_edit: fn(edit State, Role)) -> List<Role> {
  Role.all.filter(role => is_allowed(before, role, db => make_edit(edit db, role)))
}

pub fn put_consignment(edit db: State, id: Str, consignment: Consignment, role: Role) {
  db.consignments.put(id, consignment)
  note(edit db, id, role)
}

// The held pallet is cleared for Fiji, which is where the consignment is going.
pub fn loaded_pallet() -> Pallet {
  Pallet { ..held_pallet(), market_id: "fiji", consignment_id: "load" }
}

pub fn put_pallet(edit db: State, id: Str, pallet: Pallet, role: Role) {
  db.pallets.put(id, pallet)
  note(edit db, id, role)
  note(edit db, "load", role)
}

pub fn loaded_state() -> State {
  var db = sample_state()
  db.pallets.put("held", loaded_pallet())
  db
}

pub fn departed_for(market_id: Text) -> Consignment {
  Consignment { ..consignment_for(market_id), phase: :departed }
}

pub fn shipped_pallet() -> Pallet { Pallet { ..loaded_pallet(), stage: :shipped } }

pub fn departed_state() -> State {
  var db = sample_state()
  db.consignments.put("load", departed_for("fiji"))
  db.pallets.put("held", shipped_pallet())
  db
}

pub fn who_may_make(before: State, pallet: Pallet) -> List<Role> {
  who_may_from(before, (db, role) => put_pallet(edit db, "held", pallet, role))
}
