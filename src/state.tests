// These tests break each rule in `State.rules` on purpose. The mutations never do, so nothing else
// would notice if a rule were weakened or removed.
import ../share/roles { Role }
import ./records { Days, Pick, Picks, Remark, SprayWait, Stage, Stamp, Standing }
import ./sprays { Mark }
import ./testing/values { date, label_of }

// Every change is made at 1 p.m. on 1 March in New Zealand.
fn now() -> Moment { date("2027-03-01").start_of_day() }

// Each person's id is the name of their role.
fn stamp_of(role: Role) -> Stamp { Stamp { user_id: role.name, at: now() } }

fn note(edit db: State, subject: Str, role: Role) {
  db.history.put((subject, "new"), Entry { text: "Changed.", stamp: stamp_of(role) })
}

fn block_of(grower_id: Text) -> Block {
  Block { orchard: "Riverbend", name: "North", variety: "Hayward", grower_id }
}

fn copper_spray(id: Text, author: Role) -> Spray {
  Spray {
    id,
    product_id: "copper",
    sprayed_on: date("2027-02-01"),
    note: "",
    logged: stamp_of(author),
  }
}

fn put_spray(edit db: State, block_id: Str, spray: Spray) {
  db.sprays.put((block_id, spray.id), Private(block_id, spray))
}

// It's in their name, but says that it was made a day earlier.
fn backdated_stamp(role: Role) -> Stamp { Stamp { ..stamp_of(role), at: now() - 24h } }

fn remark_by(role: Role) -> Remark { Remark { reason: "A mistake.", stamp: stamp_of(role) } }

fn pallet_picked(day: Str) -> Pallet {
  pick = Pick { block_id: "own", picked_on: date(day) }
  Pallet { label: "KP-1", picks: [pick], market_id: "japan", recorded: stamp_of(:packer) }
}

// It was picked four days after the copper spray.
fn held_pallet() -> Pallet { pallet_picked("2027-02-05") }

fn corrected(pallet: Pallet) -> Pallet { Pallet { ..pallet, corrections: 1 } }

const a_follow_up: List<SprayWait> = [SprayWait { spray_id: "old", wait: 14 }]

fn market_waiting(days: Days) -> Market {
  var market = Market { name: "A market" }
  market.set_wait("copper", days)
  market
}

fn consignment_for(market_id: Text) -> Consignment {
  Consignment {
    reference: "C-1",
    market_id,
    buyer: "Tokyo Fresh",
    vessel: "Southern Star",
    arrives_on: date("2027-03-01"),
  }
}

fn sample_state() -> State {
  var db = State {}
  db.products.insert("copper", Product { name: "Copper" })
  db.markets.insert("japan", market_waiting(14))
  db.markets.insert("china", market_waiting(5))
  db.markets.insert("fiji", market_waiting(4))
  db.blocks.insert("own", block_of("grower"))
  db.blocks.insert("other", block_of("neighbor"))
  put_spray(edit db, "own", copper_spray("old", :grower))
  db.pallets.insert("held", held_pallet())
  db.consignments.insert("load", consignment_for("fiji"))
  note(edit db, "earlier", :packer)
  db
}

fn is_allowed(before: State, role: Role, make_edit: fn(edit State)) -> Bool {
  var after = copy before, tx = saved_state.fake_tx(role.name, now(), role.rank)
  make_edit(edit after)
  saved_state.run_rules(before, after, edit tx)
  tx.broken_rule is none
}

// Returns the roles that the rules allow to make this edit.
fn who_may(make_edit: fn(edit State, Role)) -> List<Role> {
  who_may_from(sample_state(), make_edit)
}

fn who_may_from(before: State, make_edit: fn(edit State, Role)) -> List<Role> {
  Role.all.filter(role => is_allowed(before, role, db => make_edit(edit db, role)))
}

test "only an officer sets a name, even one's own" {
  expect who_may((db, _) => db.names.put("ann", "Ann")) == [:officer]
  expect who_may((db, role) => db.names.put(role.name, "Ann")) == [:officer]
}

test "only an officer changes the waits, and the history says so" {
  expect who_may((db, role) => {
    _ = db.markets.update("japan", market => market.set_wait("copper", 0))
    note(edit db, waits_subject, role)
  }) == [:officer]

  expect who_may((db, _) => db.products.put("copper", Product { name: "Water" })) == []
}

test "the history is only added to, in one's own name" {
  expect who_may((db, _) => note(edit db, "later", :packer)) == [:packer]
  expect who_may((db, _) => note(edit db, "earlier", :officer)) == []
  expect who_may((db, _) => db.history.remove(("earlier", "new"))) == []
  expect who_may((db, role) => {
    db.history.put(("later", "new"), Entry { text: "Changed.", stamp: backdated_stamp(role) })
  }) == []
}

test "only an officer changes blocks" {
  expect who_may((db, _) => db.blocks.put("other", block_of("grower"))) == [:officer]
}

test "no market, product, block or pallet is removed" {
  kind = each(0..4)
  expect who_may((db, role) => {
    note(edit db, waits_subject, role)
    note(edit db, "held", role)
    match kind {
      0 => db.markets.remove("japan")
      1 => db.products.remove("copper")
      2 => db.pallets.remove("held")
      else => db.blocks.remove("own")
    }
  }) == []
}

test "only a block's grower or an officer writes in its diary, and in their own name" {
  expect who_may((db, role) => put_spray(edit db, "own", copper_spray("new", role)))
    == [:grower, :officer]
  expect who_may((db, role) => put_spray(edit db, "other", copper_spray("new", role))) == [:officer]
  expect who_may((db, _) => put_spray(edit db, "own", copper_spray("new", :grower))) == [:grower]
  expect who_may((db, role) => {
    put_spray(edit db, "own", Spray { ..copper_spray("new", role), logged: backdated_stamp(role) })
  }) == []
}

test "a spray stands as logged until an officer strikes it out" {
  spray = copper_spray("old", :grower)
  expect who_may((db, _) => db.sprays.remove(("own", "old"))) == []
  backdated = Spray { ..spray, sprayed_on: date("2027-01-01") }
  expect who_may((db, _) => put_spray(edit db, "own", backdated)) == []
  struck_out = Spray { ..spray, standing: :struck_out(remark_by(:officer)) }
  expect who_may((db, _) => put_spray(edit db, "own", struck_out)) == [:officer]
}

fn standing_for(mark: Mark, remark: Remark) -> Standing {
  match mark {
    :logged => :logged
    :queried => :queried(remark)
    :upheld => :upheld(remark)
    :struck_out => :struck_out(remark)
  }
}

// Returns the roles that may take the old spray from one standing to another, with that remark.
fn who_may_mark(was: Mark, mark: Mark, remark_of: fn(Role) -> Remark) -> List<Role> {
  spray = copper_spray("old", :grower)
  earlier = Remark { ..remark_by(:officer), reason: "An earlier remark." }
  marked = spray.with_standing(standing_for(was, earlier))
  var before = sample_state()
  put_spray(edit before, "own", marked)
  who_may_from(before, (db, role) => {
    put_spray(edit db, "own", marked.with_standing(standing_for(mark, remark_of(role))))
  })
}

test "a grower can query a spray once, only an officer decides, and a strike-out is final" {
  (was, mark) = (each(Mark.all), each(Mark.all))
  allowed: List<Role> = match (was, mark) {
    (:logged, :logged) => Role.all  // Nothing changes.
    (:logged, :queried) => [:grower, :officer]
    (:queried, :upheld) | (:logged | :queried | :upheld, :struck_out) => [:officer]
    else => []
  }

  expect who_may_mark(was, mark, role => remark_by(role)) == allowed
}

test "a remark on a spray can't be put under another name, or backdated" {
  (was, mark) = (each(Mark.all), each(Mark.queried, Mark.upheld, Mark.struck_out))
  expect who_may_mark(was, mark, _ => remark_by(:packer)) == []
  expect who_may_mark(was, mark, role => Remark { ..remark_by(role), stamp: backdated_stamp(role) })
    == []
}

test "no remark on a spray is changed or removed, and none is slipped in" {
  (report, decision) = (Standing.queried(remark_by(:grower)), Standing.upheld(remark_by(:officer)))
  reworded = Standing.queried(Remark { ..remark_by(:grower), reason: "Other words." })
  upheld = copper_spray("old", :grower).with_standing(report).with_standing(decision)
  struck_out = upheld.with_standing(:struck_out(remark_by(:officer)))
  var before = sample_state()
  put_spray(edit before, "own", upheld)
  expect who_may_from(before, (db, _) => put_spray(edit db, "own", struck_out)) == [:officer]

  forgeries: List<List<Standing>> = [
    [],
    [decision],
    [decision, report],
    [reworded, decision],
    [report, decision, report],
  ]
  for earlier_remarks in forgeries {
    for spray in [copy upheld, copy struck_out] {
      forged = Spray { ..spray, earlier_remarks }
      expect who_may_from(before, (db, _) => put_spray(edit db, "own", forged)) == []
    }
  }

  expect who_may((db, role) => {
    put_spray(edit db, "own", Spray { ..copper_spray("new", role), earlier_remarks: [report] })
  }) == []
}

test "a spray can't be logged as already queried or decided" {
  mark = each(Mark.queried, Mark.upheld, Mark.struck_out)
  expect who_may((db, role) => {
    standing = standing_for(mark, remark_by(role))
    put_spray(edit db, "own", Spray { ..copper_spray("new", role), standing })
  }) == []
}

fn who_may_save(id: Str, pallet: Pallet) -> List<Role> {
  who_may((db, role) => {
    db.pallets.put(id, pallet)
    note(edit db, id, role)
  })
}

// Each role tries to record it under a new label, in their own name.
fn who_may_record(pallet: Pallet) -> List<Role> {
  who_may((db, role) => {
    db.pallets.put("new", Pallet { ..pallet, label: "KP-2", recorded: stamp_of(role) })
    note(edit db, "new", role)
  })
}

test "a pallet is recorded in one's own name, with no follow-up" {
  new = Pallet { ..held_pallet(), label: "KP-2" }
  expect who_may_save("new", new) == [:packer]
  expect who_may_save("new", Pallet { ..new, recorded: stamp_of(:officer) }) == [:officer]
  expect who_may_save("new", Pallet { ..new, recorded: backdated_stamp(:packer) }) == []
  expect who_may_record(Pallet { ..new, follow_up: a_follow_up }) == []
  expect who_may_save("held", Pallet { ..held_pallet(), recorded: stamp_of(:officer) }) == []
}

test "only an officer changes a pallet that has shipped or been cancelled" {
  cleared = pallet_picked("2027-02-25")
  was = Pallet { ..cleared, stage: each(Stage.shipped, Stage.cancelled) }
  var before = sample_state()
  before.pallets.put("held", was)
  changes = Stage.all.filter(stage => stage != was.stage).map(stage => Pallet { ..was, stage }) + [
    Pallet { ..was, market_id: "fiji" },
    corrected(Pallet { ..was, label: "KP-2" }),
    corrected(Pallet { ..was, picks: pallet_picked("2027-02-26").picks }),
    Pallet { ..was, follow_up: a_follow_up },
  ]

  for changed in changes {
    expect who_may_from(before, (db, role) => {
      db.pallets.put("held", changed)
      note(edit db, "held", role)
    }) == [:officer]
  }
}

test "only an officer corrects a pallet, and each change is in its history" {
  expect who_may_record(held_pallet()) == [:packer, :officer]
  expect who_may_record(Pallet { ..held_pallet(), stage: :cancelled }) == [:officer]
  expect who_may_save("held", Pallet { ..held_pallet(), follow_up: a_follow_up }) == [:officer]
  expect who_may_save("held", corrected(Pallet { ..held_pallet(), label: "KP-2" })) == [:officer]
  expect who_may_save("held", Pallet { ..held_pallet(), stage: :cancelled }) == [:officer]
  expect who_may_save("held", corrected(pallet_picked("2027-02-25"))) == [:officer]
  expect who_may((db, _) => db.pallets.put("held", corrected(pallet_picked("2027-02-25")))) == []
}

test "a pallet is shipped or redirected only where it's cleared" {
  expect who_may_save("held", Pallet { ..held_pallet(), stage: :shipped }) == []
  expect who_may_record(Pallet { ..held_pallet(), stage: :shipped }) == []
  expect who_may_save("held", Pallet { ..held_pallet(), market_id: "china" }) == []
  expect who_may_save("held", Pallet { ..held_pallet(), market_id: "fiji" }) == [:packer, :officer]
}

test "a pallet's market and blocks exist" {
  pallet = held_pallet()
  lost = pallet.picks + [Pick { block_id: "nowhere", picked_on: date("2027-02-25") }]
  picks = Picks.of(lost) else panic("there are two")
  expect who_may_record(Pallet { ..pallet, market_id: "mars" }) == []
  expect who_may_record(Pallet { ..pallet, picks }) == []
  expect who_may_save("held", corrected(Pallet { ..pallet, picks })) == []
}

test "a spray is filed under its block and id, and its block and product exist" {
  spray = copper_spray("new", :officer)
  expect who_may((db, _) => put_spray(edit db, "own", spray)) == [:officer]
  expect who_may((db, _) => put_spray(edit db, "nowhere", spray)) == []
  expect who_may((db, _) => put_spray(edit db, "own", Spray { ..spray, product_id: "water" })) == []
  expect who_may((db, _) => db.sprays.put(("own", "another"), Private("own", spray))) == []
  expect who_may((db, _) => db.sprays.put(("own", "new"), Private("other", spray))) == []
}

test "nothing is dated later than the day it was recorded" {
  for (day, is_past) in [("2027-03-01", true), ("2027-03-02", false)] {
    spray = Spray { ..copper_spray("new", :officer), sprayed_on: date(day) }
    expect who_may((db, _) => put_spray(edit db, "own", spray)).has(:officer) == is_past
    expect who_may_record(pallet_picked(day)).has(:packer) == is_past
  }

  // A correction that's made today can't say that yesterday's pallet has today's fruit.
  yesterdays = Pallet { ..held_pallet(), recorded: backdated_stamp(:packer) }
  var before = sample_state()
  before.pallets.put("held", yesterdays)
  for (day, is_past) in [("2027-02-28", true), ("2027-03-01", false)] {
    expect who_may_from(before, (db, role) => {
      db.pallets.put("held", corrected(Pallet { ..yesterdays, picks: pallet_picked(day).picks }))
      note(edit db, "held", role)
    }).has(:officer) == is_past
  }
}

test "a pallet's fruit isn't a year old on the day it's recorded" {
  expect who_may_record(pallet_picked("2026-03-01")) == []
  expect who_may_record(pallet_picked("2026-03-02")) == [:packer, :officer]
  expect who_may_save("held", corrected(pallet_picked("2026-03-01"))) == []
  expect who_may_save("held", corrected(pallet_picked("2026-03-02"))) == [:officer]

  // One that an earlier release accepted can still be shipped.
  saved = pallet_picked("2026-03-01")
  var before = sample_state()
  before.pallets.put("held", saved)
  expect who_may_from(before, (db, role) => {
    db.pallets.put("held", Pallet { ..saved, stage: :shipped })
    note(edit db, "held", role)
  }) == [:packer, :officer]
}

// ## Consignments

fn put_consignment(edit db: State, id: Str, consignment: Consignment, role: Role) {
  db.consignments.put(id, consignment)
  note(edit db, id, role)
}

test "a packer or an officer changes a consignment, in its history, and nobody removes one" {
  (id, changed) =
    (each("load", "new"), Consignment { ..consignment_for("china"), reference: "C-2" })
  expect who_may((db, role) => put_consignment(edit db, id, changed, role)) == [:packer, :officer]
  expect who_may((db, _) => db.consignments.put(id, changed)) == []
  expect who_may((db, role) => {
    db.consignments.remove("load")
    note(edit db, "load", role)
  }) == []
}

test "a consignment's market exists" {
  expect who_may((db, role) => put_consignment(edit db, "load", consignment_for("mars"), role))
    == []
}

// The held pallet is cleared for Fiji, which is where the consignment is going.
fn loaded_pallet() -> Pallet {
  Pallet { ..held_pallet(), market_id: "fiji", consignment_id: "load" }
}

fn put_pallet(edit db: State, id: Str, pallet: Pallet, role: Role) {
  db.pallets.put(id, pallet)
  note(edit db, id, role)
  note(edit db, "load", role)
}

fn loaded_state() -> State {
  var db = sample_state()
  db.pallets.put("held", loaded_pallet())
  db
}

fn who_may_make(before: State, pallet: Pallet) -> List<Role> {
  who_may_from(before, (db, role) => put_pallet(edit db, "held", pallet, role))
}

test "a change to a pallet is in its consignment's history" {
  unloaded = Pallet { ..loaded_pallet(), consignment_id: none }
  for (before, pallet) in [(sample_state(), loaded_pallet()), (loaded_state(), unloaded)] {
    expect who_may_make(before, pallet) == [:packer, :officer]
    expect who_may_from(before, (db, role) => {
      db.pallets.put("held", pallet)
      note(edit db, "held", role)
    }) == []
  }
}

test "a pallet is loaded only where it's cleared, even if it was headed there already" {
  var before = sample_state()
  before.consignments.put("load", consignment_for("japan"))
  expect who_may_make(before, Pallet { ..held_pallet(), consignment_id: "load" }) == []
}

test "a pallet goes where its consignment does" {
  was = Pallet { ..loaded_pallet(), picks: pallet_picked("2027-02-25").picks }
  var before = sample_state()
  before.pallets.put("held", was)
  for pallet in [
    Pallet { ..was, market_id: "japan" },
    Pallet { ..was, stage: :shipped },
    Pallet { ..was, stage: :cancelled },
  ] {
    expect who_may_make(before, pallet) == []
  }

  expect who_may_from(
    before,
    (db, role) => put_consignment(edit db, "load", consignment_for("japan"), role),
  ) == []
  expect who_may((db, role) => {
    put_pallet(edit db, "held", Pallet { ..loaded_pallet(), consignment_id: "nowhere" }, role)
    note(edit db, "nowhere", role)
  }) == []
}

test "a consignment has up to 500 pallets" {
  (loaded, allowed) = each((499, [Role.packer, :officer][..]), (500, []))
  var before = sample_state()
  for i in 0..loaded {
    label = label_of("A{i}")
    before.pallets.put(label, Pallet { ..loaded_pallet(), label })
  }

  expect who_may_make(before, loaded_pallet()) == allowed
}

fn departed_for(market_id: Text) -> Consignment {
  Consignment { ..consignment_for(market_id), phase: :departed }
}

fn shipped_pallet() -> Pallet { Pallet { ..loaded_pallet(), stage: :shipped } }

fn departed_state() -> State {
  var db = sample_state()
  db.consignments.put("load", departed_for("fiji"))
  db.pallets.put("held", shipped_pallet())
  db
}

fn who_may_send(before: State, consignment: Consignment, pallet: Pallet) -> List<Role> {
  who_may_from(before, (db, role) => {
    put_consignment(edit db, "load", consignment, role)
    put_pallet(edit db, "held", pallet, role)
  })
}

test "a consignment departs only with pallets, all cleared, and leaves none behind" {
  expect who_may_send(loaded_state(), departed_for("fiji"), shipped_pallet()) == [:packer, :officer]
  expect who_may_send(loaded_state(), departed_for("fiji"), loaded_pallet()) == []
  expect who_may_send(sample_state(), departed_for("fiji"), held_pallet()) == []

  var before = loaded_state()
  before.markets.put("fiji", market_waiting(5))
  expect who_may_send(before, departed_for("fiji"), shipped_pallet()) == []
}

test "only an officer changes a consignment that has departed, and it stays so" {
  (before, was) = (departed_state(), departed_for("fiji"))
  expect who_may_send(before, Consignment { ..was, buyer: "Suva Fresh" }, shipped_pallet())
    == [:officer]
  expect who_may_send(before, Consignment { ..was, reference: "C-2" }, shipped_pallet()) == []
  expect who_may_send(before, consignment_for("fiji"), loaded_pallet()) == []
}

test "nothing is loaded or unloaded at or after departure" {
  second = Pallet { ..shipped_pallet(), label: "KP-2" }
  loose = Pallet { ..loaded_pallet(), consignment_id: none }
  var before = departed_state()
  before.pallets.put("second", second)
  expect who_may_make(before, Pallet { ..loose, stage: :shipped }) == []
  expect who_may_make(before, loose) == [:officer]  // That's a return to store.
  before.pallets.put("held", loose)
  expect who_may_make(before, shipped_pallet()) == []

  // A departure can't drop one of its pallets.
  var loading = loaded_state()
  loading.pallets.put("second", Pallet { ..second, stage: :in_store })
  for (pallet, is_whole) in [(shipped_pallet(), true), (loose, false)] {
    expect who_may_from(loading, (db, role) => {
      put_consignment(edit db, "load", departed_for("fiji"), role)
      put_pallet(edit db, "second", second, role)
      put_pallet(edit db, "held", pallet, role)
    }).has(:officer) == is_whole
  }
}

test "a consignment is diverted whole, where it's cleared, and not after its arrival date" {
  (was, pallet) = (departed_for("fiji"), Pallet { ..shipped_pallet(), market_id: "china" })
  diverted = Consignment { ..was, market_id: "china", arrives_on: date("2027-03-09") }
  var before = departed_state()
  expect who_may_send(before, diverted, pallet) == []
  before.markets.put("china", market_waiting(4))
  expect who_may_send(before, diverted, pallet) == [:officer]
  expect who_may_send(before, diverted, shipped_pallet()) == []
  expect who_may_send(before, was, pallet) == []
  before.consignments.put("load", Consignment { ..was, arrives_on: date("2027-02-28") })
  expect who_may_send(before, diverted, pallet) == []
}

// ## Statements

fn put_statement(edit db: State, number: Int, buyer: Name, role: Role) {
  db.statements.put(("load", number), Statement {
    reference: "C-1",
    market_id: "fiji",
    market: "Fiji",
    buyer,
    vessel: "Southern Star",
    issuer: "Pat",
    issued_at: now(),
    pallets: [],
    block_titles: Map(),
  })

  db.history.put(("load", "{number} {buyer}"), Entry { text: "Issued.", stamp: stamp_of(role) })
}

test "a statement is never changed or removed" {
  var before = departed_state()
  put_statement(edit before, 1, "Tokyo Fresh", :packer)
  expect who_may_from(before, (db, role) => put_statement(edit db, 1, "Suva Fresh", role)) == []
  expect who_may_from(before, (db, role) => {
    db.statements.remove(("load", 1))
    note(edit db, "load", role)
  }) == []
}

test "a statement has the next number, and is issued at departure or later by an officer" {
  expect who_may_from(departed_state(), (db, role) => put_statement(edit db, 1, "A", role))
    == [:officer]
  expect who_may_from(departed_state(), (db, role) => put_statement(edit db, 2, "A", role)) == []
  expect who_may_from(loaded_state(), (db, role) => put_statement(edit db, 1, "A", role)) == []
  expect who_may_from(loaded_state(), (db, role) => {
    put_consignment(edit db, "load", departed_for("fiji"), role)
    put_pallet(edit db, "held", shipped_pallet(), role)
    put_statement(edit db, 1, "A", role)
  }) == [:packer, :officer]
}

test "each correction of a pallet is counted" {
  expect who_may_save("held", Pallet { ..held_pallet(), label: "KP-2" }) == []
  expect who_may_save("held", pallet_picked("2027-02-25")) == []
  expect who_may_save("held", Pallet { ..held_pallet(), corrections: -1 }) == []
}
