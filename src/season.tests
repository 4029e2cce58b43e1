// Plays random seasons against the real server, and compares it at each step with a plain model.
// Anyone may try any step, and the model says whether they're refused.
import calls { Edit, ExportCall, Seen }
import random
import time { Date }
import extra/data_table { Query }
import server/scenarios { TestClient, checkpoint, wait }
import ../share/decisions { Decision }
import ../share/status { Status }
import ./block_pallets
import ./blocks { Details }
import ./booking { Booking }
import ./consignments { ConsignmentPage }
import ./corrections
import ./departure
import ./dispatch
import ./holds { PalletIds }
import ./ledger { Finding }
import ./loading { Named }
import ./main { play }
import ./packing { Contents, PickEntry }
import ./pallet_list
import ./pallets
import ./picking
import ./records { Days, Name }
import ./season_model { Fruit, Load, Model, Packed, Person, Sprayed, forever }
import ./spray_review
import ./sprays { Mark }
import ./statements
import ./voyages { Diversion }
import ./waits { Wait }
import ./testing/export_calls {
  cargo_follow_up_of, cargo_seen_by, risk_seen_by, saving_of, seen_by, spraying,
}
import ./testing/exporter { Exporter, set_up }
import ./testing/inbox { mail_to_officers }
import ./testing/values { date, label_of, southern_star }

const market_names: List<Text> = ["Japan", "China"]

// `reached` names what has happened so far, to show that a season isn't all refusals.
data Season { firm: Exporter, rng: random.Rng, model: Model = Model {}, reached: Set<Text> = Set() }

fn on_day(day: Int) -> Date { date("2027-02-09").plus_days(day) else panic("that's near") }

fn Season.block_id(self, block: Int) -> Text {
  [copy @firm.north, copy @firm.south, copy @firm.east][block]
}

fn Season.market_id(self, market: Int) -> Text {
  if market == 0 { @firm.japan } else { @firm.china }
}

fn Season.product_id(self, product: Int) -> Text {
  if product == 0 { @firm.copper } else { @firm.oil }
}

fn Season.client(self, person: Person) -> TestClient {
  match person {
    :gina => @firm.gina
    :hemi => @firm.hemi
    :pat => @firm.pat
    :officer => @firm.officer
  }
}

// ## The steps

fn Season.usually(edit self, person: Person) -> Person {
  if @rng.below(4) > 0 { person } else { Person.all[@rng.below(4)] }
}

// Returns the reply, or none if it's rightly refused. A broken rule of the store isn't a refusal.
fn Season.attempt<T: Owned>(
  edit self,
  name: Str,
  person: Person,
  call: ExportCall<T>,
  is_allowed: Bool,
) -> T? {
  if not is_allowed {
    expect @client(person).send(call) fails e and e.kind is :invalid | :forbidden | :not_found
    return none
  }

  @reached.add(name)
  @client(person).send(call)
}

fn Season.may_spray(self, person: Person, block: Int) -> Bool {
  person is :officer or person == @model.growers[block]
}

fn Season.spray(edit self) {
  (block, product, day) = (@rng.below(3), @rng.below(2), @rng.below(@model.today + 2))
  person = @usually(@model.growers[block])
  is_repeat = @model.sprays.any(it => {
    (it.block, it.product, it.day) == (block, product, day) and it.mark is :logged | :upheld
  })

  call = spraying(@block_id(block), @product_id(product), "{on_day(day)}")
  is_allowed = @may_spray(person, block) and day <= @model.today and not is_repeat
  held = @attempt("spray", person, call, is_allowed) else return
  diary = @firm.pat.send(Server.sprays.diary(@block_id(block)))
  id = copy (diary.last() else panic("it was logged")).id
  @model.sprays.push(Sprayed { id, block, product, day })
  expect held == @model.pallets.count(it => {
    it.stage is not :cancelled
      and @model.objections(person, it.fruit, it.market).any(found => found.0 == id)
  })
}

fn Season.review(edit self, mark: Mark) {
  if @model.sprays.is_empty() { return }

  // There would seldom be one to uphold if any spray were as likely.
  at = @model.sprays.find_where(it => mark is :upheld and it.mark is :queried)
    else @rng.below(@model.sprays.size)
  was = copy @model.sprays[at]
  person = @usually(if mark is :queried { @model.growers[was.block] } else { :officer })
  block_id = @block_id(was.block)
  (call, is_allowed) = match mark {
    :queried => (
      Server.spray_review.report_mistake(block_id, was.id, "Why."),
      @may_spray(person, was.block) and was.mark is :logged,
    )
    :upheld => (
      Server.spray_review.uphold(block_id, was.id, "Why."),
      person is :officer and was.mark is :queried,
    )
    else => (
      Server.spray_review.strike_out(block_id, was.id, Seen.of(was.mark), "Why."),
      person is :officer and was.mark is not :struck_out,
    )
  }

  _ = @attempt(mark.name, person, call, is_allowed) else return
  @model.sprays[at] = Sprayed { ..was, mark, remarks: was.remarks + [(mark, person)] }
}

fn Season.change_wait(edit self) {
  (market, product, days) = (@rng.below(2), @rng.below(2), Days.of(@rng.below(8) - 1))
  @put_wait(market, product, days)
}

// The officer has to be mailed just the pallets that this adds to the hold list, if there are any.
fn Season.put_wait(edit self, market: Int, product: Int, days: Days?) {
  wait(10s)  // for any mail about a spray
  (since, listed) = (checkpoint(), @model.hold_list())
  (market_id, product_id) = (@market_id(market), @product_id(product))
  _ = @firm.officer.send(
    if @model.sprays.size % 2 == 0 {
      saving_of(@firm.officer, :market, market_id, [Wait { id: product_id, days }])
    } else {
      saving_of(@firm.officer, :product, product_id, [Wait { id: market_id, days }])
    }
  )

  @model.waits[market][product] = days
  added = @model.hold_list().filter(at => not listed.has(at))
  mail = mail_to_officers(since, ["officer"])
  expect mail.is_empty() == added.is_empty()
  expect mail.filter(it => it.starts_with("KP-")) == added.map(at => @model.line_about(at))
  if not added.is_empty() { @reached.add("mailed") }
}

// Moves a wait that a follow-up rests on to about what the officer saw, which chance seldom does.
fn Season.nudge_wait(edit self, pallet: Packed) {
  sprays = @model.sprays.filter(it => pallet.followed_up.has(it.id))
  spray = copy sprays[@rng.below(sprays.size)]
  seen = pallet.followed_up.get(spray.id)?.size else panic("it was followed up")
  near = if seen == forever { Days.of(20) } else { Days.of(seen + @rng.below(3) - 1) }
  @put_wait(pallet.market, spray.product, if @rng.below(4) > 0 { near } else { none })
  has_no_new_spray = @model.closures(:officer, pallet).all((id, _) => pallet.followed_up.has(id))
  if has_no_new_spray and @model.status(:officer, pallet) is :at_risk { @reached.add("outgrown") }
}

fn Season.hand_over(edit self) {
  (block, person) = (@rng.below(3), @usually(:officer))
  (grower, grower_id) = if @model.growers[block] is :gina {
    (Person.hemi, copy @firm.hemi_id)
  } else {
    (Person.gina, copy @firm.gina_id)
  }

  seen = @firm.pat.send(Server.picking.one_block(@block_id(block))).details
  call = Server.blocks.update(@block_id(block), Edit.of(seen, Details { ..seen, grower_id }))
  if @attempt("hand_over", person, call, person is :officer) is not none {
    @model.growers[block] = grower
  }
}

fn Season.pass_days(edit self) {
  days = 1 + @rng.below(2)
  wait(24h * days)
  @model.today += days
}

// Two pickings, which may be from one block, may be the same, and may be dated tomorrow.
fn Season.some_fruit(edit self) -> List<Fruit> {
  first = Fruit { block: @rng.below(3), day: @rng.below(@model.today + 2) }
  second = Fruit { block: @rng.below(3), day: @rng.below(@model.today + 1) }
  if first == second { [first] } else { [first, second] }
}

fn Season.contents(self, number: Int, fruit: [Fruit]) -> Contents {
  picks = List.filled_by(fruit.size, row => PickEntry {
    row,
    block_id: @block_id(fruit[row].block),
    picked_on: on_day(fruit[row].day),
  })

  Contents { label: label_of("KP-{number}"), picks }
}

fn Season.pack(edit self) {
  (market, fruit, person) = (@rng.below(2), @some_fruit(), @usually(:pat))
  call = Server.packing.record(@contents(@model.pallets.size, fruit), @market_id(market))
  is_allowed = person.is_staff() and fruit.all(it => it.day <= @model.today)
  id = @attempt("pack", person, call, is_allowed) else return
  @model.pallets.push(Packed { id, market, fruit, recorded_on: @model.today, authors: [person] })
}

// Half of the time, this chooses a pallet that has the wanted status, if there is one.
fn Season.some_pallet(edit self, wanted: Status) -> (Int, Packed)? {
  if @model.pallets.is_empty() { return none }
  var at = @rng.below(@model.pallets.size)
  if @rng.below(2) == 0 {
    at = @model.pallets.find_last_where(it => @model.status(:officer, it) == wanted) else at
  }

  (at, copy @model.pallets[at])
}

fn Season.save(edit self, at: Int, person: Person, pallet: Packed) {
  @model.pallets[at] = Packed { ..pallet, authors: pallet.authors + [person] }
}

fn Season.is_loose(self, at: Int) -> Bool {
  @model.pallets[at].stage is :in_store and @model.load_of(at) is none
}

fn Season.may_go(self, at: Int, market: Int) -> Bool {
  @is_loose(at) and @model.is_open(@model.pallets[at].fruit, market)
}

fn Season.send_on(edit self) {
  (at, was) = @some_pallet(:cleared) else return
  (market, person, seen) = (@rng.below(2), @usually(:pat), seen_by(@firm.pat, was.id))
  is_allowed = person.is_staff() and @may_go(at, market)
  if market == was.market {
    _ = @attempt("ship", person, Server.dispatch.ship(seen), is_allowed) else return
    @save(at, person, Packed { ..was, stage: :shipped })
  } else {
    _ = @attempt("redirect", person, Server.dispatch.redirect(seen, @market_id(market)), is_allowed)
      else return
    @save(at, person, Packed { ..was, market })
  }
}

fn Season.correct(edit self) {
  (at, was) = @some_pallet(:followed_up) else return
  (fruit, person) = (@some_fruit(), @usually(:officer))
  change = Edit.of(@contents(at, was.fruit), @contents(at, fruit))
  is_allowed =
    person is :officer and fruit != was.fruit and fruit.all(it => it.day <= was.recorded_on)
  call = Server.corrections.correct(was.id, was.corrections, change, "Why.")
  _ = @attempt("correct", person, call, is_allowed) else return
  @save(at, person, Packed { ..was, fruit, followed_up: Map(), corrections: was.corrections + 1 })
  @model.spoil_statements(at)
}

fn Season.decide(edit self, decision: Decision, wanted: Status) {
  (at, was) = @some_pallet(wanted) else return
  person = @usually(:officer)
  (applies, pallet) = match decision {
    :cancel => (@is_loose(at), Packed { ..was, stage: :cancelled })
    :return_to_store =>
      (was.stage is not :in_store, Packed { ..was, stage: :in_store, followed_up: Map() })
  }

  call = Server.corrections.decide(seen_by(@firm.pat, was.id), decision, "Why.")
  _ = @attempt(decision.name, person, call, person is :officer and applies) else return
  @save(at, person, pallet)
  @model.spoil_statements(at)
  if @model.load_of(at) is some(load) {
    @model.loads[load].pallets.retain(it => it != at)
    @reached.add("taken_out")
  }
}

fn Season.follow_up(edit self) {
  (at, was) = @some_pallet(:at_risk) else return

  // No wait can outgrow a blank one, so the officer usually fills those in first.
  for product in 0..2 {
    if @model.waits[was.market][product] is none and @rng.below(4) > 0 {
      @put_wait(was.market, product, 20)
    }
  }

  person = @usually(:officer)
  call = Server.corrections.follow_up(risk_seen_by(@firm.pat, was.id), "Why.")
  is_allowed = person is :officer and @model.status(:officer, was) is :at_risk
  _ = @attempt("follow_up", person, call, is_allowed) else return
  @save(at, person, Packed { ..was, followed_up: @model.closures(:officer, was) })
}

fn Season.take_step(edit self) {
  if @model.pallets.last_where(it => not it.followed_up.is_empty()) is some(pallet)
      and @rng.below(4) == 0 {
    return @nudge_wait(copy pallet)
  }

  match @rng.below(26) {
    0..=3 => @spray()
    4 => @review(:queried)
    5 => @review(:upheld)
    6 => @review(:struck_out)
    7..=8 => @change_wait()
    9 => @hand_over()
    10 => @pass_days()
    11..=14 => @pack()
    15..=19 => @send_on()
    20..=21 => @correct()
    22 => @decide(:cancel, :held)
    23 => @decide(:return_to_store, if @rng.below(2) == 0 { :cancelled } else { :followed_up })
    else => @follow_up()
  }
}

// ## The steps on consignments

fn Season.page_of(self, load: Load) -> ConsignmentPage {
  @firm.pat.send(Server.consignments.one(load.id))
}

fn Season.open_load(edit self) {
  (market, person, arrives) = (@rng.below(2), @usually(:pat), @model.today + @rng.below(4))
  reference = label_of("C-{@model.loads.size}")
  details = Booking { ..southern_star(reference, @market_id(market)), arrives_on: on_day(arrives) }
  id = @attempt("open", person, Server.booking.open(details), person.is_staff()) else return
  @model.loads.push(Load { id, market, arrives })
}

// This usually chooses one that the step suits, if there is one.
fn Season.some_load(edit self, suits: fn(Load) -> Bool) -> (Int, Load)? {
  if @model.loads.is_empty() { return none }
  var at = @rng.below(@model.loads.size)
  if @rng.below(4) > 0 { at = @model.loads.find_last_where(it => suits(it)) else at }
  (at, copy @model.loads[at])
}

// There are so few names that a consignment often gets an earlier one back.
fn Season.some_names(edit self, load: Load) -> (Name, Name) {
  match @rng.below(5) {
    0..=1 => (if load.buyer == "Tokyo Fresh" { "Another" } else { "Tokyo Fresh" }, load.vessel)
    2..=3 =>
      (load.buyer, if load.vessel == "Southern Star" { "Coral Chief" } else { "Southern Star" })
    else => (load.buyer, load.vessel)
  }
}

fn Season.rebook(edit self) {
  (at, was) = @some_load(it => it.has_departed) else return
  (person, arrives) = (@usually(:officer), @model.today + @rng.below(4) - 1)
  market = if @rng.below(3) == 0 { 1 - was.market } else { was.market }
  (seen, (buyer, vessel)) = (@page_of(was).booking, @some_names(was))
  change = Edit.of(seen, Booking {
    ..seen,
    market_id: @market_id(market),
    buyer,
    vessel,
    arrives_on: on_day(arrives),
  })

  is_allowed = (person is :officer or (person is :pat and not was.has_departed))
    and (market == was.market or (was.pallets.is_empty() and not was.has_departed))
  _ = @attempt("rebook", person, Server.booking.update(was.id, change), is_allowed) else return
  @model.loads[at] = Load { ..was, market, arrives, buyer, vessel }
}

// Up to two of the likely pallets, and now and then one more of any kind.
fn Season.some_of(edit self, likely: List<Int>) -> List<Int> {
  var chosen = likely[..min(likely.size, 1 + @rng.below(2))].reversed()
  if @rng.below(4) == 0 and not @model.pallets.is_empty() {
    chosen.push(@rng.below(@model.pallets.size))
  }

  chosen
}

fn Season.named(self, pallets: [Int]) -> List<Named> {
  pallets.map(at => if at % 2 == 0 {
    Named.ticked(@model.pallets[at].id)
  } else {
    :labelled("kp{at}")
  })
}

fn Season.load(edit self) {
  (at, was) = @some_load(it => not it.has_departed) else return
  chosen =
    @some_of(List.filled_by(@model.pallets.size, i => Int(i)).filter(it => @may_go(it, was.market)))
  person = @usually(:pat)
  is_allowed = person.is_staff()
    and not was.has_departed
    and not chosen.is_empty()
    and chosen.all(it => @may_go(it, was.market))
  if is_allowed {
    stale = Server.loading.load(was.id, @market_id(1 - was.market), @named(chosen))
    _ = @attempt("load", person, stale, false)
  }

  call = Server.loading.load(was.id, @market_id(was.market), @named(chosen))
  _ = @attempt("load", person, call, is_allowed) else return
  @model.loads[at].pallets = Set.of(was.pallets + chosen).into_list().sorted()
  for it in Set.of(chosen) {
    @save(it, person, Packed { ..@model.pallets[it], market: was.market })
  }
}

fn Season.unload(edit self) {
  (at, was) = @some_load(it => not it.has_departed and not it.pallets.is_empty()) else return
  (chosen, person) = (@some_of(was.pallets), @usually(:pat))
  is_allowed = person.is_staff()
    and not was.has_departed
    and not chosen.is_empty()
    and chosen.all(it => was.pallets.has(it))
  _ = @attempt("unload", person, Server.loading.unload(was.id, @named(chosen)), is_allowed)
    else return
  @model.loads[at].pallets.retain(it => not chosen.has(it))
  for it in Set.of(chosen) { @save(it, person, copy @model.pallets[it]) }
}

fn Season.depart(edit self) {
  (at, was) = @some_load(it => not it.has_departed and not it.pallets.is_empty()) else return
  (person, call) = (@usually(:pat), Server.departure.depart(cargo_seen_by(@firm.pat, was.id)))
  is_allowed = person.is_staff() and not was.has_departed and @model.is_load_open(was, was.market)
  _ = @attempt("depart", person, call, is_allowed) else return
  @model.loads[at].has_departed = true
  for it in was.pallets {
    @save(it, person, Packed { ..@model.pallets[it], stage: :shipped })
  }

  @model.issue(at)
}

fn Season.reissue(edit self) {
  (at, was) = @some_load(it => it.has_departed) else return
  (person, call) = (@usually(:officer), Server.statements.reissue(cargo_seen_by(@firm.pat, was.id)))
  is_allowed = person is :officer and was.has_departed and @model.is_load_open(was, was.market)
  _ = @attempt("reissue", person, call, is_allowed) else return
  @model.issue(at)
}

fn Season.divert(edit self) {
  (at, was) = @some_load(it => it.has_departed and not it.pallets.is_empty()) else return
  market = if @rng.below(6) == 0 { was.market } else { 1 - was.market }

  // Chance seldom opens the other market to a whole load.
  if @rng.below(3) == 0 {
    for product in 0..2 { @put_wait(market, product, 0) }
  }

  (person, arrives) = (@usually(:officer), @model.today + @rng.below(4) - 1)
  diversion = Diversion {
    market_id: @market_id(market),
    buyer: "Another",
    arrives_on: on_day(arrives),
    reason: "Why.",
  }

  call = Server.voyages.divert(cargo_seen_by(@firm.pat, was.id), diversion)
  is_allowed = person is :officer
    and was.has_departed
    and @model.today <= was.arrives
    and market != was.market
    and @model.is_load_open(was, market)
  _ = @attempt("divert", person, call, is_allowed) else return
  @model.loads[at] = Load { ..was, market, arrives, buyer: diversion.buyer }
  for it in was.pallets {
    @save(it, person, Packed { ..@model.pallets[it], market, followed_up: Map() })
  }

  @model.issue(at)
}

fn Season.follow_up_load(edit self) {
  model = copy @model
  (_, was) = @some_load(
    load => load.pallets.any(it => model.status(:officer, model.pallets[it]) is :at_risk)
  ) else return
  at_risk = was.pallets.filter(it => model.status(:officer, model.pallets[it]) is :at_risk)
  (person, call) = (@usually(:officer), cargo_follow_up_of(@firm.pat, was.id))
  _ = @attempt("follow_up_load", person, call, person is :officer and not at_risk.is_empty())
    else return
  for it in at_risk {
    @save(it, person, Packed {
      ..model.pallets[it],
      followed_up: model.closures(:officer, model.pallets[it]),
    })
  }
}

fn Season.take_step_with_loads(edit self) {
  if @model.loads.all(it => it.has_departed) { return @open_load() }

  match @rng.below(36) {
    0..=1 => @rebook()
    2..=5 => @load()
    6 => @unload()
    7..=8 => @depart()
    9..=10 => @reissue()
    11..=13 => @divert()
    14..=15 => @follow_up_load()
    16 => @decide(:return_to_store, :at_risk)
    17..=19 => @pack()
    20 => @change_wait()
    21 => if @rng.below(3) == 0 { @open_load() }
    else => @take_step()
  }
}

// ## The comparisons

fn name_of(person: Person) -> Text {
  if person is :officer { "Compliance" } else { person.name }
}

fn blamed(findings: [Finding]) -> List<(Text, Int)> {
  findings.map(it => (copy it.spray_id, Int(time.days_between(on_day(0), it.picked_on))))
}

fn Season.open_markets(self, pallet: Packed) -> List<Text> {
  var names = List<Text>()
  for market, name in market_names {
    if pallet.stage is not :cancelled and @model.is_open(pallet.fruit, market) { names.push(name) }
  }

  names
}

fn Season.compare_holds(self, person: Person) {
  held = @model.pallets.filter(it => @model.status(person, it) is :held | :at_risk)
  board = @client(person).send(Server.holds.board())
  expect board.holds.map(it => copy it.id) == held.map(it => copy it.id)
  expect @client(person).send(Server.holds.count()) == held.size

  // Asking about every pallet explains only those that are on this person's list.
  ids = PalletIds.of(@model.pallets.map(it => copy it.id)) else panic("a season has fewer")
  explained = @client(person).send(Server.holds.explain(ids))
  expect explained.map(it => copy it.hold) == board.holds
  for i, found in explained {
    load = @model.load_of(@model.pallets.find(held[i]) else panic("it's one of them"))
    expect found.hold.passage.map(it => (copy it.id, it.arrives_on))
      == if person.is_staff() and load is some(at) {
        some((copy @model.loads[at].id, on_day(@model.loads[at].arrives)))
      } else {
        none
      }

    expect found.hold.status == @model.status(person, held[i])
    expect blamed(found.findings) == @model.objections(person, held[i].fruit, held[i].market)
    expect found.open_markets == if person.is_staff() { @open_markets(held[i]) } else { [] }
  }

  statuses = @model.pallets.filter(_ => person.is_staff()).map(it => @model.status(person, it))
  expect board.cleared == statuses.count(it => it is :cleared)
  expect board.shipped == statuses.count(it => it is :shipped)
}

fn Season.compare_pallets(edit self) {
  rows = @firm.pat.send(Server.pallet_list.page(Query { sort: "label", page_size: 100 })).rows
  expect rows.size == @model.pallets.size
  for i, row in rows {
    pallet = copy @model.pallets[i]
    expect row.status == @model.status(:pat, pallet) and row.market == market_names[pallet.market]
    expect row.open_markets == @open_markets(pallet)
    @reached.add(row.status.name)
  }
}

fn Season.compare_blocks(self, person: Person) {
  rows = @client(person).send(Server.picking.all_blocks())
  blocks = [0, 1, 2].filter(block => @model.sees(person, block))
  expect rows.map(it => copy it.id) == blocks.map(block => @block_id(block))
  for i, block in blocks {
    expect rows[i].openings.map(it => it.first_day)
      == [0, 1].map(market => @model.next_picking(block, market).map(day => on_day(day)))
    diary = @client(person).send(Server.sprays.diary(@block_id(block)))
    expect diary.map(it => (copy it.id, it.sprayed_on, it.mark))
      == @model.sprays
        .filter(it => it.block == block)
        .map(it => (copy it.id, on_day(it.day), it.mark))
    expect diary.map(spray => spray.remarks.map(it => (it.mark, copy it.line.author)))
      == @model.sprays
        .filter(it => it.block == block)
        .map(spray => spray.remarks.map(it => (it.0, name_of(it.1))))
  }
}

fn Season.compare_block_pallets(edit self, person: Person) {
  for block in 0..3 {
    call = Server.block_pallets.page(@block_id(block), Query { page_size: 100 })
    listing = @attempt("list", person, call, @model.sees(person, block)) else continue
    (rows, positions) = (copy listing.found.rows, @model.pallets_from(block))
    expect rows.map(it => copy it.label) == positions.map(at => Text("KP-{at}"))
    expect listing.count == positions.size
    for i, at in positions {
      (row, pallet) = (rows[i], copy @model.pallets[at])
      own = pallet.fruit.filter(it => @model.sees(person, it.block))
      expect row.fruit.map(it => (copy it.block_id, it.picked_on))
        == own.map(it => (@block_id(it.block), on_day(it.day)))
      expect row.has_other_fruit == (own != pallet.fruit)
      expect row.market == market_names[pallet.market]
      expect row.passage?.id
        == if person.is_staff() {
          @model.load_of(at).map(it => copy @model.loads[it].id)
        } else {
          none
        }

      status = @model.status(person, pallet)
      expect row.status
        == if row.has_other_fruit and status is :cleared { none } else { some(status) }
      if row.status == :cleared { expect @model.is_open(pallet.fruit, pallet.market) }
      if row.status is none { @reached.add("shared") }
    }
  }
}

fn Season.compare_records(self) {
  expect @firm.officer.send(Server.spray_review.waiting()).map(it => copy it.id).sorted()
    == @model.sprays.filter(it => it.mark is :queried).map(it => copy it.id)
  for pallet in @model.pallets {
    page = @firm.pat.send(Server.pallets.one(pallet.id))
    expect page.verdicts.map(it => blamed(it.findings))
      == [0, 1].map(market => @model.objections(:pat, pallet.fruit, market))
    expect page.history.reversed().map(it => copy it.author)
      == pallet.authors.map(it => name_of(it))
  }
}

fn Season.compare_loads(edit self) {
  rows = @firm.pat.send(Server.consignments.list()).reversed()
  expect rows.size == @model.loads.size
  for i, load in copy @model.loads {
    (row, page) = (rows[i], @page_of(load))
    statuses = load.pallets.map(it => @model.status(:pat, @model.pallets[it]))
    expect (row.phase is :departed) == load.has_departed and row.market == market_names[load.market]
    expect row.pallets == statuses.size
      and row.on_hold_list == statuses.count(it => it is :held | :at_risk)
    expect page.pallets.map(it => copy it.id) == load.pallets.map(it => copy @model.pallets[it].id)
    expect page.pallets.map(it => it.status) == statuses
    expect page.open_markets
      == [0, 1].filter(it => @model.is_load_open(load, it)).map(it => copy market_names[it])
    expect page.statements.reversed().map(it => it.is_valid)
      == List.filled_by(load.statements.size, at => @model.is_valid(load, at))
    if page.statements.first() is some(latest) {
      @reached.add(if latest.is_valid { "valid" } else { "not_valid" })
      if not latest.name_faults.is_empty() { @reached.add("misnamed") }
    }
  }
}

fn Season.compare_statements(self) {
  for load in @model.loads {
    for at, stated in load.statements {
      page = @firm.pat.send(Server.statements.one(load.id, at + 1))
      expect page.faults.is_empty() == @model.is_valid(load, at)
      expect page.faults.has("The buyer has changed.") == (stated.buyer != load.buyer)
      expect page.faults.has("The vessel has changed.") == (stated.vessel != load.vessel)
      expect page.statement.market == market_names[stated.market]
      expect page.statement.pallets.map(
        pallet => pallet.picks.map(it => (copy it.block_id, it.picked_on))
      ) == stated.fruit.map(fruit => fruit.map(it => (@block_id(it.block), on_day(it.day))))
    }
  }
}

test "the server agrees with a plain model through a random season" with scenarios {
  set_time_limit(5m)
  seed: u64 = each(1, 2, 3, 4, 5, 6)
  play(() => {
    var season = Season { firm: set_up(), rng: random.new(seed) }
    for step in 1..=260 {
      season.take_step()
      season.compare_pallets()
      for person in [Person.pat, :gina, :hemi] {
        season.compare_holds(person)
        season.compare_blocks(person)
        if step % 4 == 0 { season.compare_block_pallets(person) }
      }

      if step % 20 == 0 { season.compare_records() }
    }

    steps: List<Text> = [
      "spray", "queried", "upheld", "struck_out", "hand_over", "pack", "ship", "redirect",
      "correct", "follow_up", "outgrown", "shared", "mailed",
    ]
    wanted = steps + Decision.all.map(it => Text(it.name)) + Status.all.map(it => Text(it.name))
    expect wanted.filter(name => not season.reached.has(name)) == []
  })
}

test "the server agrees with a plain model through a random season of consignments" with scenarios {
  set_time_limit(5m)
  seed: u64 = each(1, 2, 3, 4)
  play(() => {
    var season = Season { firm: set_up(), rng: random.new(seed) }
    for step in 1..=360 {
      season.take_step_with_loads()
      season.compare_loads()
      if step % 4 == 0 {
        season.compare_pallets()
        for person in [Person.pat, :gina] {
          season.compare_holds(person)
          season.compare_block_pallets(person)
        }
      }

      if step % 40 == 0 {
        season.compare_records()
        season.compare_statements()
      }
    }

    wanted: List<Text> = [
      "open", "rebook", "load", "unload", "depart", "reissue", "divert", "follow_up_load",
      "taken_out", "valid", "not_valid", "misnamed",
    ]
    expect wanted.filter(name => not season.reached.has(name)) == []
  })
}
