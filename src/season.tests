// Plays random seasons against the real server, and compares it at each step with a plain model.
// Anyone may try any step, and the model says whether they're refused.
import calls { ExportCall, Edit, Seen }
import random
import time { Date }
import extra/data_table { Query }
import server/scenarios { TestClient, wait }
import ../share/decisions { Decision }
import ../share/status { Status }
import ./blocks { Details }
import ./clearance { date }
import ./corrections { risk_now }
import ./dispatch { seen_now }
import ./exporter { Exporter, set_up }
import ./holds { PalletIds }
import ./ledger { Finding }
import ./main { play }
import ./packing { Contents, PickEntry }
import ./pallet_list
import ./pallets
import ./picking
import ./records { Days, Label }
import ./season_model { Fruit, Model, Packed, Person, Sprayed, forever }
import ./spray_review
import ./sprays { Mark, spraying }
import ./waits { set_wait }

const market_names: List<Text> = ["Japan", "China"]

// `reached` names what has happened so far, to show that a season isn't all refusals.
data Season { firm: Exporter, rng: random.Rng, model: Model = Model {}, reached: Set<Text> = Set() }

fn on_day(day: Int) -> Date { date("2027-02-09").plus_days(day) else panic("that's near") }

fn Season.block_id(self, block: Int) -> Text {
  [copy @firm.north, copy @firm.south, copy @firm.east][block]
}

fn Season.market_id(self, market: Int) -> Text {
  if market == 0 { @firm.japan } else { @firm.china }
}

fn Season.product_id(self, product: Int) -> Text {
  if product == 0 { @firm.copper } else { @firm.oil }
}

fn Season.client(self, person: Person) -> TestClient {
  match person {
    :gina => @firm.gina
    :hemi => @firm.hemi
    :pat => @firm.pat
    :officer => @firm.officer
  }
}

// ## The steps

fn Season.usually(edit self, person: Person) -> Person {
  if @rng.below(4) > 0 { person } else { Person.all[@rng.below(4)] }
}

// Returns the reply, or none if it's rightly refused. A broken rule of the store isn't a refusal.
fn Season.attempt<T: Owned>(
  edit self,
  name: Str,
  person: Person,
  call: ExportCall<T>,
  is_allowed: Bool,
) -> T? {
  if not is_allowed {
    expect @client(person).send(call) fails e and e.kind is :invalid | :forbidden | :not_found
    return none
  }

  @reached.add(name)
  @client(person).send(call)
}

fn Season.may_spray(self, person: Person, block: Int) -> Bool {
  person is :officer or person == @model.growers[block]
}

fn Season.spray(edit self) {
  (block, product, day) = (@rng.below(3), @rng.below(2), @rng.below(@model.today + 2))
  person = @usually(@model.growers[block])
  is_repeat = @model.sprays.any(it => {
    (it.block, it.product, it.day) == (block, product, day) and it.mark is :logged | :upheld
  })

  call = spraying(@block_id(block), @product_id(product), "{on_day(day)}")
  is_allowed = @may_spray(person, block) and day <= @model.today and not is_repeat
  held = @attempt("spray", person, call, is_allowed) else return
  diary = @firm.pat.send(Server.sprays.diary(@block_id(block)))
  id = copy (diary.last() else panic("it was logged")).id
  @model.sprays.push(Sprayed { id, block, product, day })
  expect held == @model.pallets.count(it => {
    it.stage is not :cancelled
      and @model.objections(person, it.fruit, it.market).any(found => found.0 == id)
  })
}

fn Season.review(edit self, mark: Mark) {
  if @model.sprays.is_empty() { return }

  // There would seldom be one to uphold if any spray were as likely.
  at = @model.sprays.find_where(it => mark is :upheld and it.mark is :queried)
    else @rng.below(@model.sprays.size)
  was = copy @model.sprays[at]
  person = @usually(if mark is :queried { @model.growers[was.block] } else { :officer })
  block_id = @block_id(was.block)
  (call, is_allowed) = match mark {
    :queried => (
      Server.spray_review.report_mistake(block_id, was.id, "Why."),
      @may_spray(person, was.block) and was.mark is :logged,
    )
    :upheld => (
      Server.spray_review.uphold(block_id, was.id, "Why."),
      person is :officer and was.mark is :queried,
    )
    else => (
      Server.spray_review.strike_out(block_id, was.id, Seen.of(was.mark), "Why."),
      person is :officer and was.mark is not :struck_out,
    )
  }

  _ = @attempt(mark.name, person, call, is_allowed) else return
  @model.sprays[at] = Sprayed { ..was, mark, remarks: was.remarks + [(mark, person)] }
}

fn Season.change_wait(edit self) {
  (market, product, days) = (@rng.below(2), @rng.below(2), Days.of(@rng.below(8) - 1))
  @put_wait(market, product, days)
}

fn Season.put_wait(edit self, market: Int, product: Int, days: Days?) {
  set_wait(@firm.officer, @market_id(market), @product_id(product), days)
  @model.waits[market][product] = days
}

// Moves a wait that a follow-up rests on to about what the officer saw, which chance seldom does.
fn Season.nudge_wait(edit self, pallet: Packed) {
  sprays = @model.sprays.filter(it => pallet.followed_up.has(it.id))
  spray = copy sprays[@rng.below(sprays.size)]
  seen = pallet.followed_up.get(spray.id)?.size else panic("it was followed up")
  near = if seen == forever { Days.of(20) } else { Days.of(seen + @rng.below(3) - 1) }
  @put_wait(pallet.market, spray.product, if @rng.below(4) > 0 { near } else { none })
  has_no_new_spray = @model.closures(:officer, pallet).all((id, _) => pallet.followed_up.has(id))
  if has_no_new_spray and @model.status(:officer, pallet) is :at_risk { @reached.add("outgrown") }
}

fn Season.hand_over(edit self) {
  (block, person) = (@rng.below(3), @usually(:officer))
  (grower, grower_id) = if @model.growers[block] is :gina {
    (Person.hemi, copy @firm.hemi_id)
  } else {
    (Person.gina, copy @firm.gina_id)
  }

  seen = @firm.pat.send(Server.picking.one_block(@block_id(block))).details
  call = Server.blocks.update(@block_id(block), Edit.of(seen, Details { ..seen, grower_id }))
  if @attempt("hand_over", person, call, person is :officer) is not none {
    @model.growers[block] = grower
  }
}

fn Season.pass_days(edit self) {
  days = 1 + @rng.below(2)
  wait(24h * days)
  @model.today += days
}

// Two pickings, which may be from one block, may be the same, and may be dated tomorrow.
fn Season.some_fruit(edit self) -> List<Fruit> {
  first = Fruit { block: @rng.below(3), day: @rng.below(@model.today + 2) }
  second = Fruit { block: @rng.below(3), day: @rng.below(@model.today + 1) }
  if first == second { [first] } else { [first, second] }
}

fn Season.contents(self, number: Int, fruit: [Fruit]) -> Contents {
  picks = List.filled_by(fruit.size, row => PickEntry {
    row,
    block_id: @block_id(fruit[row].block),
    picked_on: on_day(fruit[row].day),
  })

  Contents { label: Label.of("KP-{number}") else panic("that's a valid label"), picks }
}

fn Season.pack(edit self) {
  (market, fruit, person) = (@rng.below(2), @some_fruit(), @usually(:pat))
  call = Server.packing.record(@contents(@model.pallets.size, fruit), @market_id(market))
  is_allowed = person.is_staff() and fruit.all(it => it.day <= @model.today)
  id = @attempt("pack", person, call, is_allowed) else return
  @model.pallets.push(Packed { id, market, fruit, recorded_on: @model.today, authors: [person] })
}

// Half of the time, this chooses a pallet that has the wanted status, if there is one.
fn Season.some_pallet(edit self, wanted: Status) -> (Int, Packed)? {
  if @model.pallets.is_empty() { return none }
  var at = @rng.below(@model.pallets.size)
  if @rng.below(2) == 0 {
    at = @model.pallets.find_last_where(it => @model.status(:officer, it) == wanted) else at
  }

  (at, copy @model.pallets[at])
}

fn Season.save(edit self, at: Int, person: Person, pallet: Packed) {
  @model.pallets[at] = Packed { ..pallet, authors: pallet.authors + [person] }
}

fn Season.send_on(edit self) {
  (at, was) = @some_pallet(:cleared) else return
  (market, person, seen) = (@rng.below(2), @usually(:pat), seen_now(@firm, was.id))
  is_allowed = person.is_staff() and was.stage is :in_store and @model.is_open(was.fruit, market)
  if market == was.market {
    _ = @attempt("ship", person, Server.dispatch.ship(seen), is_allowed) else return
    @save(at, person, Packed { ..was, stage: :shipped })
  } else {
    _ = @attempt("redirect", person, Server.dispatch.redirect(seen, @market_id(market)), is_allowed)
      else return
    @save(at, person, Packed { ..was, market })
  }
}

fn Season.correct(edit self) {
  (at, was) = @some_pallet(:followed_up) else return
  (fruit, person) = (@some_fruit(), @usually(:officer))
  change = Edit.of(@contents(at, was.fruit), @contents(at, fruit))
  is_allowed =
    person is :officer and fruit != was.fruit and fruit.all(it => it.day <= was.recorded_on)
  _ = @attempt("correct", person, Server.corrections.correct(was.id, change, "Why."), is_allowed)
    else return
  @save(at, person, Packed { ..was, fruit, followed_up: Map() })
}

fn Season.decide(edit self, decision: Decision, wanted: Status) {
  (at, was) = @some_pallet(wanted) else return
  person = @usually(:officer)
  (applies, pallet) = match decision {
    :cancel => (was.stage is :in_store, Packed { ..was, stage: :cancelled })
    :return_to_store =>
      (was.stage is not :in_store, Packed { ..was, stage: :in_store, followed_up: Map() })
  }

  call = Server.corrections.decide(seen_now(@firm, was.id), decision, "Why.")
  _ = @attempt(decision.name, person, call, person is :officer and applies) else return
  @save(at, person, pallet)
}

fn Season.follow_up(edit self) {
  (at, was) = @some_pallet(:at_risk) else return

  // No wait can outgrow a blank one, so the officer usually fills those in first.
  for product in 0..2 {
    if @model.waits[was.market][product] is none and @rng.below(4) > 0 {
      @put_wait(was.market, product, 20)
    }
  }

  person = @usually(:officer)
  call = Server.corrections.follow_up(risk_now(@firm, was.id), "Why.")
  is_allowed = person is :officer and @model.status(:officer, was) is :at_risk
  _ = @attempt("follow_up", person, call, is_allowed) else return
  @save(at, person, Packed { ..was, followed_up: @model.closures(:officer, was) })
}

fn Season.take_step(edit self) {
  if @model.pallets.last_where(it => not it.followed_up.is_empty()) is some(pallet)
      and @rng.below(4) == 0 {
    return @nudge_wait(copy pallet)
  }

  match @rng.below(26) {
    0..=3 => @spray()
    4 => @review(:queried)
    5 => @review(:upheld)
    6 => @review(:struck_out)
    7..=8 => @change_wait()
    9 => @hand_over()
    10 => @pass_days()
    11..=14 => @pack()
    15..=19 => @send_on()
    20..=21 => @correct()
    22 => @decide(:cancel, :held)
    23 => @decide(:return_to_store, if @rng.below(2) == 0 { :cancelled } else { :followed_up })
    else => @follow_up()
  }
}

// ## The comparisons

fn name_of(person: Person) -> Text {
  if person is :officer { "Compliance" } else { person.name }
}

fn blamed(findings: [Finding]) -> List<(Text, Int)> {
  findings.map(it => (copy it.spray_id, Int(time.days_between(on_day(0), it.picked_on))))
}

fn Season.open_markets(self, pallet: Packed) -> List<Text> {
  var names = List<Text>()
  for market, name in market_names {
    if pallet.stage is not :cancelled and @model.is_open(pallet.fruit, market) { names.push(name) }
  }

  names
}

fn Season.compare_holds(self, person: Person) {
  held = @model.pallets.filter(it => @model.status(person, it) is :held | :at_risk)
  board = @client(person).send(Server.holds.board())
  expect board.holds.map(it => copy it.id) == held.map(it => copy it.id)
  expect @client(person).send(Server.holds.count()) == held.size

  // Asking about every pallet explains only those that are on this person's list.
  ids = PalletIds.of(@model.pallets.map(it => copy it.id)) else panic("a season has fewer")
  explained = @client(person).send(Server.holds.explain(ids))
  expect explained.map(it => copy it.hold) == board.holds
  for i, found in explained {
    expect found.hold.status == @model.status(person, held[i])
    expect blamed(found.findings) == @model.objections(person, held[i].fruit, held[i].market)
    expect found.open_markets == if person.is_staff() { @open_markets(held[i]) } else { [] }
  }

  statuses = @model.pallets.filter(_ => person.is_staff()).map(it => @model.status(person, it))
  expect board.cleared == statuses.count(it => it is :cleared)
  expect board.shipped == statuses.count(it => it is :shipped)
}

fn Season.compare_pallets(edit self) {
  rows = @firm.pat.send(Server.pallet_list.page(Query { sort: "label", page_size: 100 })).rows
  expect rows.size == @model.pallets.size
  for i, row in rows {
    pallet = copy @model.pallets[i]
    expect row.status == @model.status(:pat, pallet) and row.market == market_names[pallet.market]
    expect row.open_markets == @open_markets(pallet)
    @reached.add(row.status.name)
  }
}

fn Season.compare_blocks(self, person: Person) {
  rows = @client(person).send(Server.picking.all_blocks())
  blocks = [0, 1, 2].filter(block => @model.sees(person, block))
  expect rows.map(it => copy it.id) == blocks.map(block => @block_id(block))
  for i, block in blocks {
    expect rows[i].openings.map(it => it.first_day)
      == [0, 1].map(market => @model.next_picking(block, market).map(day => on_day(day)))
    diary = @client(person).send(Server.sprays.diary(@block_id(block)))
    expect diary.map(it => (copy it.id, it.sprayed_on, it.mark))
      == @model.sprays
        .filter(it => it.block == block)
        .map(it => (copy it.id, on_day(it.day), it.mark))
    expect diary.map(spray => spray.remarks.map(it => (it.mark, copy it.line.author)))
      == @model.sprays
        .filter(it => it.block == block)
        .map(spray => spray.remarks.map(it => (it.0, name_of(it.1))))
  }
}

fn Season.compare_records(self) {
  expect @firm.officer.send(Server.spray_review.waiting()).map(it => copy it.id).sorted()
    == @model.sprays.filter(it => it.mark is :queried).map(it => copy it.id)
  for pallet in @model.pallets {
    page = @firm.pat.send(Server.pallets.one(pallet.id))
    expect page.verdicts.map(it => blamed(it.findings))
      == [0, 1].map(market => @model.objections(:pat, pallet.fruit, market))
    expect page.history.reversed().map(it => copy it.author)
      == pallet.authors.map(it => name_of(it))
  }
}

test "the server agrees with a plain model through a random season" with scenarios {
  set_time_limit(5m)
  seed: u64 = each(1, 2, 3, 4, 5, 6)
  play(() => {
    var season = Season { firm: set_up(), rng: random.new(seed) }
    for step in 1..=260 {
      season.take_step()
      season.compare_pallets()
      for person in [Person.pat, :gina, :hemi] {
        season.compare_holds(person)
        season.compare_blocks(person)
      }

      if step % 20 == 0 { season.compare_records() }
    }

    steps: List<Text> = [
      "spray", "queried", "upheld", "struck_out", "hand_over", "pack", "ship", "redirect",
      "correct", "follow_up", "outgrown",
    ]
    wanted = steps + Decision.all.map(it => Text(it.name)) + Status.all.map(it => Text(it.name))
    expect wanted.filter(name => not season.reached.has(name)) == []
  })
}
