// A season's steps on sprays, waits, blocks and pallets. Each is tried on the server, and if the
// model allows it, is made there too.
import calls { Edit, Seen }
import server/scenarios { checkpoint, wait }
import ../share/decisions { Decision }
import ../share/status { Status }
import ./blocks { Details }
import ./corrections
import ./dispatch
import ./packing
import ./pallet_contents { Contents, PickEntry }
import ./picking
import ./records { Days }
import ./season_model { Fruit, Packed, Person, Sprayed, forever }
import ./season_player { Season, on_day }
import ./spray_review
import ./sprays { Mark }
import ./waits { Wait }
import ./testing/export_calls { risk_seen_by, saving_of, seen_by, spraying }
import ./testing/inbox { mail_to_officers }
import ./testing/values { label_of }

fn may_spray(season: Season, person: Person, block: Int) -> Bool {
  person is :officer or person == season.model.growers[block]
}

fn log_spray(edit season: Season) {
  (block, product, day) =
    (season.rng.below(3), season.rng.below(2), season.rng.below(season.model.today + 2))
  person = season.usually(season.model.growers[block])
  is_repeat = season.model.sprays.any(it => {
    (it.block, it.product, it.day) == (block, product, day) and it.mark is :logged | :upheld
  })

  call = spraying(season.block_id(block), season.product_id(product), "{on_day(day)}")
  is_allowed = may_spray(season, person, block) and day <= season.model.today and not is_repeat
  held = season.attempt("spray", person, call, is_allowed) else return
  diary = season.firm.pat.send(Server.sprays.diary(season.block_id(block)))
  id = copy (diary.last() else panic("it was logged")).id
  season.model.sprays.push(Sprayed { id, block, product, day })
  expect held == season.model.pallets.count(it => {
    it.stage is not :cancelled
      and season.model.objections(person, it.fruit, it.market).any(found => found.0 == id)
  })
}

fn review(edit season: Season, mark: Mark) {
  if season.model.sprays.is_empty() { return }

  // There would seldom be one to uphold if any spray were as likely.
  at = season.model.sprays.find_where(it => mark is :upheld and it.mark is :queried)
    else season.rng.below(season.model.sprays.size)
  was = copy season.model.sprays[at]
  person = season.usually(if mark is :queried { season.model.growers[was.block] } else { :officer })
  block_id = season.block_id(was.block)
  (call, is_allowed) = match mark {
    :queried => (
      Server.spray_review.report_mistake(block_id, was.id, "Why."),
      may_spray(season, person, was.block) and was.mark is :logged,
    )
    :upheld => (
      Server.spray_review.uphold(block_id, was.id, "Why."),
      person is :officer and was.mark is :queried,
    )
    else => (
      Server.spray_review.strike_out(block_id, was.id, Seen.of(was.mark), "Why."),
      person is :officer and was.mark is not :struck_out,
    )
  }

  _ = season.attempt(mark.name, person, call, is_allowed) else return
  season.model.sprays[at] = Sprayed { ..was, mark, remarks: was.remarks + [(mark, person)] }
}

pub fn change_wait(edit season: Season) {
  (market, product, days) =
    (season.rng.below(2), season.rng.below(2), Days.of(season.rng.below(8) - 1))
  put_wait(edit season, market, product, days)
}

// The officer has to be mailed just the pallets that this adds to the hold list, if there are any.
pub fn put_wait(edit season: Season, market: Int, product: Int, days: Days?) {
  wait(10s)  // for any mail about a spray
  (since, listed) = (checkpoint(), season.model.hold_list())
  (market_id, product_id) = (season.market_id(market), season.product_id(product))
  _ = season.firm.officer.send(
    if season.model.sprays.size % 2 == 0 {
      saving_of(season.firm.officer, :market, market_id, [Wait { id: product_id, days }])
    } else {
      saving_of(season.firm.officer, :product, product_id, [Wait { id: market_id, days }])
    }
  )

  season.model.waits[market][product] = days
  added = season.model.hold_list().filter(at => not listed.has(at))
  mail = mail_to_officers(since, ["officer"])
  expect mail.is_empty() == added.is_empty()
  expect mail.filter(it => it.starts_with("KP-")) == added.map(at => season.model.line_about(at))
  if not added.is_empty() { season.reached.add("mailed") }
}

// Moves a wait that a follow-up rests on to about what the officer saw, which chance seldom does.
fn nudge_wait(edit season: Season, pallet: Packed) {
  sprays = season.model.sprays.filter(it => pallet.followed_up.has(it.id))
  spray = copy sprays[season.rng.below(sprays.size)]
  seen = pallet.followed_up.get(spray.id)?.size else panic("it was followed up")
  near = if seen == forever { Days.of(20) } else { Days.of(seen + season.rng.below(3) - 1) }
  put_wait(
    edit season,
    pallet.market,
    spray.product,
    if season.rng.below(4) > 0 { near } else { none },
  )
  has_no_new_spray =
    season.model.closures(:officer, pallet).all((id, _) => pallet.followed_up.has(id))
  if has_no_new_spray and season.model.status(:officer, pallet) is :at_risk {
    season.reached.add("outgrown")
  }
}

fn hand_over(edit season: Season) {
  (block, person) = (season.rng.below(3), season.usually(:officer))
  (grower, grower_id) = if season.model.growers[block] is :gina {
    (Person.hemi, copy season.firm.hemi_id)
  } else {
    (Person.gina, copy season.firm.gina_id)
  }

  seen = season.firm.pat.send(Server.picking.one_block(season.block_id(block))).details
  call = Server.blocks.update(season.block_id(block), Edit.of(seen, Details { ..seen, grower_id }))
  if season.attempt("hand_over", person, call, person is :officer) is not none {
    season.model.growers[block] = grower
  }
}

fn pass_days(edit season: Season) {
  days = 1 + season.rng.below(2)
  wait(24h * days)
  season.model.today += days
}

// Two pickings, which may be from one block, may be the same, and may be dated tomorrow.
fn some_fruit(edit season: Season) -> List<Fruit> {
  first = Fruit { block: season.rng.below(3), day: season.rng.below(season.model.today + 2) }
  second = Fruit { block: season.rng.below(3), day: season.rng.below(season.model.today + 1) }
  if first == second { [first] } else { [first, second] }
}

fn contents_for(season: Season, number: Int, fruit: [Fruit]) -> Contents {
  picks = List.filled_by(fruit.size, row => PickEntry {
    row,
    block_id: season.block_id(fruit[row].block),
    picked_on: on_day(fruit[row].day),
  })

  Contents { label: label_of("KP-{number}"), picks }
}

pub fn pack(edit season: Season) {
  (market, fruit, person) = (season.rng.below(2), some_fruit(edit season), season.usually(:pat))
  call = Server.packing.record(
    contents_for(season, season.model.pallets.size, fruit),
    season.market_id(market),
  )
  is_allowed = person.is_staff() and fruit.all(it => it.day <= season.model.today)
  id = season.attempt("pack", person, call, is_allowed) else return
  season.model.pallets.push(Packed {
    id,
    market,
    fruit,
    recorded_on: season.model.today,
    authors: [person],
  })
}

// Half of the time, this chooses a pallet that has the wanted status, if there is one.
fn some_pallet(edit season: Season, wanted: Status) -> (Int, Packed)? {
  if season.model.pallets.is_empty() { return none }
  var at = season.rng.below(season.model.pallets.size)
  if season.rng.below(2) == 0 {
    at = season.model.pallets.find_last_where(it => season.model.status(:officer, it) == wanted)
      else at
  }

  (at, copy season.model.pallets[at])
}

fn send_on(edit season: Season) {
  (at, was) = some_pallet(edit season, :cleared) else return
  (market, person, seen) =
    (season.rng.below(2), season.usually(:pat), seen_by(season.firm.pat, was.id))
  is_allowed = person.is_staff() and season.may_go(at, market)
  if market == was.market {
    _ = season.attempt("ship", person, Server.dispatch.ship(seen), is_allowed) else return
    season.save(at, person, Packed { ..was, stage: :shipped })
  } else {
    _ = season.attempt(
      "redirect",
      person,
      Server.dispatch.redirect(seen, season.market_id(market)),
      is_allowed,
    ) else return
    season.save(at, person, Packed { ..was, market })
  }
}

fn correct(edit season: Season) {
  (at, was) = some_pallet(edit season, :followed_up) else return
  (fruit, person) = (some_fruit(edit season), season.usually(:officer))
  change = Edit.of(contents_for(season, at, was.fruit), contents_for(season, at, fruit))
  is_allowed =
    person is :officer and fruit != was.fruit and fruit.all(it => it.day <= was.recorded_on)
  call = Server.corrections.correct(was.id, was.corrections, change, "Why.")
  _ = season.attempt("correct", person, call, is_allowed) else return
  season.save(at, person, Packed {
    ..was,
    fruit,
    followed_up: Map(),
    corrections: was.corrections + 1,
  })

  season.model.spoil_statements(at)
}

pub fn decide(edit season: Season, decision: Decision, wanted: Status) {
  (at, was) = some_pallet(edit season, wanted) else return
  person = season.usually(:officer)
  (applies, pallet) = match decision {
    :cancel => (season.is_loose(at), Packed { ..was, stage: :cancelled })
    :return_to_store =>
      (was.stage is not :in_store, Packed { ..was, stage: :in_store, followed_up: Map() })
  }

  call = Server.corrections.decide(seen_by(season.firm.pat, was.id), decision, "Why.")
  _ = season.attempt(decision.name, person, call, person is :officer and applies) else return
  season.save(at, person, pallet)
  season.model.spoil_statements(at)
  if season.model.load_of(at) is some(load) {
    season.model.loads[load].pallets.retain(it => it != at)
    season.reached.add("taken_out")
  }
}

fn follow_up(edit season: Season) {
  (at, was) = some_pallet(edit season, :at_risk) else return

  // No wait can outgrow a blank one, so the officer usually fills those in first.
  for product in 0..2 {
    if season.model.waits[was.market][product] is none and season.rng.below(4) > 0 {
      put_wait(edit season, was.market, product, 20)
    }
  }

  person = season.usually(:officer)
  call = Server.corrections.follow_up(risk_seen_by(season.firm.pat, was.id), "Why.")
  is_allowed = person is :officer and season.model.status(:officer, was) is :at_risk
  _ = season.attempt("follow_up", person, call, is_allowed) else return
  season.save(at, person, Packed { ..was, followed_up: season.model.closures(:officer, was) })
}

pub fn take_step(edit season: Season) {
  if season.model.pallets.last_where(it => not it.followed_up.is_empty()) is some(pallet)
      and season.rng.below(4) == 0 {
    return nudge_wait(edit season, copy pallet)
  }

  match season.rng.below(26) {
    0..=3 => log_spray(edit season)
    4 => review(edit season, :queried)
    5 => review(edit season, :upheld)
    6 => review(edit season, :struck_out)
    7..=8 => change_wait(edit season)
    9 => hand_over(edit season)
    10 => pass_days(edit season)
    11..=14 => pack(edit season)
    15..=19 => send_on(edit season)
    20..=21 => correct(edit season)
    22 => decide(edit season, :cancel, :held)
    23 => decide(
      edit season,
      :return_to_store,
      if season.rng.below(2) == 0 { :cancelled } else { :followed_up },
    )
    else => follow_up(edit season)
  }
}
