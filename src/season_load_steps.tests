// A season's steps on consignments, which the model calls loads.
import calls { Edit }
import ./booking { Booking }
import ./departure
import ./loading { Named }
import ./records { Name }
import ./season_model { Load, Packed }
import ./season_player { Season, on_day }
import ./season_steps { change_wait, decide, pack, put_wait, take_step }
import ./statements
import ./voyages { Diversion }
import ./testing/export_calls { cargo_follow_up_of, cargo_seen_by }
import ./testing/values { label_of, southern_star }

fn open_load(edit season: Season) {
  (market, person, arrives) =
    (season.rng.below(2), season.usually(:pat), season.model.today + season.rng.below(4))
  reference = label_of("C-{season.model.loads.size}")
  details = Booking {
    ..southern_star(reference, season.market_id(market)),
    arrives_on: on_day(arrives),
  }

  id = season.attempt("open", person, Server.booking.open(details), person.is_staff()) else return
  season.model.loads.push(Load { id, market, arrives })
}

// This usually chooses one that the step suits, if there is one.
fn some_load(edit season: Season, suits: fn(Load) -> Bool) -> (Int, Load)? {
  if season.model.loads.is_empty() { return none }
  var at = season.rng.below(season.model.loads.size)
  if season.rng.below(4) > 0 {
    at = season.model.loads.find_last_where(it => suits(it)) else at
  }

  (at, copy season.model.loads[at])
}

// There are so few names that a consignment often gets an earlier one back.
fn some_names(edit season: Season, load: Load) -> (Name, Name) {
  match season.rng.below(5) {
    0..=1 => (if load.buyer == "Tokyo Fresh" { "Another" } else { "Tokyo Fresh" }, load.vessel)
    2..=3 =>
      (load.buyer, if load.vessel == "Southern Star" { "Coral Chief" } else { "Southern Star" })
    else => (load.buyer, load.vessel)
  }
}

fn rebook(edit season: Season) {
  (at, was) = some_load(edit season, it => it.has_departed) else return
  (person, arrives) = (season.usually(:officer), season.model.today + season.rng.below(4) - 1)
  market = if season.rng.below(3) == 0 { 1 - was.market } else { was.market }
  (seen, (buyer, vessel)) = (season.page_of(was).booking, some_names(edit season, was))
  change = Edit.of(seen, Booking {
    ..seen,
    market_id: season.market_id(market),
    buyer,
    vessel,
    arrives_on: on_day(arrives),
  })

  is_allowed = (person is :officer or (person is :pat and not was.has_departed))
    and (market == was.market or (was.pallets.is_empty() and not was.has_departed))
  _ = season.attempt("rebook", person, Server.booking.update(was.id, change), is_allowed)
    else return
  season.model.loads[at] = Load { ..was, market, arrives, buyer, vessel }
}

// Up to two of the likely pallets, and now and then one more of any kind.
fn some_of(edit season: Season, likely: List<Int>) -> List<Int> {
  var chosen = likely[..min(likely.size, 1 + season.rng.below(2))].reversed()
  if season.rng.below(4) == 0 and not season.model.pallets.is_empty() {
    chosen.push(season.rng.below(season.model.pallets.size))
  }

  chosen
}

fn names_for(season: Season, pallets: [Int]) -> List<Named> {
  pallets.map(at => if at % 2 == 0 {
    Named.ticked(season.model.pallets[at].id)
  } else {
    :labelled("kp{at}")
  })
}

fn load_pallets(edit season: Season) {
  (at, was) = some_load(edit season, it => not it.has_departed) else return
  all = List.filled_by(season.model.pallets.size, i => Int(i))
  chosen = some_of(edit season, all.filter(it => season.may_go(it, was.market)))
  person = season.usually(:pat)
  is_allowed = person.is_staff()
    and not was.has_departed
    and not chosen.is_empty()
    and chosen.all(it => season.may_go(it, was.market))
  if is_allowed {
    stale = Server.loading.load(was.id, season.market_id(1 - was.market), names_for(season, chosen))
    _ = season.attempt("load", person, stale, false)
  }

  call = Server.loading.load(was.id, season.market_id(was.market), names_for(season, chosen))
  _ = season.attempt("load", person, call, is_allowed) else return
  season.model.loads[at].pallets = Set.of(was.pallets + chosen).into_list().sorted()
  for it in Set.of(chosen) {
    season.save(it, person, Packed { ..season.model.pallets[it], market: was.market })
  }
}

fn unload_pallets(edit season: Season) {
  (at, was) =
    some_load(edit season, it => not it.has_departed and not it.pallets.is_empty()) else return
  (chosen, person) = (some_of(edit season, was.pallets), season.usually(:pat))
  is_allowed = person.is_staff()
    and not was.has_departed
    and not chosen.is_empty()
    and chosen.all(it => was.pallets.has(it))
  call = Server.loading.unload(was.id, names_for(season, chosen))
  _ = season.attempt("unload", person, call, is_allowed) else return
  season.model.loads[at].pallets.retain(it => not chosen.has(it))
  for it in Set.of(chosen) { season.save(it, person, copy season.model.pallets[it]) }
}

fn depart(edit season: Season) {
  (at, was) =
    some_load(edit season, it => not it.has_departed and not it.pallets.is_empty()) else return
  (person, call) =
    (season.usually(:pat), Server.departure.depart(cargo_seen_by(season.firm.pat, was.id)))
  is_allowed =
    person.is_staff() and not was.has_departed and season.model.is_load_open(was, was.market)
  _ = season.attempt("depart", person, call, is_allowed) else return
  season.model.loads[at].has_departed = true
  for it in was.pallets {
    season.save(it, person, Packed { ..season.model.pallets[it], stage: :shipped })
  }

  season.model.issue(at)
}

fn reissue(edit season: Season) {
  (at, was) = some_load(edit season, it => it.has_departed) else return
  (person, call) =
    (season.usually(:officer), Server.statements.reissue(cargo_seen_by(season.firm.pat, was.id)))
  is_allowed =
    person is :officer and was.has_departed and season.model.is_load_open(was, was.market)
  _ = season.attempt("reissue", person, call, is_allowed) else return
  season.model.issue(at)
}

fn divert(edit season: Season) {
  (at, was) =
    some_load(edit season, it => it.has_departed and not it.pallets.is_empty()) else return
  market = if season.rng.below(6) == 0 { was.market } else { 1 - was.market }

  // Chance seldom opens the other market to a whole load.
  if season.rng.below(3) == 0 {
    for product in 0..2 { put_wait(edit season, market, product, 0) }
  }

  (person, arrives) = (season.usually(:officer), season.model.today + season.rng.below(4) - 1)
  diversion = Diversion {
    market_id: season.market_id(market),
    buyer: "Another",
    arrives_on: on_day(arrives),
    reason: "Why.",
  }

  call = Server.voyages.divert(cargo_seen_by(season.firm.pat, was.id), diversion)
  is_allowed = person is :officer
    and was.has_departed
    and season.model.today <= was.arrives
    and market != was.market
    and season.model.is_load_open(was, market)
  _ = season.attempt("divert", person, call, is_allowed) else return
  season.model.loads[at] = Load { ..was, market, arrives, buyer: diversion.buyer }
  for it in was.pallets {
    season.save(it, person, Packed { ..season.model.pallets[it], market, followed_up: Map() })
  }

  season.model.issue(at)
}

fn follow_up_load(edit season: Season) {
  model = copy season.model
  (_, was) = some_load(
    edit season,
    load => load.pallets.any(it => model.status(:officer, model.pallets[it]) is :at_risk),
  ) else return
  at_risk = was.pallets.filter(it => model.status(:officer, model.pallets[it]) is :at_risk)
  (person, call) = (season.usually(:officer), cargo_follow_up_of(season.firm.pat, was.id))
  _ = season.attempt("follow_up_load", person, call, person is :officer and not at_risk.is_empty())
    else return
  for it in at_risk {
    season.save(it, person, Packed {
      ..model.pallets[it],
      followed_up: model.closures(:officer, model.pallets[it]),
    })
  }
}

pub fn take_step_with_loads(edit season: Season) {
  if season.model.loads.all(it => it.has_departed) { return open_load(edit season) }

  match season.rng.below(36) {
    0..=1 => rebook(edit season)
    2..=5 => load_pallets(edit season)
    6 => unload_pallets(edit season)
    7..=8 => depart(edit season)
    9..=10 => reissue(edit season)
    11..=13 => divert(edit season)
    14..=15 => follow_up_load(edit season)
    16 => decide(edit season, :return_to_store, :at_risk)
    17..=19 => pack(edit season)
    20 => change_wait(edit season)
    21 => if season.rng.below(3) == 0 { open_load(edit season) }
    else => take_step(edit season)
  }
}
