// Judges pallets by the spray diaries. A query opens a Ledger once, however many pallets it shows.
import fields
import time { Date }
import server/backend { User }
import ../share/status { Status }
import ./access
import ./clearance
import ./facts
import ./history
import ./picking { Cause }
import ./records { Market, Pallet, Pick, Spray, SprayWait }
import ./state { State }

// It has the diaries that its user may read, by block id. So a grower's finds only their own
// sprays. The last two fields say what it was opened on, and by whom.
pub type Ledger {
  diaries: Map<Text, List<Spray>>,
  sees_all: Bool,
  pub readonly markets: Map<Text, Market>,
  pub readonly db: ProofOnly<State>,
  pub readonly user: ProofOnly<User>,
}
  claim every id, diary in @diaries {
    facts.may_see(@db, @user, id) and facts.is_diary(@db, id, diary)
  }
  claim @sees_all == facts.is_staff(@user)
  claim every id: Text {
    if @db.blocks.row(id) is not none and facts.may_see(@db, @user, id) { @diaries.has(id) }
  }
  claim every id: Text { identical(@markets.get(id), @db.markets.row(id)) }

pub fn Ledger.new(db: State, user: User) -> Ledger {
  claim succeeds and identical(result.db, db) and identical(result.user, user)

  var diaries = Map<Text, List<Spray>>()
  for id, _ in access.blocks(db, user) { diaries[id] = access.diary(db, user, id) }
  Ledger {
    diaries,
    sees_all: access.sees_all_blocks(user),
    markets: db.markets.all().to_map(),
    db: proof_only(db),
    user: proof_only(user),
  }
}

// Some fruit, and a spray that it was picked too soon after.
pub data Breach { pick: Pick, spray: Spray }

pub fn Ledger.breaches(self, picks: [Pick], market: Market) -> List<Breach> {
  // Every spray that's responsible is found, and no other is blamed.
  claim every pick in picks { @has_all(result, pick, market) }
  claim every breach in result {
    picks.has(breach.pick) and facts.is_responsible(@db, @user, breach.spray, breach.pick, market)
  }

  claim result.is_empty() == facts.looks_cleared(@db, @user, picks, market)

  var found = List<Breach>()
  for i, pick in picks {
    invariant every done in picks[..i] { @has_all(found, done, market) }

    diary = @diaries.get(pick.block_id) else {
      // Fruit is never taken to have waited because its diary is missing.
      if @sees_all { panic("a pallet's blocks exist") }
      continue
    }

    sprays = clearance.sprays_against(diary, market, pick.picked_on)
    for j, spray in sprays {
      invariant every done in picks[..i] { @has_all(found, done, market) }
      invariant every done in sprays[..j] { found.has(Breach { pick, spray: done }) }

      found.push(Breach { pick, spray })
    }
  }

  found
}

spec fn Ledger.has_all(self, breaches: [Breach], pick: Pick, market: Market) -> Bool {
  every spray: Spray {
    if facts.is_responsible(@db, @user, spray, pick, market) {
      breaches.has(Breach { pick, spray })
    }
  }
}

pub fn Ledger.destination(self, pallet: Pallet) -> read Market {
  from self

  @markets.get(pallet.market_id) else panic("a market is never removed")
}

// What keeps a pallet out of the market that it's headed for.
pub fn Ledger.holding(self, pallet: Pallet) -> List<Breach> {
  @breaches(pallet.picks, @destination(pallet))
}

pub fn Ledger.status(self, pallet: Pallet) -> Status {
  claim result == facts.status(@db, @user, pallet)

  (holding, market) = (@holding(pallet), @destination(pallet))
  match pallet.stage {
    :cancelled => :cancelled
    :in_store => if holding.is_empty() { :cleared } else { :held }
    :shipped if holding.is_empty() => :shipped
    :shipped if holding.all(it => pallet.follow_up.any(seen => seen.covers(it.spray, market))) =>
      :followed_up
    :shipped => :at_risk
  }
}

// What a follow-up of the pallet would cover.
pub fn Ledger.waits_against(self, pallet: Pallet) -> List<SprayWait> {
  claim facts.are_waits_against(@db, @user, pallet, result)

  market = @destination(pallet)
  waits = @holding(pallet)
    .map(it => SprayWait { spray_id: it.spray.id, wait: market.wait_for(it.spray.product_id) })
  Set.of(waits).into_list()
}

// The names of the markets that a pallet is cleared for.
pub fn Ledger.open_markets(self, pallet: Pallet) -> List<Text> {
  claim facts.are_open(@db, @user, pallet, result)

  var names = List<Text>()
  if pallet.stage is :cancelled { return names }
  for _, market in @markets {
    if @breaches(pallet.picks, market).is_empty() { names.push(market.name) }
  }

  names
}

// A breach, as a screen shows it.
pub data Finding {
  spray_id: Text,
  block_id: Text,
  block: Text,
  picked_on: Date,
  cause: Cause,
  logged: history.Line,
}

pub Finding is fields.Fields

pub fn Ledger.findings(self, db: State, picks: [Pick], market: Market) -> List<Finding> {
  proved require identical(db, @db)
  claim facts.explain(db, @user, result, picks, market)

  @breaches(picks, market).map(breach => finding(db, breach, market))
}

fn finding(db: State, breach: Breach, market: Market) -> Finding {
  claim facts.is_about(db, result, breach.spray, breach.pick, market)

  Finding {
    spray_id: breach.spray.id,
    block_id: breach.pick.block_id,
    block: db.block_title(breach.pick.block_id),
    picked_on: breach.pick.picked_on,
    cause: picking.cause_of(db, breach.spray, market),
    logged: history.line(db, breach.spray.note, breach.spray.logged),
  }
}

// A market is open to the fruit if there are no findings.
pub data Verdict { key market_id: Text, market: Text, findings: List<Finding> }

pub fn Ledger.verdicts(self, db: State, picks: [Pick]) -> List<Verdict> {
  proved require identical(db, @db)
  claim facts.are_verdicts(db, @user, result, picks)

  @markets.map((market_id, market) => Verdict {
    market_id,
    market: market.name,
    findings: @findings(db, picks, market),
  })
}
