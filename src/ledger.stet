// Judges pallets by the spray diaries. A query opens a Ledger once, however many pallets it shows.
import fields
import time { Date }
import server/backend { User }
import ../share/status { Status }
import ./access
import ./clearance
import ./history
import ./picking { Cause }
import ./records { Market, Pallet, Pick, Spray }
import ./state { State }

// It has the diaries that its user may read, by block id. So a grower's finds only their own
// sprays.
pub type Ledger { diaries: Map<Text, List<Spray>>, pub readonly markets: Map<Text, Market> }

pub fn Ledger.new(db: State, user: User) -> Ledger {
  block_ids = access.blocks(db, user).keys()
  diaries = Map.of(block_ids, id => (copy id, access.diary(db, user, id)))
  Ledger { diaries, markets: db.markets.all().to_map() }
}

// Some fruit, and a spray that it was picked too soon after.
pub data Breach { pick: Pick, spray: Spray }

pub fn Ledger.breaches(self, picks: [Pick], market: Market) -> List<Breach> {
  // Nothing is found only if all of the fruit waited for all of its block's sprays.
  claim result.is_empty() == every pick in picks { @has_waited(pick, market) }

  // No spray is blamed unless it's on that fruit's block, and the fruit was picked too soon after
  // it.
  claim every breach in result { picks.has(breach.pick) and @is_real(breach, market) }

  var found = List<Breach>()
  for pick in picks {
    diary = @diaries.get(pick.block_id) else continue
    for spray in clearance.sprays_against(diary, market, pick.picked_on) {
      found.push(Breach { pick, spray })
    }
  }

  found
}

spec fn Ledger.has_waited(self, pick: Pick, market: Market) -> Bool {
  if @diaries.get(pick.block_id) is some(diary) {
    every spray in diary { not clearance.is_too_soon(spray, market, pick.picked_on) }
  } else {
    true
  }
}

spec fn Ledger.is_real(self, breach: Breach, market: Market) -> Bool {
  @diaries.get(breach.pick.block_id) is some(diary)
    and diary.has(breach.spray)
    and clearance.is_too_soon(breach.spray, market, breach.pick.picked_on)
}

pub fn Ledger.destination(self, pallet: Pallet) -> read Market {
  from self

  @markets.get(pallet.market_id) else panic("a market is never removed")
}

// What keeps a pallet out of the market that it's headed for.
pub fn Ledger.holding(self, pallet: Pallet) -> List<Breach> {
  @breaches(pallet.picks, @destination(pallet))
}

pub fn Ledger.status(self, pallet: Pallet) -> Status {
  // A pallet that's still in use is shown as fine just when all its fruit has waited.
  claim if pallet.stage is not :cancelled and @markets.get(pallet.market_id) is some(market) {
    (result is :cleared | :shipped) == every pick in pallet.picks { @has_waited(pick, market) }
  }

  holding = @holding(pallet)
  match pallet.stage {
    :cancelled => :cancelled
    :in_store => if holding.is_empty() { :cleared } else { :held }
    :shipped if holding.is_empty() => :shipped
    :shipped if holding.all(it => pallet.followed_up.has(it.spray.id)) => :followed_up
    :shipped => :at_risk
  }
}

// The names of the markets that a pallet is cleared for.
pub fn Ledger.open_markets(self, pallet: Pallet) -> List<Text> {
  var names = List<Text>()
  if pallet.stage is :cancelled { return names }
  for _, market in @markets {
    if @breaches(pallet.picks, market).is_empty() { names.push(market.name) }
  }

  names
}

// A breach, as a screen shows it.
pub data Finding {
  spray_id: Text,
  block_id: Text,
  block: Text,
  picked_on: Date,
  cause: Cause,
  logged: history.Line,
}

pub Finding is fields.Fields

pub fn finding(db: State, breach: Breach, market: Market) -> Finding {
  Finding {
    spray_id: breach.spray.id,
    block_id: breach.pick.block_id,
    block: db.block_title(breach.pick.block_id),
    picked_on: breach.pick.picked_on,
    cause: picking.cause_of(db, breach.spray, market),
    logged: history.line(db, breach.spray.note, breach.spray.logged),
  }
}

// A market is open to the fruit if there are no findings.
pub data Verdict { key market_id: Text, market: Text, findings: List<Finding> }

pub fn Ledger.verdicts(self, db: State, picks: [Pick]) -> List<Verdict> {
  @markets.map((market_id, market) => {
    findings = @breaches(picks, market).map(breach => finding(db, breach, market))
    Verdict { market_id, market: market.name, findings }
  })
}
