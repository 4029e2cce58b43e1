// What the saved rows say, in the plainest terms. Claims compare the code's answers with these, and
// none of it ever runs. Keep it apart from that code, or one slip would change both.
import time { Date }
import server/backend { User }
import server/private_rows
import ../share/roles { Role }
import ../share/status { Status }
import ./clearance
import ./ledger { Finding, Verdict }
import ./pallets { Fruit }
import ./passages { Passage }
import ./records {
  Consignment, Days, Market, Pallet, Pick, Spray, SprayWait, StatedPallet, Statement,
}
import ./state { State }

// ## Sprays

// A spray's key is its block's id and its own.
pub spec fn saved_spray(db: State, block_id: Text, key: (Text, Text)) -> Spray? {
  stored = try db.sprays.row(key)
  if key.0 == block_id { stored.read(private_rows.read_as(stored.owner)) } else { none }
}

pub spec fn is_logged(db: State, block_id: Text, spray: Spray) -> Bool {
  any key: (Text, Text) { saved_spray(db, block_id, key) == spray }
}

// The list has each of the block's saved sprays, and no others.
pub spec fn is_diary(db: State, block_id: Text, diary: [Spray]) -> Bool {
  is_whole = every key: (Text, Text) {
    if saved_spray(db, block_id, key) is some(spray) { diary.has(spray) }
  }

  is_whole and every spray in diary { is_logged(db, block_id, spray) }
}

pub spec fn has_waited(db: State, pick: Pick, market: Market) -> Bool {
  every key: (Text, Text) {
    if saved_spray(db, pick.block_id, key) is some(spray) {
      not clearance.is_too_soon(spray, market, pick.picked_on)
    }
  }
}

pub spec fn is_cleared(db: State, picks: [Pick], market: Market) -> Bool {
  every pick in picks { has_waited(db, pick, market) }
}

// ## What someone should be shown

pub spec fn is_staff(user: User) -> Bool { user.role >= Role.packer.rank }

pub spec fn may_see(db: State, user: User, block_id: Text) -> Bool {
  is_staff(user) or db.blocks.row(block_id)?.grower_id == user.id
}

// For a packer or an officer, this is `is_cleared`. A grower's own blocks are all that count for
// them.
pub spec fn looks_cleared(db: State, user: User, picks: [Pick], market: Market) -> Bool {
  every pick in picks {
    not may_see(db, user, pick.block_id) or has_waited(db, pick, market)
  }
}

// The spray was on that fruit's block, and the fruit was picked too soon after it.
pub spec fn is_responsible(
  db: State,
  user: User,
  spray: Spray,
  pick: Pick,
  market: Market,
) -> Bool {
  may_see(db, user, pick.block_id)
    and is_logged(db, pick.block_id, spray)
    and clearance.is_too_soon(spray, market, pick.picked_on)
}

spec fn is_followed_up(db: State, user: User, pallet: Pallet, market: Market) -> Bool {
  every pick in pallet.picks {
    every spray: Spray {
      if is_responsible(db, user, spray, pick, market) {
        any seen in pallet.follow_up {
          seen.spray_id == spray.id
            and length(seen.wait) >= length(market.waits.get(spray.product_id))
        }
      }
    }
  }
}

spec fn length(wait: Days?) -> Int {
  if wait is some(days) { days } else { Int.max_value() }
}

// The list has each spray against the pallet with its market's present wait, and nothing else.
pub spec fn are_waits_against(db: State, user: User, pallet: Pallet, waits: [SprayWait]) -> Bool {
  market = db.markets.row(pallet.market_id) else return false
  misses_none = every pick in pallet.picks {
    every spray: Spray {
      if is_responsible(db, user, spray, pick, market) { waits.has(wait_of(spray, market)) }
    }
  }

  misses_none and every listed in waits {
    any pick in pallet.picks {
      any spray: Spray {
        is_responsible(db, user, spray, pick, market) and listed == wait_of(spray, market)
      }
    }
  }
}

pub spec fn is_wait_against(db: State, user: User, pallet: Pallet, wait: SprayWait) -> Bool {
  market = db.markets.row(pallet.market_id) else return false
  any pick in pallet.picks {
    any spray: Spray {
      is_responsible(db, user, spray, pick, market) and wait == wait_of(spray, market)
    }
  }
}

spec fn wait_of(spray: Spray, market: Market) -> SprayWait {
  SprayWait { spray_id: spray.id, wait: market.waits.get(spray.product_id) }
}

// This is none if the pallet's market doesn't exist.
pub spec fn status(db: State, user: User, pallet: Pallet) -> Status? {
  market = try db.markets.row(pallet.market_id)
  is_fine = looks_cleared(db, user, pallet.picks, market)
  match pallet.stage {
    :cancelled => :cancelled
    :in_store => if is_fine { :cleared } else { :held }
    :shipped if is_fine => :shipped
    :shipped => if is_followed_up(db, user, pallet, market) { :followed_up } else { :at_risk }
  }
}

pub spec fn is_on_hold_list(db: State, user: User, pallet: Pallet) -> Bool {
  status(db, user, pallet) is some(:held | :at_risk)
}

pub spec fn hold_list_has_id(db: State, user: User, id: Text) -> Bool {
  db.pallets.row(id) is some(pallet) and is_on_hold_list(db, user, pallet)
}

// The names are those of the markets that the pallet is cleared for. A cancelled one has none.
pub spec fn are_open(db: State, user: User, pallet: Pallet, names: [Text]) -> Bool {
  every name: Text {
    names.has(name)
      == (pallet.stage is not :cancelled and any id: Text {
        db.markets.row(id) is some(market)
          and market.name == name
          and looks_cleared(db, user, pallet.picks, market)
      })
  }
}

// The findings name every spray that keeps this fruit out of the market, and no other.
pub spec fn explain(
  db: State,
  user: User,
  findings: [Finding],
  picks: [Pick],
  market: Market,
) -> Bool {
  misses_none = every pick in picks {
    every spray: Spray {
      if is_responsible(db, user, spray, pick, market) {
        any finding in findings { is_about(db, finding, spray, pick, market) }
      }
    }
  }

  all_are_real = every finding in findings {
    any pick in picks {
      any spray: Spray {
        is_responsible(db, user, spray, pick, market) and is_about(db, finding, spray, pick, market)
      }
    }
  }

  misses_none and all_are_real and findings.is_empty() == looks_cleared(db, user, picks, market)
}

pub spec fn is_about(
  db: State,
  finding: Finding,
  spray: Spray,
  pick: Pick,
  market: Market,
) -> Bool {
  finding.spray_id == spray.id
    and finding.block_id == pick.block_id
    and finding.picked_on == pick.picked_on
    and finding.cause.sprayed_on == spray.sprayed_on
    and db.products.row(spray.product_id)?.name == finding.cause.product
    and finding.cause.wait == market.waits.get(spray.product_id)
}

// Each market has a verdict on this fruit, with exactly the sprays that close it.
pub spec fn are_verdicts(db: State, user: User, verdicts: [Verdict], picks: [Pick]) -> Bool {
  misses_none = every id: Text {
    db.markets.row(id) is none or any verdict in verdicts { verdict.market_id == id }
  }

  misses_none and every verdict in verdicts {
    db.markets.row(verdict.market_id) is some(market)
      and verdict.market == market.name
      and explain(db, user, verdict.findings, picks, market)
  }
}

// ## A block's pallets

pub spec fn has_fruit_from(db: State, block_id: Text, id: Text) -> Bool {
  db.pallets.row(id) is some(pallet) and any pick in pallet.picks { pick.block_id == block_id }
}

// Later ids sort after earlier ones, so the most recently recorded comes first.
pub spec fn pallets_from(db: State, block_id: Text) -> [Text] {
  db.pallets.entries().map(it => it.0).filter(id => has_fruit_from(db, block_id, id)).reversed()
}

// The list has each pallet with fruit from the block, once, and no other.
pub spec fn are_pallets_from(db: State, block_id: Text, ids: [Text]) -> Bool {
  has_no_repeat = every i in 0..ids.size {
    every j in 0..i { ids[j] != ids[i] }
  }

  has_no_repeat and every id: Text { ids.has(id) == has_fruit_from(db, block_id, id) }
}

pub spec fn has_unseen_fruit(db: State, user: User, pallet: Pallet) -> Bool {
  any pick in pallet.picks { not may_see(db, user, pick.block_id) }
}

// It has each picking that the user may see, and no other.
pub spec fn is_seen_fruit(db: State, user: User, pallet: Pallet, shown: [Fruit]) -> Bool {
  every pick: Pick {
    is_shown = any it in shown {
      it.block_id == pick.block_id and it.picked_on == pick.picked_on
    }

    is_shown == (pallet.picks.has(pick) and may_see(db, user, pick.block_id))
  }
}

// ## Consignments

// The list has each of the consignment's pallets as it's saved, with its id, and no others.
pub spec fn is_cargo(db: State, consignment_id: Text, pallets: [(Text, Pallet)]) -> Bool {
  misses_none = every id: Text {
    if db.pallets.row(id) is some(pallet) and pallet.consignment_id == consignment_id {
      pallets.has((id, pallet))
    }
  }

  misses_none and every (id, pallet) in pallets {
    db.pallets.row(id) == pallet and pallet.consignment_id == consignment_id
  }
}

pub spec fn cargo_row(db: State, consignment_id: Text, id: Text) -> Pallet? {
  pallet = try db.pallets.row(id)
  if pallet.consignment_id == consignment_id { pallet } else { none }
}

// It has pallets, and every one is cleared for that market.
pub spec fn is_cargo_cleared(db: State, consignment_id: Text, market_id: Text) -> Bool {
  market = db.markets.row(market_id) else return false
  has_pallets = any id: Text { cargo_row(db, consignment_id, id) is not none }
  has_pallets and every id: Text {
    if cargo_row(db, consignment_id, id) is some(pallet) { is_cleared(db, pallet.picks, market) }
  }
}

pub spec fn are_open_to_cargo(db: State, consignment_id: Text, names: [Text]) -> Bool {
  every name: Text {
    names.has(name) == any market_id: Text {
      db.markets.row(market_id)?.name == name and is_cargo_cleared(db, consignment_id, market_id)
    }
  }
}

// A grower is told of no consignment, and the others of just the one that the pallet is in.
pub spec fn is_passage(db: State, user: User, pallet: Pallet, shown: Passage?) -> Bool {
  if not is_staff(user) { return shown is none }
  id = pallet.consignment_id else return shown is none
  shown is some(passage)
    and db.consignments.row(id) is some(saved)
    and passage == Passage {
      id,
      reference: saved.reference,
      vessel: saved.vessel,
      arrives_on: saved.arrives_on,
    }
}

// ## Statements

pub spec fn latest_number(db: State, consignment_id: Text) -> Int {
  db.statements.count_in(:under(consignment_id))
}

pub spec fn is_valid(db: State, consignment_id: Text, number: Int, statement: Statement) -> Bool {
  market = db.markets.row(statement.market_id) else return false
  consignment = db.consignments.row(consignment_id) else return false
  has_its_names = statement.buyer == consignment.buyer and statement.vessel == consignment.vessel
  number == latest_number(db, consignment_id)
    and has_its_names
    and every stated in statement.pallets {
      cargo_row(db, consignment_id, stated.id) is some(pallet)
        and pallet.corrections == stated.corrections
        and is_cleared(db, pallet.picks, market)
    }
}

// There's one new statement, which has the consignment's details as they are afterwards, and just
// the pallets that it had before.
pub spec fn is_issued(before: State, after: State, consignment_id: Text) -> Bool {
  number = latest_number(after, consignment_id)
  statement = after.statements.row((consignment_id, number)) else return false
  after.consignments.row(consignment_id) is some(consignment)
    and number == latest_number(before, consignment_id) + 1
    and after.statements.differs_only_at(before.statements, (consignment_id, number))
    and is_headed(before, statement, consignment)
    and lists_cargo(before, consignment_id, statement)
}

pub spec fn is_headed(db: State, statement: Statement, consignment: Consignment) -> Bool {
  statement.reference == consignment.reference
    and statement.market_id == consignment.market_id
    and db.markets.row(consignment.market_id)?.name == statement.market
    and statement.buyer == consignment.buyer
    and statement.vessel == consignment.vessel
}

pub spec fn reads_as(stated: StatedPallet, pallet: Pallet) -> Bool {
  stated.label == pallet.label
    and stated.picks == pallet.picks
    and stated.corrections == pallet.corrections
}

spec fn lists_cargo(db: State, consignment_id: Text, statement: Statement) -> Bool {
  misses_none = every id: Text {
    if cargo_row(db, consignment_id, id) is not none {
      any stated in statement.pallets { stated.id == id }
    }
  }

  misses_none and every stated in statement.pallets {
    cargo_row(db, consignment_id, stated.id) is some(pallet) and reads_as(stated, pallet)
  }
}

// ## Picking

// The block can be picked for the market on `first_day` and any later day, and on no earlier one
// from today on. If `first_day` is none, it's closed from today on. Only if the clock has gone back
// to before a spray can an earlier day be open too.
pub spec fn is_next_picking(
  db: State,
  block_id: Text,
  market: Market,
  today: Date,
  first_day: Date?,
) -> Bool {
  if first_day is some(day) and day.day_number() < today.day_number() { return false }
  every picked_on: Date {
    if picked_on.day_number() >= today.day_number() {
      is_open = has_waited(db, Pick { block_id, picked_on }, market)
      if first_day is some(first) and picked_on.day_number() >= first.day_number() {
        is_open
      } else {
        not is_open or not is_all_past(db, block_id, today)
      }
    }
  }
}

spec fn is_all_past(db: State, block_id: Text, today: Date) -> Bool {
  every spray: Spray {
    if is_logged(db, block_id, spray) { spray.sprayed_on.day_number() <= today.day_number() }
  }
}
