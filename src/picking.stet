// When each block can next be picked for each market.
import fields
import time { Date }
import server/backend { Now, User }
import ./access
import ./account
import ./blocks { Details }
import ./calendar
import ./clearance
import ./facts
import ./records { Days, Market, Spray }
import ./state { State }

// A spray, and what one market requires after it. The last two are none if the wait isn't set.
pub data Cause { product: Text, sprayed_on: Date, wait: Days?, clear_from: Date? }

// `first_day` is none if it depends on a wait that isn't set. `cause` is none if it's today.
pub data Opening { key market_id: Text, market: Text, first_day: Date?, cause: Cause? }

pub data BlockRow {
  key id: Text,
  title: Text,
  details: Details,
  grower: Text,
  openings: List<Opening>,
}

pub Cause is fields.Fields
pub Opening is fields.Fields
pub BlockRow is fields.Fields

export query all_blocks(user: User, now: Now, db: State) -> List<BlockRow> {
  claim succeeds and every id: Text {
    (any row in result { row.id == id })
      == (db.blocks.row(id) is not none and facts.may_see(db, user, id))
  }

  claim succeeds and every row in result { is_true(db, row, calendar.day_of(now)) }

  today = calendar.day_of(now)
  var rows = List<BlockRow>()
  for id, _ in access.blocks(db, user) { rows.push(row_for(db, user, id, today)) }
  rows
}

export query one_block(user: User, now: Now, db: State, id: Text) -> BlockRow {
  claim succeeds == (db.blocks.row(id) is not none and facts.may_see(db, user, id))
  claim if succeeds {
    result.id == id and is_true(db, result, calendar.day_of(now))
  }

  row_for(db, user, id, calendar.day_of(now))
}

spec fn is_true(db: State, row: BlockRow, today: Date) -> Bool {
  has_each_market = every id: Text {
    db.markets.row(id) is none or any opening in row.openings { opening.market_id == id }
  }

  has_each_market and every opening in row.openings {
    db.markets.row(opening.market_id) is some(market)
      and opening.market == market.name
      and facts.is_next_picking(db, row.id, market, today, opening.first_day)
  }
}

fn row_for(db: State, user: User, id: Str, today: Date) -> BlockRow {
  claim succeeds == (db.blocks.row(id) is not none and facts.may_see(db, user, id))
  claim if succeeds { result.id == id and is_true(db, result, today) }

  (block, diary) = (access.block(db, user, id), access.diary(db, user, id))
  openings = db.markets.all().to_map().map((market_id, market) => Opening {
    market_id,
    market: market.name,
    first_day: clearance.next_picking(diary, market, today),
    cause: last_to_end(diary, market, today).map(spray => cause_of(db, spray, market)),
  })

  grower = account.name_of(db, block.grower_id)
  BlockRow { id, title: block.title(), details: blocks.details_of(block), grower, openings }
}

fn last_to_end(diary: [Spray], market: Market, today: Date) -> Spray? {
  running = diary.filter(spray => clearance.is_running(spray, market, today))
  running.max_by(
    spray => Int(clearance.end_of_wait(spray, market)?.day_number() else return Int.max_value())
  )
}

pub fn cause_of(db: State, spray: Spray, market: Market) -> Cause {
  Cause {
    product: db.product_name(spray.product_id),
    sprayed_on: spray.sprayed_on,
    wait: market.wait_for(spray.product_id),
    clear_from: clearance.end_of_wait(spray, market),
  }
}
