// When each block can next be picked for each market.
import fields
import time { Date }
import server/backend { Now, User }
import ./access
import ./account
import ./blocks { Details }
import ./calendar
import ./clearance
import ./records { Days, Market, Spray }
import ./state { State }

// A spray, and what one market requires after it. The last two are none if the wait isn't set.
pub data Cause { product: Text, sprayed_on: Date, wait: Days?, clear_from: Date? }

// `first_day` is none if it depends on a wait that isn't set. `cause` is none if it's today.
pub data Opening { key market_id: Text, market: Text, first_day: Date?, cause: Cause? }

pub data BlockRow {
  key id: Text,
  title: Text,
  details: Details,
  grower: Text,
  openings: List<Opening>,
}

pub Cause is fields.Fields
pub Opening is fields.Fields
pub BlockRow is fields.Fields

export query all_blocks(user: User, now: Now, db: State) -> List<BlockRow> {
  today = calendar.day_of(now)
  access.blocks(db, user).map((id, _) => row_for(db, user, id, today))
}

export query one_block(user: User, now: Now, db: State, id: Text) -> BlockRow {
  row_for(db, user, id, calendar.day_of(now))
}

fn row_for(db: State, user: User, id: Str, today: Date) -> BlockRow {
  (block, diary) = (access.block(db, user, id), access.diary(db, user, id))
  openings = db.markets.all().to_map().map((market_id, market) => Opening {
    market_id,
    market: market.name,
    first_day: clearance.next_picking(diary, market, today),
    cause: last_to_end(diary, market, today).map(spray => cause_of(db, spray, market)),
  })

  grower = account.name_of(db, block.grower_id)
  BlockRow { id, title: block.title(), details: blocks.details_of(block), grower, openings }
}

fn last_to_end(diary: [Spray], market: Market, today: Date) -> Spray? {
  running = clearance.sprays_against(diary, market, today)
  running.max_by(
    spray => Int(clearance.end_of_wait(spray, market)?.day_number() else return Int.max_value())
  )
}

pub fn cause_of(db: State, spray: Spray, market: Market) -> Cause {
  Cause {
    product: db.product_name(spray.product_id),
    sprayed_on: spray.sprayed_on,
    wait: market.wait_for(spray.product_id),
    clear_from: clearance.end_of_wait(spray, market),
  }
}
