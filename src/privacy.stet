// Proves that a neighbor's sprays don't show in a grower's hold list or in their blocks' lists,
// even on a pallet that has fruit from both. Nothing calls this. access.tests compares whole
// replies, on every route.
import extra/data_table { Query }
import server/backend { User }
import ./block_pallets
import ./facts
import ./holds
import ./records { Pallet, Spray }
import ./state { State }

// The two states may differ in anything that the grower shouldn't see of other blocks and sprays.
spec fn differ_only_next_door(a: State, b: State, grower: User) -> Bool {
  has_same_blocks = every id: Text { is_own(a, grower, id) == is_own(b, grower, id) }
  has_same_sprays = every key: (Text, Text) {
    if is_own(a, grower, key.0) { identical(a.sprays.row(key), b.sprays.row(key)) }
  }

  has_same_blocks
    and has_same_sprays
    and identical(a.markets, b.markets)
    and identical(a.pallets, b.pallets)
}

spec fn is_own(db: State, grower: User, block_id: Text) -> Bool {
  db.blocks.row(block_id)?.grower_id == grower.id
}

pub proof fn neighbors_change_no_hold(a: State, b: State, grower: User) {
  require not facts.is_staff(grower) and differ_only_next_door(a, b, grower)
  claim if holds.board(grower, a) returns first and holds.board(grower, b) returns second {
    first.cleared == second.cleared
      and first.shipped == second.shipped
      and every hold in first.holds {
        any other in second.holds { other.id == hold.id and other.status == hold.status }
      }
  }

  prove every id: Text {
    if a.pallets.row(id) is some(pallet) {
      facts.status(a, grower, pallet) == facts.status(b, grower, pallet)
    }
  } by {
    if a.pallets.row(id) is some(pallet) { same_status(a, b, grower, pallet) }
  }
}

pub proof fn neighbors_change_no_status(
  a: State,
  b: State,
  grower: User,
  block_id: Text,
  query: Query,
) {
  require not facts.is_staff(grower) and differ_only_next_door(a, b, grower)
  claim if block_pallets.page(grower, a, block_id, query) returns first
      and block_pallets.page(grower, b, block_id, query) returns second {
    every row in first.found.rows {
      every other in second.found.rows {
        if other.id == row.id { other.status == row.status }
      }
    }
  }

  prove every id: Text {
    if a.pallets.row(id) is some(pallet) {
      facts.status(a, grower, pallet) == facts.status(b, grower, pallet)
    }
  } by {
    if a.pallets.row(id) is some(pallet) { same_status(a, b, grower, pallet) }
  }
}

proof fn same_status(a: State, b: State, grower: User, pallet: Pallet) {
  require not facts.is_staff(grower) and differ_only_next_door(a, b, grower)
  claim facts.status(a, grower, pallet) == facts.status(b, grower, pallet)

  if a.markets.row(pallet.market_id) is some(market) {
    prove every pick in pallet.picks {
      if is_own(a, grower, pick.block_id) {
        facts.has_waited(a, pick, market) == facts.has_waited(b, pick, market)
      }
    }

    prove every pick in pallet.picks {
      every spray: Spray {
        facts.is_responsible(a, grower, spray, pick, market)
          == facts.is_responsible(b, grower, spray, pick, market)
      }
    }
  }
}
