// The hold list: each pallet that isn't cleared for where it's headed, and the sprays responsible.
import fields
import server/backend { User }
import ../share/status { Status }
import ./access
import ./clearance
import ./facts
import ./ledger { Breach, Finding, Ledger }
import ./passages { Passage }
import ./records { Pallet, Spray }
import ./shipping_check
import ./state { State }

// A row of the list. `causes` names each product and each block once, for the search.
pub data Hold {
  key id: Text,
  label: Text,
  status: Status,
  market: Text,
  causes: Text,
  passage: Passage?,
}

pub Hold is fields.Fields

pub data Board { holds: List<Hold> = [], cleared: Int = 0, shipped: Int = 0 }

// A grower gets only the holds that their own sprays cause. They aren't told what's cleared, since
// that depends on other growers' diaries.
export query board(user: User, db: State) -> Board {
  // The list has just the pallets that belong on it, each with its true status and market.
  claim succeeds and every id: Text {
    if db.pallets.row(id) is some(pallet) and facts.is_on_hold_list(db, user, pallet) {
      any hold in result.holds { hold.id == id }
    }
  }

  claim succeeds and every hold in result.holds { is_true(db, user, hold) }
  claim succeeds and result.cleared == tally(db, user, db.pallets.entries(), :cleared)
  claim succeeds and result.shipped == tally(db, user, db.pallets.entries(), :shipped)

  // The packers are told of every pallet in store that can't ship, and of every one that has left
  // and is no longer cleared, unless an officer has followed it up.
  claim if succeeds and facts.is_staff(user) {
    every id: Text {
      if db.pallets.row(id) is some(pallet)
          and pallet.stage is not :cancelled
          and (pallet.stage is :in_store or pallet.follow_up.is_empty())
          and not shipping_check.is_cleared(db, pallet) {
        any hold in result.holds { hold.id == id }
      }
    }
  }

  // Nor is a shipped pallet left off because of a follow-up at a shorter wait than today's.
  claim if succeeds and facts.is_staff(user) {
    every id: Text {
      if db.pallets.row(id) is some(pallet) and has_outgrown_follow_up(db, pallet) {
        any hold in result.holds { hold.id == id }
      }
    }
  }

  (book, sees_all) = (Ledger(db, user), access.sees_all_blocks(user))
  var found = Board {}
  rows = db.pallets.all().to_list()
  for i, (id, pallet) in rows {
    invariant found.cleared == tally(db, user, rows[..i], :cleared)
    invariant found.shipped == tally(db, user, rows[..i], :shipped)

    standing = book.status(pallet)
    if standing.is_held_or_at_risk() { found.holds.push(hold_on(db, user, book, id, pallet)) }

    if sees_all and standing is :cleared { found.cleared += 1 }
    if sees_all and standing is :shipped { found.shipped += 1 }
  }

  found
}

pub data Explained {
  hold: Hold,
  recorded_at: Moment,
  findings: List<Finding>,
  open_markets: List<Text>,
}

pub type PalletIds = List<Text> where it.size <= 100, "Ask about up to 100 pallets at a time."

// The sprays behind some of the holds. Those of a whole season can be too many for one reply. An id
// that isn't on the user's hold list is left out, and a grower isn't told which markets are open.
export query explain(user: User, db: State, ids: PalletIds) -> List<Explained> {
  claim succeeds and every id in ids {
    if db.pallets.row(id) is some(pallet) and facts.is_on_hold_list(db, user, pallet) {
      any found in result { found.hold.id == id }
    }
  }

  claim succeeds and every found in result { is_truly_explained(db, user, found) }

  (book, sees_all) = (Ledger(db, user), access.sees_all_blocks(user))
  var explained = List<Explained>()
  for id in ids {
    pallet = db.pallets.get(id) else continue
    if not book.status(pallet).is_held_or_at_risk() { continue }
    explained.push(Explained {
      hold: hold_on(db, user, book, id, pallet),
      recorded_at: pallet.recorded.at,
      findings: book.findings(db, pallet.picks, book.destination(pallet)),
      open_markets: if sees_all { book.open_markets(pallet) } else { [] },
    })
  }

  explained
}

export query count(user: User, db: State) -> Int {
  claim succeeds
    and result
      == db.pallets.entries().count(((_, pallet)) => facts.is_on_hold_list(db, user, pallet))

  book = Ledger(db, user)
  db.pallets.all().values().count(pallet => book.status(pallet).is_held_or_at_risk())
}

fn hold_on(db: State, user: User, book: Ledger, id: Str, pallet: Pallet) -> Hold {
  proved require identical(db, book.db) and identical(user, book.user)
  claim result.id == id and describes(db, user, result, pallet)

  Hold {
    id,
    label: pallet.label,
    status: book.status(pallet),
    market: book.destination(pallet).name,
    causes: summary(db, book.holding(pallet)),
    passage: passages.of(db, user, pallet),
  }
}

fn summary(db: State, breaches: [Breach]) -> Text {
  product_ids = Set.of(breaches.map(it => copy it.spray.product_id)).into_list()
  block_ids = Set.of(breaches.map(it => copy it.pick.block_id)).into_list()
  products = product_ids.map(id => db.product_name(id)).join(", ")
  "{products} on {block_ids.map(id => db.block_title(id)).join(", ")}"
}

spec fn is_true(db: State, user: User, hold: Hold) -> Bool {
  db.pallets.row(hold.id) is some(pallet)
    and facts.is_on_hold_list(db, user, pallet)
    and describes(db, user, hold, pallet)
}

// It has shipped, and each wait that was followed up for some spray against it is shorter than
// today's.
spec fn has_outgrown_follow_up(db: State, pallet: Pallet) -> Bool {
  market = db.markets.row(pallet.market_id) else return false
  pallet.stage is :shipped and any pick in pallet.picks {
    any spray: Spray {
      facts.is_logged(db, pick.block_id, spray)
        and clearance.is_too_soon(spray, market, pick.picked_on)
        and every seen in pallet.follow_up {
          if seen.spray_id == spray.id {
            seen.wait is some(then)
              and if market.waits.get(spray.product_id) is some(days) { then < days }
          }
        }
    }
  }
}

spec fn describes(db: State, user: User, hold: Hold, pallet: Pallet) -> Bool {
  hold.label == pallet.label
    and db.markets.row(pallet.market_id)?.name == hold.market
    and hold.status == facts.status(db, user, pallet)
    and facts.is_passage(db, user, pallet, hold.passage)
}

spec fn is_truly_explained(db: State, user: User, found: Explained) -> Bool {
  pallet = db.pallets.row(found.hold.id) else return false
  market = db.markets.row(pallet.market_id) else return false
  is_true(db, user, found.hold)
    and found.recorded_at == pallet.recorded.at
    and facts.explain(db, user, found.findings, pallet.picks, market)
    and if facts.is_staff(user) {
      facts.are_open(db, user, pallet, found.open_markets)
    } else {
      found.open_markets.is_empty()
    }
}

spec fn tally(db: State, user: User, rows: [(Text, Pallet)], wanted: Status) -> Int {
  if not facts.is_staff(user) { return 0 }
  rows.count(((_, pallet)) => facts.status(db, user, pallet) == wanted)
}
