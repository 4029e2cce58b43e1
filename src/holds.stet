// The hold list: each pallet that isn't cleared for where it's headed, and the sprays responsible.
import fields
import server/backend { User }
import ../share/status { Status }
import ./access
import ./facts
import ./ledger { Finding, Ledger }
import ./records { Pallet, Spray }
import ./rules
import ./state { State }

// `causes` has the findings' products and blocks in one text, for the search.
pub data Hold {
  key id: Text,
  label: Text,
  status: Status,
  market: Text,
  recorded_at: Moment,
  findings: List<Finding>,
  causes: Text,
  open_markets: List<Text>,
}

pub Hold is fields.Fields

pub data Board { holds: List<Hold> = [], cleared: Int = 0, shipped: Int = 0 }

// A grower gets only the holds that their own sprays cause. They aren't told what's cleared or
// open, since that depends on other growers' diaries.
export query board(user: User, db: State) -> Board {
  // The list has just the pallets that belong on it, each with its true sprays and open markets.
  claim succeeds and every id: Text {
    if db.pallets.row(id) is some(pallet) and facts.is_on_hold_list(db, user, pallet) {
      any hold in result.holds { hold.id == id }
    }
  }

  claim succeeds and every hold in result.holds { is_true(db, user, hold) }
  claim succeeds and result.cleared == tally(db, user, db.pallets.entries(), :cleared)
  claim succeeds and result.shipped == tally(db, user, db.pallets.entries(), :shipped)

  // The packers are told of every pallet in store that can't ship, and of every one that has left
  // and is no longer cleared, unless an officer has followed it up.
  claim if succeeds and facts.is_staff(user) {
    every id: Text {
      if db.pallets.row(id) is some(pallet)
          and pallet.stage is not :cancelled
          and (pallet.stage is :in_store or pallet.followed_up.is_empty())
          and not rules.is_cleared(db, pallet) {
        any hold in result.holds { hold.id == id }
      }
    }
  }

  (book, sees_all) = (Ledger(db, user), access.sees_all_blocks(user))
  var found = Board {}
  rows = db.pallets.all().to_list()
  for i, (id, pallet) in rows {
    invariant found.cleared == tally(db, user, rows[..i], :cleared)
    invariant found.shipped == tally(db, user, rows[..i], :shipped)

    standing = book.status(pallet)
    if standing.is_listed() { found.holds.push(hold_on(db, book, id, pallet, sees_all)) }

    if sees_all and standing is :cleared { found.cleared += 1 }
    if sees_all and standing is :shipped { found.shipped += 1 }
  }

  found
}

export query count(user: User, db: State) -> Int {
  claim succeeds
    and result
      == db.pallets.entries().count(((_, pallet)) => facts.is_on_hold_list(db, user, pallet))

  book = Ledger(db, user)
  db.pallets.all().values().count(pallet => book.status(pallet).is_listed())
}

// The ids of the pallets that any of these sprays holds.
pub fn caused_by(db: State, user: User, spray_ids: [Text]) -> List<Text> {
  claim succeeds and every id: Text {
    result.has(id)
      == (db.pallets.row(id) is some(pallet) and is_held_by(db, user, pallet, spray_ids))
  }

  book = Ledger(db, user)
  var ids = List<Text>()
  for row in db.pallets.all() {
    invariant every id: Text {
      ids.has(id)
        == (not _rest.rows_left().has(id)
          and db.pallets.row(id) is some(done)
          and is_held_by(db, user, done, spray_ids))
    }

    if is_caused_by(book, row.value(), spray_ids) { ids.push(row.key()) }
  }

  ids
}

fn is_caused_by(book: Ledger, pallet: Pallet, spray_ids: [Text]) -> Bool {
  claim result == is_held_by(book.db, book.user, pallet, spray_ids)

  pallet.stage is not :cancelled
    and book.holding(pallet).any(breach => spray_ids.has(breach.spray.id))
}

fn hold_on(db: State, book: Ledger, id: Str, pallet: Pallet, sees_all: Bool) -> Hold {
  proved require identical(db, book.db) and sees_all == facts.is_staff(book.user)
  claim result.id == id and describes(db, book.user, result, pallet)

  market = book.destination(pallet)
  findings = book.findings(db, pallet.picks, market)
  Hold {
    id,
    label: pallet.label,
    status: book.status(pallet),
    market: market.name,
    recorded_at: pallet.recorded.at,
    causes: findings.map(it => "{it.cause.product} on {it.block}").join(", "),
    findings,
    open_markets: if sees_all { book.open_markets(pallet) } else { [] },
  }
}

spec fn is_true(db: State, user: User, hold: Hold) -> Bool {
  db.pallets.row(hold.id) is some(pallet)
    and facts.is_on_hold_list(db, user, pallet)
    and describes(db, user, hold, pallet)
}

spec fn describes(db: State, user: User, hold: Hold, pallet: Pallet) -> Bool {
  market = db.markets.row(pallet.market_id) else return false
  hold.label == pallet.label
    and hold.market == market.name
    and hold.status == facts.status(db, user, pallet)
    and facts.explain(db, user, hold.findings, pallet.picks, market)
    and if facts.is_staff(user) {
      facts.are_open(db, user, pallet, hold.open_markets)
    } else {
      hold.open_markets.is_empty()
    }
}

spec fn tally(db: State, user: User, rows: [(Text, Pallet)], wanted: Status) -> Int {
  if not facts.is_staff(user) { return 0 }
  rows.count(((_, pallet)) => facts.status(db, user, pallet) == wanted)
}

spec fn is_held_by(db: State, user: User, pallet: Pallet, spray_ids: [Text]) -> Bool {
  market = db.markets.row(pallet.market_id) else return false
  pallet.stage is not :cancelled and any pick in pallet.picks {
    any spray: Spray {
      spray_ids.has(spray.id) and facts.is_responsible(db, user, spray, pick, market)
    }
  }
}
