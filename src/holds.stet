// The hold list: each pallet that isn't cleared for where it's headed, and the sprays responsible.
import fields
import server/backend { User }
import ../share/status { Status }
import ./access
import ./ledger { Finding, Ledger }
import ./records { Pallet }
import ./state { State }

// `causes` has the findings' products and blocks in one text, for the search.
pub data Hold {
  key id: Text,
  label: Text,
  status: Status,
  market: Text,
  recorded_at: Moment,
  findings: List<Finding>,
  causes: Text,
  open_markets: List<Text>,
}

pub Hold is fields.Fields

pub data Board { holds: List<Hold> = [], cleared: Int = 0, shipped: Int = 0 }

// A grower gets only the holds that their own sprays cause. They aren't told what's cleared or
// open, since that depends on other growers' diaries.
export query board(user: User, db: State) -> Board {
  (book, sees_all) = (Ledger(db, user), access.sees_all_blocks(user))
  var found = Board {}
  for row in db.pallets.all() {
    pallet = row.value()
    standing = book.status(pallet)
    if standing.is_listed() {
      found.holds.push(hold_on(db, book, row.key(), pallet, sees_all))
    }

    if sees_all and standing is :cleared { found.cleared += 1 }
    if sees_all and standing is :shipped { found.shipped += 1 }
  }

  found
}

export query count(user: User, db: State) -> Int {
  book = Ledger(db, user)
  db.pallets.all().values().count(pallet => book.status(pallet).is_listed())
}

// The ids of the pallets that any of these sprays holds.
pub fn caused_by(db: State, user: User, spray_ids: [Text]) -> List<Text> {
  book = Ledger(db, user)
  var ids = List<Text>()
  for row in db.pallets.all() {
    pallet = row.value()
    if pallet.stage is :cancelled { continue }
    if book.holding(pallet).any(breach => spray_ids.has(breach.spray.id)) { ids.push(row.key()) }
  }

  ids
}

fn hold_on(db: State, book: Ledger, id: Str, pallet: Pallet, sees_all: Bool) -> Hold {
  market = book.destination(pallet)
  findings = book.holding(pallet).map(breach => ledger.finding(db, breach, market))
  Hold {
    id,
    label: pallet.label,
    status: book.status(pallet),
    market: market.name,
    recorded_at: pallet.recorded.at,
    causes: findings.map(it => "{it.cause.product} on {it.block}").join(", "),
    findings,
    open_markets: if sees_all { book.open_markets(pallet) } else { [] },
  }
}
