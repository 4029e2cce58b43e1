// What became of a block's fruit. A block can have many pallets, so the server pages them.
import calls
import fields
import text_search
import extra/data_table { Query, ServerPage }
import server/backend { User }
import ../share/status { Status }
import ./access
import ./facts
import ./ledger { Ledger }
import ./pallet_list
import ./pallets { Fruit }
import ./passages { Passage }
import ./shipping_check
import ./state { State }

pub data TracedPallet {
  key id: Text,
  label: Text,

  // A grower gets only the pickings from their own blocks, and is told if there are others.
  fruit: List<Fruit>,
  has_other_fruit: Bool,

  // This is none for a pallet in store that might be held by a spray which the user can't see.
  status: Status?,
  market: Text,
  passage: Passage?,
}

pub TracedPallet is fields.Fields

// `count` is of all the block's pallets, whatever the search.
pub data Listing { count: Int, found: ServerPage<TracedPallet> }

export query page(user: User, db: State, block_id: Text, query: Query) -> Listing {
  spec may_open = db.blocks.row(block_id) is not none and facts.may_see(db, user, block_id)
  claim succeeds == (may_open and not pallet_list.is_too_long(query))
  claim if succeeds {
    every row in result.found.rows {
      facts.has_fruit_from(db, block_id, row.id) and is_true(db, user, row)
    }
  }

  // Without a search, each page is its own stretch of one list, which has just the block's pallets.
  spec whole = facts.pallets_from(db, block_id)
  claim if succeeds {
    facts.are_pallets_from(db, block_id, whole) and result.count == whole.size
  }

  claim if succeeds and query.search_words().is_empty() and query.offset() < whole.size {
    result.found.total == whole.size
      and result.found.rows.size == min(query.limit(), whole.size - query.offset())
      and every i, row in result.found.rows { row.id == whole[query.offset() + i] }
  }

  // Nobody is told that a pallet is cleared if the check at shipping would stop it.
  claim if succeeds {
    every row in result.found.rows {
      if row.status == :cleared {
        db.pallets.row(row.id) is some(pallet) and shipping_check.is_cleared(db, pallet)
      }
    }
  }

  _ = access.block(db, user, block_id)
  if pallet_list.is_too_long(query) { fail calls.invalid("That search is too long.") }

  all = with_fruit_from(db, block_id)
  (matching, book) = (matches(db, all, query.search_words()), Ledger(db, user))
  rows = page_from(matching, query).map(id => row_for(db, user, book, id))
  Listing { count: all.size, found: ServerPage { rows, total: matching.size, query } }
}

// The pallets' ids, with the most recently recorded first.
fn with_fruit_from(db: State, block_id: Text) -> List<Text> {
  claim result == facts.pallets_from(db, block_id)
  claim facts.are_pallets_from(db, block_id, result)

  ids = db.pallets.all().keys()
  var found = List<Text>()
  for at, id in ids {
    invariant found == ids[..at].filter(done => facts.has_fruit_from(db, block_id, done))
    invariant every i in 0..found.size {
      every j in 0..i { found[j] != found[i] }
    }

    if db.pallet(id).picks.any(pick => pick.block_id == block_id) { found.push(id) }
  }

  found.reversed()
}

// A proof can't tell which rows `page_of` takes, so it's only used past the end, for the last page.
fn page_from(ids: [Text], query: Query) -> List<Text> {
  start = query.offset()
  if start >= ids.size { return query.page_of(ids).rows }
  ids[start..min(start + query.limit(), ids.size)]
}

fn matches(db: State, ids: [Text], words: [Text]) -> List<Text> {
  claim every id in result { ids.has(id) }
  claim if words.is_empty() { result == ids }

  var found = ids.list()
  for word in words {
    found.retain(id => text_search.contains(db.pallet(id).label, word))
  }

  found
}

fn row_for(db: State, user: User, book: Ledger, id: Text) -> TracedPallet {
  proved require identical(db, book.db) and identical(user, book.user)
  claim result.id == id and is_true(db, user, result)

  pallet = db.pallet(id)
  seen = pallet.picks.filter(pick => access.sees_block(db, user, pick.block_id))
  (status, has_other_fruit) = (book.status(pallet), seen.size < pallet.picks.size)
  TracedPallet {
    id,
    label: pallet.label,
    fruit: seen.map(pick => pallets.fruit_of(db, pick)),
    has_other_fruit,
    status: if has_other_fruit and status is :cleared { none } else { status },
    market: book.destination(pallet).name,
    passage: passages.of(db, user, pallet),
  }
}

spec fn is_true(db: State, user: User, row: TracedPallet) -> Bool {
  pallet = db.pallets.row(row.id) else return false
  status = facts.status(db, user, pallet)
  row.label == pallet.label
    and facts.is_seen_fruit(db, user, pallet, row.fruit)
    and row.has_other_fruit == facts.has_unseen_fruit(db, user, pallet)
    and row.status == if row.has_other_fruit and status == :cleared { none } else { status }
    and db.markets.row(pallet.market_id)?.name == row.market
    and facts.is_passage(db, user, pallet, row.passage)
}
