// What became of a block's fruit. A block can have many pallets, so the server pages them.
import calls
import fields
import text_search
import extra/data_table { Query, ServerPage }
import server/backend { User }
import ../share/status { Status }
import ./access
import ./ledger { Ledger }
import ./pallet_list
import ./pallets { Fruit }
import ./passages { Passage }
import ./state { State }

pub data TracedPallet {
  key id: Text,
  label: Text,

  // A grower gets only the pickings from their own blocks, and is told if there are others.
  fruit: List<Fruit>,
  has_other_fruit: Bool,

  // This is none for a pallet in store that might be held by a spray which the user can't see.
  status: Status?,
  market: Text,
  passage: Passage?,
}

pub TracedPallet is fields.Fields

// `count` is of all the block's pallets, whatever the search.
pub data Listing { count: Int, found: ServerPage<TracedPallet> }

export query page(user: User, db: State, block_id: Text, query: Query) -> Listing {
  _ = access.block(db, user, block_id)
  if pallet_list.is_too_long(query) { fail calls.invalid("That search is too long.") }

  (all, words) = (with_fruit_from(db, block_id), query.search_words())
  matching = all.filter(((_, label)) => words.all(word => text_search.contains(label, word)))
  shown = query.page_of(matching)
  book = Ledger(db, user)
  rows = shown.rows.map(((id, _)) => row_for(db, user, book, id))
  Listing { count: all.size, found: ServerPage { rows, total: shown.total, query: shown.query } }
}

// Each pallet's id and label, with the most recently recorded first.
fn with_fruit_from(db: State, block_id: Text) -> List<(Text, Text)> {
  var found = List<(Text, Text)>()
  for row in db.pallets.all().reversed() {
    pallet = row.value()
    if pallet.picks.any(pick => pick.block_id == block_id) { found.push((row.key(), pallet.label)) }
  }

  found
}

fn row_for(db: State, user: User, book: Ledger, id: Text) -> TracedPallet {
  pallet = db.pallets.get(id) else panic("a pallet is never removed")
  seen = pallet.picks.filter(pick => access.sees_block(db, user, pick.block_id))
  (status, has_other_fruit) = (book.status(pallet), seen.size < pallet.picks.size)
  TracedPallet {
    id,
    label: pallet.label,
    fruit: seen.map(pick => pallets.fruit_of(db, pick)),
    has_other_fruit,
    status: if has_other_fruit and status is :cleared { none } else { status },
    market: book.destination(pallet).name,
    passage: passages.of(db, user, pallet),
  }
}
