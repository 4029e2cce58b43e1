// Loading pallets into a consignment, and unloading them. Several go all or none.
import calls
import server/backend { Tx, User }
import ./access
import ./cargo
import ./facts
import ./ledger { Ledger }
import ./moves { Move }
import ./records { Consignment, Label, Market, Pallet, most_pallets }
import ./refusals
import ./state { State }

// A pallet that's ticked in a list goes by its id, since its label may have been corrected since.
pub type Named = ticked(Text) | labelled(Text)

// `market_id` is the consignment's market as the packer was shown it.
export mutation load(
  user: User,
  edit db: State,
  edit tx: Tx,
  id: Text,
  market_id: Text,
  named: List<Named>,
) {
  claim if succeeds { db.consignments.row(id)?.market_id == market_id }

  // A pallet that it changes was in store, in no consignment and cleared, and is only loaded, for
  // the market that was shown.
  claim if succeeds {
    every pallet_id: Text {
      db.pallets.row(pallet_id) == (old db).pallets.row(pallet_id)
        or (db.pallets.row(pallet_id) is some(pallet)
          and is_fairly_loaded(old db, id, market_id, pallet_id, pallet))
    }
  }

  // None that's ticked or named by its label is left behind, and no other is taken.
  claim if succeeds {
    every name in named {
      any pallet_id: Text {
        is_called(old db, pallet_id, name) and db.pallets.row(pallet_id)?.consignment_id == id
      }
    }
  }

  claim if succeeds {
    every pallet_id: Text {
      db.pallets.row(pallet_id) == (old db).pallets.row(pallet_id)
        or any name in named { is_called(old db, pallet_id, name) }
    }
  }

  consignment = access.consignment(db, user, id)
  cargo.check_is_loading(consignment)
  if consignment.market_id != market_id {
    market = db.market_name(consignment.market_id)
    fail calls.invalid("{consignment.reference} is now for {market}, so nothing was loaded.")
  }

  planned = plan_loading(db, Ledger(db, user), id, consignment, named)
  moves.save_all(edit db, edit tx, id, "Loaded {moves.labels(planned)}.", planned)
  if db.pallets.count_by(it => it.consignment, id) > most_pallets { fail too_many() }
}

fn plan_loading(
  db: State,
  book: Ledger,
  id: Text,
  consignment: Consignment,
  named: [Named],
) -> List<Move> {
  proved require identical(db, book.db) and facts.is_staff(book.user)
  claim if succeeds {
    every move in result {
      is_fairly_loaded(db, id, consignment.market_id, move.id, move.pallet)
    }
  }

  claim if succeeds {
    every name in named {
      any move in result { is_called(db, move.id, name) }
    }
  }

  claim if succeeds {
    every move in result {
      any name in named { is_called(db, move.id, name) }
    }
  }

  (pallets, unknown) = look_up(db, named)
  market = db.market(consignment.market_id)
  refusals.fail_if_any(
    unknown + pallets.filter_map(((_, pallet)) => why_not(db, book, pallet, market))
  )

  pallets.map(((pallet_id, pallet)) => Move {
    id: pallet_id,
    pallet: Pallet { ..pallet, market_id: consignment.market_id, consignment_id: id },
    note: loading_note(book, pallet, consignment, market),
  })
}

spec fn is_called(db: State, id: Text, name: Named) -> Bool {
  pallet = db.pallets.row(id) else return false
  match name {
    :ticked(ticked) => ticked == id
    :labelled(text) => records.label_key(text) == records.label_key(pallet.label)
  }
}

spec fn is_fairly_loaded(
  before: State,
  id: Text,
  market_id: Text,
  pallet_id: Text,
  pallet: Pallet,
) -> Bool {
  market = before.markets.row(market_id) else return false
  before.pallets.row(pallet_id) is some(was)
    and was.stage is :in_store
    and was.consignment_id is none
    and facts.is_cleared(before, was.picks, market)
    and pallet == Pallet { ..was, market_id, consignment_id: id }
}

export mutation unload(user: User, edit db: State, edit tx: Tx, id: Text, named: List<Named>) {
  consignment = access.consignment(db, user, id)
  cargo.check_is_loading(consignment)
  (pallets, unknown) = look_up(db, named)
  elsewhere = pallets
    .filter(((_, pallet)) => pallet.consignment_id != id)
    .map(((_, pallet)) => Text("{pallet.label} isn't in {consignment.reference}."))
  refusals.fail_if_any(unknown + elsewhere)

  ids = Set.of(pallets.map(it => copy it.0))
  leaving = cargo.pallets_in(db, id, consignment).filter(it => ids.has(it.0))
  planned = leaving.map(((pallet_id, pallet)) => Move {
    id: pallet_id,
    pallet: Pallet { ..pallet, consignment_id: none },
    note: "Unloaded from {consignment.reference}.",
  })

  moves.save_all(edit db, edit tx, id, "Unloaded {moves.labels(planned)}.", planned)
}

// Returns each pallet once, with its id, and a refusal for each name that isn't a pallet's.
fn look_up(db: State, named: [Named]) -> (List<(Text, Pallet)>, List<Text>) {
  claim if succeeds {
    every (id, pallet) in result.0 {
      db.pallets.row(id) == pallet and any name in named { is_called(db, id, name) }
    }
  }

  claim if succeeds and result.1.is_empty() {
    every name in named {
      any (id, _) in result.0 { is_called(db, id, name) }
    }
  }

  if named.is_empty() { fail calls.invalid("Name at least one pallet.") }

  var ids = Set<Text>(), unknown = Set<Text>()
  for i, name in named {
    invariant every done in named[..i] {
      not unknown.is_empty() or any id in ids { is_called(db, id, done) }
    }

    invariant every id in ids {
      any done in named { is_called(db, id, done) }
    }

    match (id_of(db, name), name) {
      (some(id), _) => _ = ids.add(id)
      (none, :ticked(_)) => _ = unknown.add("There's no such pallet.")
      (none, :labelled(label)) => _ = unknown.add("There's no pallet {label}.")
    }

    if ids.size + unknown.size > most_pallets { fail too_many() }
  }

  (db.pallets.get_all(ids.into_list()), unknown.into_list())
}

fn id_of(db: State, name: Named) -> Text? {
  claim if result is some(id) { is_called(db, id, name) }

  match name {
    :ticked(id) => if db.pallets.has(id) { id } else { none }
    :labelled(text) => db.pallets.find(it => it.label, records.label_key(try Label.of(text)))?.0
  }
}

fn too_many() -> calls.CallError {
  calls.invalid("A consignment can't have more than {most_pallets} pallets.")
}

fn why_not(db: State, book: Ledger, pallet: Pallet, market: Market) -> Text? {
  if refusals.why_not_free(db, pallet) is some(reason) { return reason }
  refusals.why_not_cleared_in_brief(db, book, pallet, market)
}

fn loading_note(book: Ledger, was: Pallet, consignment: Consignment, market: Market) -> Text {
  if was.market_id == consignment.market_id { return "Loaded into {consignment.reference}." }
  "Loaded into {consignment.reference}, and redirected {moves.redirection(book, was, market)}."
}
