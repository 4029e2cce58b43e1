// Loading pallets into a consignment, and unloading them. Several go all or none.
import calls
import server/backend { Tx, User }
import ./access
import ./cargo { Move }
import ./ledger { Ledger }
import ./records { Consignment, Label, Market, Pallet, most_pallets }
import ./state { State }

// A pallet that's ticked in a list goes by its id, since its label may have been corrected since.
pub type Named = ticked(Text) | labelled(Text)

export mutation load(user: User, edit db: State, edit tx: Tx, id: Text, named: List<Named>) {
  consignment = access.consignment(db, user, id)
  cargo.check_is_loading(consignment)
  (pallets, unknown) = look_up(db, named)
  (book, market) = (Ledger(db, user), db.market(consignment.market_id))
  cargo.refuse_if_any(
    unknown + pallets.filter_map(((_, pallet)) => why_not(db, book, pallet, market))
  )

  moves = pallets.map(((pallet_id, pallet)) => Move {
    id: pallet_id,
    pallet: Pallet { ..pallet, market_id: consignment.market_id, consignment_id: id },
    note: loading_note(book, pallet, consignment, market),
  })

  cargo.save(edit db, edit tx, id, "Loaded {cargo.labels(moves)}.", moves)
  if db.pallets.count_by(it => it.consignment, id) > most_pallets { fail too_many() }
}

export mutation unload(user: User, edit db: State, edit tx: Tx, id: Text, named: List<Named>) {
  consignment = access.consignment(db, user, id)
  cargo.check_is_loading(consignment)
  (pallets, unknown) = look_up(db, named)
  elsewhere = pallets
    .filter(((_, pallet)) => pallet.consignment_id != id)
    .map(((_, pallet)) => Text("{pallet.label} isn't in {consignment.reference}."))
  cargo.refuse_if_any(unknown + elsewhere)

  moves = pallets.map(((pallet_id, pallet)) => Move {
    id: pallet_id,
    pallet: Pallet { ..pallet, consignment_id: none },
    note: "Unloaded from {consignment.reference}.",
  })

  cargo.save(edit db, edit tx, id, "Unloaded {cargo.labels(moves)}.", moves)
}

// Returns each pallet once, with its id, and a refusal for each name that isn't a pallet's.
fn look_up(db: State, named: [Named]) -> (List<(Text, Pallet)>, List<Text>) {
  if named.is_empty() { fail calls.invalid("Name at least one pallet.") }

  var ids = Set<Text>(), unknown = List<Text>()
  for name in Set.of(named) {
    match (id_of(db, name), name) {
      (some(id), _) => _ = ids.add(id)
      (none, :ticked(_)) => unknown.push("There's no such pallet.")
      (none, :labelled(label)) => unknown.push("There's no pallet {label}.")
    }

    if ids.size + unknown.size > most_pallets { fail too_many() }
  }

  (db.pallets.get_all(ids.into_list()), unknown)
}

fn id_of(db: State, name: Named) -> Text? {
  match name {
    :ticked(id) => if db.pallets.has(id) { id } else { none }
    :labelled(text) => db.pallets.find(it => it.label, records.label_key(try Label.of(text)))?.0
  }
}

fn too_many() -> calls.CallError {
  calls.invalid("A consignment can't have more than {most_pallets} pallets.")
}

fn why_not(db: State, book: Ledger, pallet: Pallet, market: Market) -> Text? {
  if cargo.why_not_free(db, pallet) is some(reason) { return reason }
  cargo.why_not_cleared(db, book, pallet, market)
}

fn loading_note(book: Ledger, was: Pallet, consignment: Consignment, market: Market) -> Text {
  if was.market_id == consignment.market_id { return "Loaded into {consignment.reference}." }
  aside = if book.status(was) is :held { ", where it was on hold," } else { "" }
  "Loaded into {consignment.reference}, and redirected from {book.destination(was).name}{aside} to {market.name}."
}
