// What a decision about a pallet or a consignment rests on. A page is sent this and sends it back,
// and the decision is refused if it's no longer the same.
import fields
import ./facts
import ./history
import ./ledger { Ledger }
import ./records { Pallet, SprayWait }
import ./state { State }

// It changes when the pallet or the consignment does, and when other sprays come to hold it.
pub data Position { id: Text, revision: Int, spray_ids: List<Text> }

pub Position is fields.Fields

// What a follow-up rests on. Unlike a position, it also changes with those sprays' waits.
pub data Risk { id: Text, revision: Int, waits: List<SprayWait> }

pub fn Risk.position(self) -> Position {
  Position { id: @id, revision: @revision, spray_ids: @waits.map(it => copy it.spray_id) }
}

// ## A pallet

// A pallet's page gives a spray once for each picking that it holds, and so does this. That's why
// it isn't the risk's position, which would miss a wait that frees only some of those pickings.
pub fn of_pallet(db: State, book: Ledger, id: Str, pallet: Pallet) -> Position {
  spray_ids = book.holding(pallet).map(breach => copy breach.spray.id)
  Position { id, revision: history.revision(db, id), spray_ids }
}

pub fn risk_of_pallet(db: State, book: Ledger, id: Str, pallet: Pallet) -> Risk {
  Risk { id, revision: history.revision(db, id), waits: book.waits_against(pallet) }
}

// ## A consignment

// A consignment's page gives each spray once, as its risk does.
pub fn of_cargo(db: State, book: Ledger, id: Str, pallets: [(Text, Pallet)]) -> Position {
  risk_of_cargo(db, book, id, pallets).position()
}

// Each spray is listed once, however many of the pallets it counts against. The revision covers
// the pallets too, since a change to one is in its consignment's history.
pub fn risk_of_cargo(db: State, book: Ledger, id: Str, pallets: [(Text, Pallet)]) -> Risk {
  claim result.id == id and history.is_current(db, id, result.revision)
  claim every (_, pallet) in pallets {
    every wait: SprayWait {
      if facts.is_wait_against(book.db, book.user, pallet, wait) { result.waits.has(wait) }
    }
  }

  var waits = Set<SprayWait>()
  for i, (_, pallet) in pallets {
    invariant every (_, done) in pallets[..i] { has_waits(book, done, waits) }

    against = book.waits_against(pallet)
    for j, wait in against {
      invariant every (_, done) in pallets[..i] { has_waits(book, done, waits) }
      invariant every done in against[..j] { waits.has(done) }

      waits.add(wait)
    }
  }

  Risk { id, revision: history.revision(db, id), waits: waits.into_list() }
}

spec fn has_waits(book: Ledger, pallet: Pallet, waits: Set<SprayWait>) -> Bool {
  every wait: SprayWait {
    if facts.is_wait_against(book.db, book.user, pallet, wait) { waits.has(wait) }
  }
}
