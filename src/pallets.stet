// What the screens show about pallets.
import fields
import time { Date }
import server/backend { User }
import ../share/status { Status }
import ./access
import ./facts
import ./history
import ./ledger { Ledger, Verdict }
import ./pallet_contents { Contents }
import ./passages { Passage }
import ./positions { Position, Risk }
import ./records { Label, Pick }
import ./shipping_check
import ./state { State }

pub data Fruit { block_id: Text, block: Text, picked_on: Date }

pub Fruit is fields.Fields

pub fn fruit_of(db: State, pick: Pick) -> Fruit {
  Fruit { block_id: pick.block_id, block: db.block_title(pick.block_id), picked_on: pick.picked_on }
}

pub data PalletPage {
  id: Text,
  position: Position,
  risk: Risk,
  label: Label,
  market_id: Text,
  market: Text,
  status: Status,
  passage: Passage?,
  contents: Contents,
  corrections: Int,
  fruit: List<Fruit>,
  verdicts: List<Verdict>,
  history: List<history.Line>,
}

export query one(user: User, db: State, id: Text) -> PalletPage {
  claim succeeds == (facts.is_staff(user) and db.pallets.row(id) is not none)
  claim if succeeds and db.pallets.row(id) is some(saved) {
    result.id == id
      and result.label == saved.label
      and result.corrections == saved.corrections
      and result.market_id == saved.market_id
      and db.markets.row(saved.market_id)?.name == result.market
      and result.status == facts.status(db, user, saved)
      and facts.is_passage(db, user, saved, result.passage)
      and facts.are_verdicts(db, user, result.verdicts, saved.picks)
      and facts.are_waits_against(db, user, saved, result.risk.waits)
  }

  // A pallet in store is shown as cleared just when the check at shipping would let it go.
  claim if succeeds and db.pallets.row(id) is some(saved) and saved.stage is :in_store {
    (result.status is :cleared) == shipping_check.is_cleared(db, saved)
  }

  // What the page then sends back is what `dispatch.ship` is proved to accept.
  claim if succeeds and result.status is :cleared {
    result.position.id == id
      and history.is_current(db, id, result.position.revision)
      and result.position.spray_ids.is_empty()
  }

  (pallet, book) = (access.pallet(db, user, id), Ledger(db, user))
  PalletPage {
    id,
    position: positions.of_pallet(db, book, id, pallet),
    risk: positions.risk_of_pallet(db, book, id, pallet),
    label: pallet.label,
    market_id: pallet.market_id,
    market: book.destination(pallet).name,
    status: book.status(pallet),
    passage: passages.of(db, user, pallet),
    contents: pallet_contents.of(pallet),
    corrections: pallet.corrections,
    fruit: pallet.picks.map(pick => fruit_of(db, pick)),
    verdicts: book.verdicts(db, pallet.picks),
    history: history.newest_first(db, id),
  }
}
