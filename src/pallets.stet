// What the screens show about pallets.
import time { Date }
import server/backend { User }
import ../share/status { Status }
import ./access
import ./history
import ./ledger { Ledger, Verdict }
import ./records { Label }
import ./state { State }

pub data Fruit { block_id: Text, block: Text, picked_on: Date }

pub data PalletPage {
  id: Text,
  label: Label,
  market_id: Text,
  market: Text,
  status: Status,
  fruit: List<Fruit>,
  verdicts: List<Verdict>,
  history: List<history.Line>,
}

export query one(user: User, db: State, id: Text) -> PalletPage {
  (pallet, book) = (access.pallet(db, user, id), Ledger(db, user))
  PalletPage {
    id,
    label: pallet.label,
    market_id: pallet.market_id,
    market: book.destination(pallet).name,
    status: book.status(pallet),
    fruit: pallet.picks.map(pick => Fruit {
      block_id: pick.block_id,
      block: db.block_title(pick.block_id),
      picked_on: pick.picked_on,
    }),
    verdicts: book.verdicts(db, pallet.picks),
    history: history.newest_first(db, id),
  }
}
