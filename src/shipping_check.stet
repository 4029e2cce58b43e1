// The check that a pallet or a whole load has to pass before it's sent to a market. It reads the
// saved sprays itself, so that shipping doesn't depend on what any screen has loaded.
import server/private_rows { Private }
import ./clearance
import ./facts
import ./records { Market, Pallet, Pick, Spray }
import ./state { State }

pub fn is_cleared(db: State, pallet: Pallet) -> Bool {
  claim result
    == (db.markets.row(pallet.market_id) is some(destination)
      and facts.is_cleared(db, pallet.picks, destination))

  market = db.markets.get(pallet.market_id) else return false
  pallet.picks.all(pick => is_pick_cleared(db, pick, market))
}

pub fn is_cargo_cleared(db: State, id: Text, market_id: Text) -> Bool {
  claim result == facts.is_cargo_cleared(db, id, market_id)

  market = db.markets.get(market_id) else return false
  pallets = db.pallets_in(id)
  not pallets.is_empty()
    and pallets.all(((_, pallet)) => pallet.picks.all(pick => is_pick_cleared(db, pick, market)))
}

fn is_pick_cleared(db: State, pick: Pick, market: Market) -> Bool {
  claim result == facts.has_waited(db, pick, market)

  db.sprays.all().under(pick.block_id).values().all(stored => allows(stored, pick, market))
}

fn allows(stored: Private<Spray>, pick: Pick, market: Market) -> Bool {
  stored.read(private_rows.read_as(stored.owner)) is some(spray)
    and not clearance.is_too_soon(spray, market, pick.picked_on)
}
