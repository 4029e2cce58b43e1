// The longer conditions in `State.rules`. Each looks at one row that a change has touched, which is
// none before it's added and after it's removed.
import server/private_rows { Private }
import ../share/roles { Role }
import ./records { Pallet, Spray }
import ./state { State }

pub fn may_write_diary(db: State, block_id: Str, user_id: Str, rank: Int) -> Bool {
  block = db.blocks.get(block_id) else return false
  rank >= Role.officer.rank or (rank < Role.packer.rank and block.grower_id == user_id)
}

// A spray is added in its author's name. From then on only its standing changes, and only an
// officer can strike it out.
pub fn keeps_spray(
  old_row: Private<Spray>?,
  new_row: Private<Spray>?,
  block_id: Str,
  user_id: Str,
  is_officer: Bool,
) -> Bool {
  reader = private_rows.read_as(block_id)
  stored = new_row else return false
  spray = stored.read(reader) else return false
  if spray.standing is :struck_out(_) and not is_officer { return false }

  earlier = old_row else return spray.logged.user_id == user_id
  earlier.read(reader) is some(was) and spray == Spray { ..was, standing: spray.standing }
}

// A packer records a pallet. While it's in store they can redirect it or ship it, and that's all.
pub fn is_packers_work(old_row: Pallet?, new_row: Pallet?) -> Bool {
  pallet = new_row else return false
  was = old_row else return pallet.stage is :in_store
  was.stage is :in_store
    and pallet.stage is not :cancelled
    and pallet == Pallet { ..was, market_id: pallet.market_id, stage: pallet.stage }
}
