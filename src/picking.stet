// What the screens show about blocks.
import fields
import server/backend { User }
import ./access
import ./account
import ./blocks { Details }
import ./records { Block }
import ./state { State }

pub data BlockRow { key id: Text, title: Text, details: Details, grower: Text }

pub BlockRow is fields.Fields

export query all_blocks(user: User, db: State) -> List<BlockRow> {
  access.blocks(db, user).map((id, block) => row_for(db, id, block))
}

export query one_block(user: User, db: State, id: Text) -> BlockRow {
  row_for(db, id, access.block(db, user, id))
}

fn row_for(db: State, id: Str, block: Block) -> BlockRow {
  BlockRow {
    id,
    title: block.title(),
    details: blocks.details_of(block),
    grower: account.name_of(db, block.grower_id),
  }
}
