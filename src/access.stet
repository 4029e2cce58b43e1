// Who may see and do what. Queries and mutations ask here, and don't test the user themselves.
import calls
import server/backend { User }
import server/private_rows { Private, Reader }
import ../share/roles { Role }
import ./facts
import ./records { Block, Consignment, Pallet, Spray, Statement }
import ./state { State }

// To manage is to set the waits, keep the list of blocks, and correct what others have recorded.
pub type Action = spray | pack | manage

table may(role: Role, action: Action) -> Bool {
  :officer | _      => true
  :packer  | :pack  => true
  :grower  | :spray => true
  _        | _      => false
}

table refusal(action: Action) -> Str {
  :spray  => "Only a block's grower or a compliance officer can do that."
  :pack   => "Only a packer or a compliance officer can do that."
  :manage => "Only a compliance officer can do that."
}

pub fn allowed(user: User) -> List<Action> {
  Action.all.filter(action => may(roles.with_rank(user.role), action))
}

pub fn permit(user: User, action: Action) {
  if not may(roles.with_rank(user.role), action) { fail calls.forbidden(refusal(action)) }
}

// ## Blocks

pub fn sees_all_blocks(user: User) -> Bool { user.role >= Role.packer.rank }

fn may_see(user: User, saved: Block) -> Bool { sees_all_blocks(user) or saved.grower_id == user.id }

pub fn sees_block(db: State, user: User, id: Str) -> Bool {
  sees_all_blocks(user) or (db.blocks.get(id) is some(saved) and may_see(user, saved))
}

pub fn block(db: State, user: User, id: Str) -> Block {
  if db.blocks.get(id) is some(saved) and may_see(user, saved) { return saved }
  fail calls.not_found("That block doesn't exist, or isn't yours.")
}

// The blocks that the user may see, by id.
pub fn blocks(db: State, user: User) -> Map<Text, Block> {
  claim every id: Text {
    result.has(id) == (db.blocks.row(id) is not none and facts.may_see(db, user, id))
  }

  var found = db.blocks.all().to_map()
  found.retain((_, saved) => may_see(user, saved))
  found
}

// ## Sprays

pub fn reader(db: State, user: User, block_id: Str) -> Reader {
  // A grower reads only the diaries of their own blocks.
  claim succeeds == (db.blocks.row(block_id) is not none and facts.may_see(db, user, block_id))
  claim if succeeds { result.owner == block_id }

  _ = block(db, user, block_id)
  private_rows.read_as(block_id)
}

pub fn diary(db: State, user: User, block_id: Str) -> List<Spray> {
  claim succeeds == (db.blocks.row(block_id) is not none and facts.may_see(db, user, block_id))
  claim if succeeds { facts.is_diary(db, block_id, result) }

  allowed_reader = reader(db, user, block_id)
  db.sprays.all().under(block_id).values().map(stored => open(stored, allowed_reader))
}

pub fn spray(db: State, user: User, block_id: Str, id: Str) -> Spray {
  allowed_reader = reader(db, user, block_id)
  stored = db.sprays.get((block_id, id)) else fail calls.not_found("There's no such spray.")
  open(stored, allowed_reader)
}

fn open(stored: Private<Spray>, allowed_reader: Reader) -> Spray {
  copy (stored.read(allowed_reader) else panic("a spray is saved under the block that owns it"))
}

// ## Pallets

pub fn pallet(db: State, user: User, id: Str) -> Pallet {
  permit(user, :pack)
  db.pallets.get(id) else fail calls.not_found("There's no such pallet.")
}

// ## Consignments

pub fn sees_consignments(user: User) -> Bool { may(roles.with_rank(user.role), :pack) }

pub fn consignment(db: State, user: User, id: Str) -> Consignment {
  permit(user, :pack)
  db.consignments.get(id) else fail calls.not_found("There's no such consignment.")
}

pub fn statement(db: State, user: User, consignment_id: Str, number: Int) -> Statement {
  permit(user, :pack)
  db.statements.get((consignment_id, number))
    else fail calls.not_found("There's no such statement.")
}
