// What the server saves, and the rules that it follows. Rows are held in memory, and each change is
// synced to a log on disk before the reply is sent.
import server/members
import server/private_rows { Private }
import server/saved_state
import server/store
import ../share/dates
import ../share/roles { Role }
import ./board_rules
import ./consignment_rules
import ./facts
import ./pallet_rules
import ./records { Block, Consignment, Entry, Market, Name, Pallet, Product, Spray, Statement }
import ./spray_rules

pub type State {
  // By user id. Show these to others, and not email addresses.
  pub names: store.Table<Text, Name> = store.Table(),
  pub markets: store.Table<Text, Market> = store.Table(),                                 // by id
  pub products: store.Table<Text, Product> = store.Table(),                               // by id
  pub blocks: store.Table<Text, Block> = store.Table(),                                   // by id
  pub pallets: store.Table<Text, Pallet, store.InMemory, PalletIndexes> = store.Table(),  // by id

  // By id.
  pub consignments: store.Table<Text, Consignment, store.InMemory, ConsignmentIndexes> =
    store.Table(),

  // By consignment id and number.
  pub statements: store.Table<(Text, Int), Statement> = store.Table(),

  // By block id and id. A spray's owner is its block, so a diary follows a block that changes
  // hands.
  pub sprays: store.Table<(Text, Text), Private<Spray>> = store.Table(),

  // By subject and id. A subject is a pallet's id, a consignment's, or `waits_subject`.
  pub history: store.Table<(Text, Text), Entry> = store.Table(),
}

pub State is store.Tables

pub data PalletIndexes { label: store.Index<Text>, consignment: store.Index<Text> }

pub PalletIndexes is store.Indexes<Text, Pallet> {
  fn add_keys(edit self, _id: Text, pallet: Pallet) {
    @label.add_unique(records.label_key(pallet.label))
    if pallet.consignment_id is some(id) { @consignment.add(id) }
  }
}

pub data ConsignmentIndexes { reference: store.Index<Text> }

pub ConsignmentIndexes is store.Indexes<Text, Consignment> {
  fn add_keys(edit self, _id: Text, consignment: Consignment) {
    @reference.add_unique(records.label_key(consignment.reference))
  }
}

pub const waits_subject = "waits"

pub const database = saved_state.Database<State>.new()

// Users sign in with an email address that they've shown is theirs. Their session is in a cookie.
pub const store_options: saved_state.Options = saved_state.Options {
  members: members.Options {
    token_transport: :cookie,
    names: :confirmed_emails,
    // This lets an officer who leaves be removed by another.
    top_role: Role.officer.rank,
  },
}

pub State is saved_state.Stored {
  keeps_members = true
  keeps_jobs = true
  staff_role = Role.officer.rank  // The lowest rank for an export that takes `Staff`.

  // This runs after every change, and if a rule is broken, nothing is saved. The `proved require`
  // under each rule also shows that no mutation can break it.
  fn rules(before: State, after: State, edit tx: saved_state.Tx) {
    // A new table won't compile until it's listed here, so that its rules aren't forgotten.
    State {
      names: _,
      markets: _,
      products: _,
      blocks: _,
      pallets: _,
      consignments: _,
      statements: _,
      sprays: _,
      history: _,
    } = after

    board_rules.check(before, after, edit tx)
    spray_rules.check(before, after, edit tx)
    pallet_rules.check(before, after, edit tx)
    consignment_rules.check(before, after, edit tx)
  }

  // These also run on all the rows when a new release starts. `rules` sees to it that nothing
  // which a row names is removed.
  fn invariants(before: State, after: State, edit checks: saved_state.Checks) {
    spray_rules.check_invariants(before, after, edit checks)
    pallet_rules.check_invariants(before, after, edit checks)
    consignment_rules.check_invariants(before, after, edit checks)
  }
}

// ## Finding rows
// These are for an id that a saved row gave. For one that a user sent, ask access.stet.

pub fn State.market(self, id: Str) -> Market {
  @markets.get(id) else panic("a market is never removed")
}

pub fn State.pallet(self, id: Str) -> Pallet {
  @pallets.get(id) else panic("a pallet is never removed")
}

pub fn State.consignment(self, id: Str) -> Consignment {
  @consignments.get(id) else panic("a consignment is never removed")
}

// A consignment's pallets, each with its id.
pub fn State.pallets_in(self, consignment_id: Text) -> List<(Text, Pallet)> {
  claim facts.is_cargo(self, consignment_id, result)

  @pallets.all_with_key(it => it.consignment, consignment_id).to_list()
}

// ## What rows are called

pub fn State.market_name(self, id: Str) -> Name { @market(id).name }

pub fn State.reference_of(self, consignment_id: Str) -> Text {
  @consignment(consignment_id).reference
}

pub fn State.product_name(self, id: Str) -> Text {
  @products.get(id)?.name else panic("a product is never removed")
}

pub fn State.block_title(self, id: Str) -> Text {
  @blocks.get(id)?.title() else panic("a block is never removed")
}

pub fn State.spray_title(self, block_id: Str, spray: Spray) -> Text {
  (product, block) = (@product_name(spray.product_id), @block_title(block_id))
  "{product} on {block} on {dates.long(spray.sprayed_on)}"
}
