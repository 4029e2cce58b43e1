// What the server saves, and the rules that it follows. Rows are held in memory, and each change is
// synced to a log on disk before the reply is sent.
import server/members
import server/private_rows { Private }
import server/saved_state
import server/store
import ../share/dates
import ../share/roles { Role }
import ./consignment_rules
import ./facts
import ./pallet_rules
import ./records {
  Block, Consignment, Entry, Market, Name, Pallet, Product, Spray, Stamp, Statement,
}
import ./setup_rules
import ./spray_rules

pub type State {
  // By user id. Show these to others, and not email addresses.
  pub names: store.Table<Text, Name> = store.Table(),
  pub markets: store.Table<Text, Market> = store.Table(),                                 // by id
  pub products: store.Table<Text, Product> = store.Table(),                               // by id
  pub blocks: store.Table<Text, Block> = store.Table(),                                   // by id
  pub pallets: store.Table<Text, Pallet, store.InMemory, PalletIndexes> = store.Table(),  // by id

  // By id.
  pub consignments: store.Table<Text, Consignment, store.InMemory, ConsignmentIndexes> =
    store.Table(),

  // By consignment id and number.
  pub statements: store.Table<(Text, Int), Statement> = store.Table(),

  // By block id and id. A spray's owner is its block, so a diary follows a block that changes
  // hands.
  pub sprays: store.Table<(Text, Text), Private<Spray>> = store.Table(),

  // By subject and id. A subject is a pallet's id, a consignment's, or `waits_subject`.
  pub history: store.Table<(Text, Text), Entry> = store.Table(),
}

pub State is store.Tables

pub data PalletIndexes { label: store.Index<Text>, consignment: store.Index<Text> }

pub PalletIndexes is store.Indexes<Text, Pallet> {
  fn add_keys(edit self, _id: Text, pallet: Pallet) {
    @label.add_unique(records.label_key(pallet.label))
    if pallet.consignment_id is some(id) { @consignment.add(id) }
  }
}

pub data ConsignmentIndexes { reference: store.Index<Text> }

pub ConsignmentIndexes is store.Indexes<Text, Consignment> {
  fn add_keys(edit self, _id: Text, consignment: Consignment) {
    @reference.add_unique(records.label_key(consignment.reference))
  }
}

pub const waits_subject = "waits"

pub const database = saved_state.Database<State>.new()

// Users sign in with an email address that they've shown is theirs. Their session is in a cookie.
pub const store_options: saved_state.Options = saved_state.Options {
  members: members.Options {
    token_transport: :cookie,
    names: :confirmed_emails,
    // This lets an officer who leaves be removed by another.
    top_role: Role.officer.rank,
  },
}

pub State is saved_state.Stored {
  keeps_members = true
  keeps_jobs = true
  staff_role = Role.officer.rank  // The lowest rank for an export that takes `Staff`.

  // This runs after every change, and if a rule is broken, nothing is saved. The `proved require`
  // under each rule also shows that no mutation can break it. Stet passes those of the groups on to
  // the mutations only through a function that has one of its own, as this and `invariants` do.
  fn rules(before: State, after: State, edit tx: saved_state.Tx) {
    setup_rules.check_setting_up(before, after, edit tx)
    spray_rules.check_diaries(before, after, edit tx)
    pallet_rules.check_recording_and_correcting(before, after, edit tx)
    pallet_rules.check_picking_dates(before, after, edit tx)
    pallet_rules.check_shipping_and_loading(before, after, edit tx)
    consignment_rules.check_consignments(before, after, edit tx)
    consignment_rules.check_statements(before, after, edit tx)

    // The rest span several tables. A new table won't compile until it's listed here.
    State {
      markets,
      products,
      blocks,
      pallets,
      history,
      names: _,
      sprays: _,
      consignments: _,
      statements: _,
    } = after

    nothing_removed = markets.all_changes(before.markets, (_, _, row) => row is not none)
      and products.all_changes(before.products, (_, _, row) => row is not none)
      and blocks.all_changes(before.blocks, (_, _, row) => row is not none)
      and pallets.all_changes(before.pallets, (_, _, row) => row is not none)
    kept_rows = tx.keeps_rule("no market, product, block or pallet is removed", nothing_removed)
    proved require kept_rows

    history_is_true = history.all_changes(before.history, (_, old_entry, new_entry) => {
      old_entry is none and new_entry?.stamp == Stamp { user_id: tx.user_id, at: tx.now }
    })

    kept_history = tx.keeps_rule("the history is only added to, in one's own name", history_is_true)
    proved require kept_history
  }

  // These also run on all the rows when a new release starts. `rules` sees to it that nothing
  // which a row names is removed.
  fn invariants(before: State, after: State, edit checks: saved_state.Checks) {
    spray_rules.check_invariants(before, after, edit checks)
    pallet_rules.check_invariants(before, after, edit checks)
    consignment_rules.check_invariants(before, after, edit checks)

    // Either side can break this, so both are tested.
    pallets_follow = after.pallets.all_new_values(
      before.pallets,
      pallet => (copy pallet.consignment_id, copy pallet.market_id, pallet.stage),
      ((consignment_id, market_id, stage)) => {
        id = consignment_id else return true
        after.consignments.get(id) is some(consignment) and consignment.carries(market_id, stage)
      },
    )

    consignments_lead = after.consignments.all_changes(
      before.consignments,
      (id, old_row, new_row) => takes_its_pallets(after, id, old_row, new_row),
    )
    kept_together = checks.keeps_rule(
      "a pallet goes where its consignment does",
      pallets_follow and consignments_lead,
    )
    proved require kept_together
  }
}

// A consignment that departs or is given a new market leaves none of its pallets behind.
fn takes_its_pallets(db: State, id: Text, old_row: Consignment?, new_row: Consignment?) -> Bool {
  (some(was), some(consignment)) = (old_row, new_row) else return true
  (was.market_id == consignment.market_id and was.phase == consignment.phase)
    or db.pallets_in(id).all(((_, pallet)) => consignment.carries(pallet.market_id, pallet.stage))
}

// ## Finding rows
// These are for an id that a saved row gave. For one that a user sent, ask access.stet.

pub fn State.market(self, id: Str) -> Market {
  @markets.get(id) else panic("a market is never removed")
}

pub fn State.pallet(self, id: Str) -> Pallet {
  @pallets.get(id) else panic("a pallet is never removed")
}

pub fn State.consignment(self, id: Str) -> Consignment {
  @consignments.get(id) else panic("a consignment is never removed")
}

// A consignment's pallets, each with its id.
pub fn State.pallets_in(self, consignment_id: Text) -> List<(Text, Pallet)> {
  claim facts.is_cargo(self, consignment_id, result)

  @pallets.all_with_key(it => it.consignment, consignment_id).to_list()
}

// ## What rows are called

pub fn State.market_name(self, id: Str) -> Name { @market(id).name }

pub fn State.reference_of(self, consignment_id: Str) -> Text {
  @consignment(consignment_id).reference
}

pub fn State.product_name(self, id: Str) -> Text {
  @products.get(id)?.name else panic("a product is never removed")
}

pub fn State.block_title(self, id: Str) -> Text {
  @blocks.get(id)?.title() else panic("a block is never removed")
}

pub fn State.spray_title(self, block_id: Str, spray: Spray) -> Text {
  (product, block) = (@product_name(spray.product_id), @block_title(block_id))
  "{product} on {block} on {dates.long(spray.sprayed_on)}"
}
