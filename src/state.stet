// What the server saves, and the rules that it follows. Rows are held in memory, and each change is
// synced to a log on disk before the reply is sent.
import server/members
import server/private_rows { Private }
import server/saved_state
import server/store
import ../share/dates
import ../share/roles { Role }
import ./calendar
import ./facts
import ./records {
  Block, Consignment, Entry, Market, Name, Pallet, Product, Spray, Stamp, Statement,
}
import ./rules
import ./shipping_check

pub type State {
  // By user id. Show these to others, and not email addresses.
  pub names: store.Table<Text, Name> = store.Table(),
  pub markets: store.Table<Text, Market> = store.Table(),                                 // by id
  pub products: store.Table<Text, Product> = store.Table(),                               // by id
  pub blocks: store.Table<Text, Block> = store.Table(),                                   // by id
  pub pallets: store.Table<Text, Pallet, store.InMemory, PalletIndexes> = store.Table(),  // by id

  // By id.
  pub consignments: store.Table<Text, Consignment, store.InMemory, ConsignmentIndexes> =
    store.Table(),

  // By consignment id and number.
  pub statements: store.Table<(Text, Int), Statement> = store.Table(),

  // By block id and id. A spray's owner is its block, so a diary follows a block that changes
  // hands.
  pub sprays: store.Table<(Text, Text), Private<Spray>> = store.Table(),

  // By subject and id. A subject is a pallet's id, a consignment's, or `waits_subject`.
  pub history: store.Table<(Text, Text), Entry> = store.Table(),
}

pub State is store.Tables

pub data PalletIndexes { label: store.Index<Text>, consignment: store.Index<Text> }

pub PalletIndexes is store.Indexes<Text, Pallet> {
  fn add_keys(edit self, _id: Text, pallet: Pallet) {
    @label.add_unique(records.label_key(pallet.label))
    if pallet.consignment_id is some(id) { @consignment.add(id) }
  }
}

pub data ConsignmentIndexes { reference: store.Index<Text> }

pub ConsignmentIndexes is store.Indexes<Text, Consignment> {
  fn add_keys(edit self, _id: Text, consignment: Consignment) {
    @reference.add_unique(records.label_key(consignment.reference))
  }
}

pub const waits_subject = "waits"

pub const database = saved_state.Database<State>.new()

// Users sign in with an email address that they've shown is theirs. Their session is in a cookie.
pub const store_options: saved_state.Options = saved_state.Options {
  members: members.Options {
    token_transport: :cookie,
    names: :confirmed_emails,
    // This lets an officer who leaves be removed by another.
    top_role: Role.officer.rank,
  },
}

pub State is saved_state.Stored {
  keeps_members = true
  keeps_jobs = true
  staff_role = Role.officer.rank  // The lowest rank for an export that takes `Staff`.

  // This runs after every change, and if a rule is broken, nothing is saved. Each `proved require`
  // also shows that no mutation can break its rule.
  fn rules(before: State, after: State, edit tx: saved_state.Tx) {
    State { names, markets, products, blocks, pallets, consignments, statements, sprays, history } =
      after
    is_officer = tx.role >= Role.officer.rank
    stamp = Stamp { user_id: tx.user_id, at: tx.now }

    // Otherwise, someone could pass for another person in the records.
    names_stay = names.all_changes(before.names, (_, _, _) => false)
    kept_names = tx.keeps_rule("only an officer sets a name", names_stay or is_officer)
    proved require kept_names

    waits_stay = markets.all_changes(before.markets, (_, _, _) => false)
      and products.all_changes(before.products, (_, _, _) => false)
    kept_waits = tx.keeps_rule(
      "only an officer changes the waits, and the history says so",
      waits_stay or (is_officer and has_new_entry(before, after, waits_subject)),
    )
    proved require kept_waits

    blocks_stay = blocks.all_changes(before.blocks, (_, _, _) => false)
    kept_blocks = tx.keeps_rule("only an officer changes blocks", blocks_stay or is_officer)
    proved require kept_blocks

    only_own_blocks = sprays.all_changes(
      before.sprays,
      (key, _, _) => rules.may_write_diary(after, key.0, tx.user_id, tx.role),
    )
    kept_diaries =
      tx.keeps_rule("only a block's grower or an officer writes in its diary", only_own_blocks)
    proved require kept_diaries

    sprays_stay = sprays.all_changes(
      before.sprays,
      (key, old_row, new_row) => rules.keeps_spray(old_row, new_row, key.0, stamp, is_officer),
    )
    kept_sprays =
      tx.keeps_rule("a spray stands as logged until an officer strikes it out", sprays_stay)
    proved require kept_sprays

    remarks_stay = sprays.all_changes(
      before.sprays,
      (key, old_row, new_row) => rules.keeps_remarks(old_row, new_row, key.0),
    )
    kept_remarks = tx.keeps_rule("no remark on a spray is changed or removed", remarks_stay)
    proved require kept_remarks

    pallets_are_kept = pallets.all_changes(before.pallets, (id, old_row, new_row) => {
      has_new_entry(before, after, id)
        and (is_officer
          or (tx.role >= Role.packer.rank and rules.is_packers_work(old_row, new_row)))
    })

    kept_pallets = tx.keeps_rule(
      "only an officer corrects a pallet, and each change is in its history",
      pallets_are_kept,
    )
    proved require kept_pallets

    origins_stay = pallets.all_changes(
      before.pallets,
      (_, old_row, new_row) => rules.keeps_origin(old_row, new_row, stamp),
    )
    kept_origins =
      tx.keeps_rule("a pallet is recorded in one's own name, with no follow-up", origins_stay)
    proved require kept_origins

    // A picking that's dated ahead would get round a wait.
    picks_are_past = pallets.all_new_values(
      before.pallets,
      pallet => (pallet.recorded.at, copy pallet.picks),
      ((recorded_at, picks)) => rules.are_picked_by(picks, calendar.day_of(recorded_at)),
    )
    kept_picks =
      tx.keeps_rule("a pallet's fruit was picked by the day it was recorded", picks_are_past)
    proved require kept_picks

    // So would one with last year's number, which comes before all of this season's sprays.
    picks_are_recent = pallets.all_new_values(
      before.pallets,
      pallet => (pallet.recorded.at, copy pallet.picks),
      ((recorded_at, picks)) => rules.are_under_a_year_old(picks, calendar.day_of(recorded_at)),
    )
    kept_years =
      tx.keeps_rule("a pallet's fruit isn't a year old on the day it's recorded", picks_are_recent)
    proved require kept_years

    sprays_are_past = sprays.all_changes(before.sprays, (key, old_row, new_row) => {
      rules.is_sprayed_by(old_row, new_row, key.0, calendar.day_of(stamp.at))
    })

    kept_spray_dates = tx.keeps_rule("a spray isn't dated in the future", sprays_are_past)
    proved require kept_spray_dates

    only_cleared = pallets.all_changes(before.pallets, (_, old_row, new_row) => {
      pallet = new_row else return true
      not rules.is_sent_on(old_row, pallet) or shipping_check.is_cleared(after, pallet)
    })

    kept_holds = tx.keeps_rule(
      "a pallet is shipped, loaded or redirected only where it's cleared",
      only_cleared,
    )
    proved require kept_holds

    consignments_are_kept = consignments.all_changes(before.consignments, (id, _, new_row) => {
      new_row is not none and has_new_entry(before, after, id) and tx.role >= Role.packer.rank
    })

    kept_consignments = tx.keeps_rule(
      "a packer or an officer changes a consignment, in its history, and nobody removes one",
      consignments_are_kept,
    )
    proved require kept_consignments

    departures_stay = consignments.all_changes(
      before.consignments,
      (_, old_row, new_row) => rules.keeps_departure(old_row, new_row, is_officer),
    )
    kept_departures = tx.keeps_rule(
      "only an officer changes a consignment that has departed, and it stays so",
      departures_stay,
    )
    proved require kept_departures

    diverted_in_time = consignments.all_changes(before.consignments, (_, old_row, new_row) => {
      rules.is_not_diverted_late(old_row, new_row, calendar.day_of(stamp.at))
    })

    kept_arrivals =
      tx.keeps_rule("a consignment isn't diverted after its arrival date", diverted_in_time)
    proved require kept_arrivals

    only_cleared_loads = consignments.all_changes(before.consignments, (id, old_row, new_row) => {
      consignment = new_row else return true
      not rules.sets_out(old_row, consignment)
        or shipping_check.is_cargo_cleared(after, id, consignment.market_id)
    })

    kept_cargo = tx.keeps_rule(
      "a consignment departs or is diverted only with pallets, all cleared",
      only_cleared_loads,
    )
    proved require kept_cargo

    loads_stay = pallets.all_changes(
      before.pallets,
      (_, old_row, new_row) => rules.keeps_load(before, after, old_row, new_row),
    )
    kept_loading = tx.keeps_rule("nothing is loaded or unloaded at or after departure", loads_stay)
    proved require kept_loading

    loads_are_kept = pallets.all_changes(before.pallets, (_, old_row, new_row) => {
      is_noted(before, after, old_row?.consignment_id)
        and is_noted(before, after, new_row?.consignment_id)
    })

    kept_loads =
      tx.keeps_rule("a change to a pallet is in its consignment's history", loads_are_kept)
    proved require kept_loads

    loads_fit = pallets.all_new_values(
      before.pallets,
      pallet => copy pallet.consignment_id,
      it => {
        id = it else return true
        pallets.count_by(index => index.consignment, id) <= records.most_pallets
      },
    )

    kept_sizes = tx.keeps_rule("a consignment has up to 500 pallets", loads_fit)
    proved require kept_sizes

    statements_stay = statements.all_old_rows(before.statements, _ => false)
    kept_statements = tx.keeps_rule("a statement is never changed or removed", statements_stay)
    proved require kept_statements

    statements_follow = statements.all_changes(before.statements, (key, _, _) => {
      key.1 == statements.count_under(key.0)
        and has_new_entry(before, after, key.0)
        and consignments.get(key.0)?.phase is some(:departed)
        and (is_officer or before.consignments.get(key.0)?.phase is some(:loading))
    })

    kept_numbers = tx.keeps_rule(
      "a statement has the next number, and is issued at departure or later by an officer",
      statements_follow,
    )
    proved require kept_numbers

    corrections_count = pallets.all_changes(
      before.pallets,
      (_, old_row, new_row) => rules.counts_corrections(old_row, new_row),
    )
    kept_counts = tx.keeps_rule("each correction of a pallet is counted", corrections_count)
    proved require kept_counts

    nothing_removed = markets.all_changes(before.markets, (_, _, row) => row is not none)
      and products.all_changes(before.products, (_, _, row) => row is not none)
      and blocks.all_changes(before.blocks, (_, _, row) => row is not none)
      and pallets.all_changes(before.pallets, (_, _, row) => row is not none)
    kept_rows = tx.keeps_rule("no market, product, block or pallet is removed", nothing_removed)
    proved require kept_rows

    history_is_true = history.all_changes(before.history, (_, old_entry, new_entry) => {
      old_entry is none and new_entry?.stamp == stamp
    })

    kept_history = tx.keeps_rule("the history is only added to, in one's own name", history_is_true)
    proved require kept_history
  }

  // These also run on all the rows when a new release starts. `rules` sees to it that nothing
  // which a row names is removed.
  fn invariants(before: State, after: State, edit checks: saved_state.Checks) {
    markets_exist = after.pallets.all_new_values(
      before.pallets,
      pallet => pallet.market_id,
      id => after.markets.has(id),
    )

    // Fruit from a block that doesn't exist has no sprays against it, and so would look cleared.
    blocks_exist = after.pallets.all_new_values(
      before.pallets,
      pallet => pallet.picks,
      picks => rules.has_blocks(after, picks),
    )

    kept_pallets =
      checks.keeps_rule("a pallet's market and blocks exist", markets_exist and blocks_exist)
    proved require kept_pallets

    destinations_exist = after.consignments.all_new_values(
      before.consignments,
      consignment => consignment.market_id,
      id => after.markets.has(id),
    )
    kept_destinations = checks.keeps_rule("a consignment's market exists", destinations_exist)
    proved require kept_destinations

    // Either side can break this, so both are tested.
    pallets_follow = after.pallets.all_new_values(
      before.pallets,
      pallet => (copy pallet.consignment_id, copy pallet.market_id, pallet.stage),
      ((consignment_id, market_id, stage)) => {
        id = consignment_id else return true
        after.consignments.get(id) is some(consignment) and consignment.carries(market_id, stage)
      },
    )

    consignments_lead = after.consignments.all_changes(
      before.consignments,
      (id, old_row, new_row) => rules.takes_its_pallets(after, id, old_row, new_row),
    )
    kept_together = checks.keeps_rule(
      "a pallet goes where its consignment does",
      pallets_follow and consignments_lead,
    )
    proved require kept_together

    sprays_are_filed = after.sprays.all_changes(
      before.sprays,
      (key, old_row, new_row) => rules.is_filed(after, key, old_row, new_row),
    )
    kept_sprays = checks.keeps_rule(
      "a spray is filed under its block and id, and its block and product exist",
      sprays_are_filed,
    )
    proved require kept_sprays
  }
}

fn has_new_entry(before: State, after: State, subject: Str) -> Bool {
  after.history.count_under(subject) > before.history.count_under(subject)
}

fn is_noted(before: State, after: State, consignment_id: Text?) -> Bool {
  has_new_entry(before, after, consignment_id else return true)
}

// ## Finding rows
// These are for an id that a saved row gave. For one that a user sent, ask access.stet.

pub fn State.market(self, id: Str) -> Market {
  @markets.get(id) else panic("a market is never removed")
}

pub fn State.pallet(self, id: Str) -> Pallet {
  @pallets.get(id) else panic("a pallet is never removed")
}

pub fn State.consignment(self, id: Str) -> Consignment {
  @consignments.get(id) else panic("a consignment is never removed")
}

// A consignment's pallets, each with its id.
pub fn State.pallets_in(self, consignment_id: Text) -> List<(Text, Pallet)> {
  claim facts.is_cargo(self, consignment_id, result)

  @pallets.all_with_key(it => it.consignment, consignment_id).to_list()
}

// ## What rows are called

pub fn State.market_name(self, id: Str) -> Name { @market(id).name }

pub fn State.reference_of(self, consignment_id: Str) -> Text {
  @consignment(consignment_id).reference
}

pub fn State.product_name(self, id: Str) -> Text {
  @products.get(id)?.name else panic("a product is never removed")
}

pub fn State.block_title(self, id: Str) -> Text {
  @blocks.get(id)?.title() else panic("a block is never removed")
}

pub fn State.spray_title(self, block_id: Str, spray: Spray) -> Text {
  (product, block) = (@product_name(spray.product_id), @block_title(block_id))
  "{product} on {block} on {dates.long(spray.sprayed_on)}"
}
