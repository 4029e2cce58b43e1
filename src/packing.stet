// Recording a new pallet, and the queries that fill its form.
import calls
import server/backend { Tx, User }
import ../share/form_choices { Choice }
import ./access
import ./calendar
import ./facts
import ./history
import ./ledger { Ledger, Verdict }
import ./pallet_contents { Contents, PickEntry }
import ./pallet_rules
import ./records { Pallet, Picks, Stamp }
import ./state { State }

export query markets(user: User, db: State) -> List<Choice> {
  access.permit(user, :pack)
  db.markets.all().to_map().map((id, market) => Choice { id, name: market.name })
}

// What the form for a new pallet starts with.
pub data Template { picks: List<PickEntry> = [], market_id: Text = "" }

export query template(user: User, db: State, like: Text?) -> Template {
  access.permit(user, :pack)
  pallet = access.pallet(db, user, like else return Template {})
  Template { picks: pallet_contents.of(pallet).picks, market_id: pallet.market_id }
}

// The markets that would be open to a pallet of this fruit.
export query preview(user: User, db: State, picks: Picks) -> List<Verdict> {
  claim succeeds == (facts.is_staff(user) and pallet_rules.has_blocks(db, picks))
  claim if succeeds { facts.are_verdicts(db, user, result, picks) }

  access.permit(user, :pack)
  for i, pick in picks { pallet_contents.check_block_exists(db, pick.block_id, i) }
  Ledger(db, user).verdicts(db, picks)
}

// A pallet that isn't cleared is recorded all the same, since it exists and has to be held.
export mutation record(
  user: User,
  edit db: State,
  edit tx: Tx,
  entered: Contents,
  market_id: Text,
) -> Text {
  claim if succeeds {
    db.pallets.row(result) is some(saved)
      and saved.label == entered.label
      and saved.market_id == market_id
      and pallet_contents.are_as_entered(saved.picks, entered.picks)
  }

  access.permit(user, :pack)
  pallet = new_pallet(db, entered, market_id, history.stamp(tx))
  id = tx.new_id()
  pallet_contents.check_label_is_free(db, id, entered.label)
  history.add(edit db, edit tx, id, first_entry(db, pallet))
  db.pallets.insert(id, pallet)
  id
}

pub fn new_pallet(db: State, entered: Contents, market_id: Text, recorded: Stamp) -> Pallet {
  claim if succeeds {
    pallet_rules.keeps_origin(none, result, recorded)
      and result.stage is :in_store
      and result.consignment_id is none
      and db.markets.has(result.market_id)
      and pallet_rules.has_blocks(db, result.picks)
      and pallet_rules.are_picked_by(result.picks, calendar.day_of(recorded.at))
      and pallet_rules.are_under_a_year_old(result.picks, calendar.day_of(recorded.at))
  }

  if not db.markets.has(market_id) { fail calls.invalid("Choose a market.", field: "market_id") }
  picks = pallet_contents.checked_picks(db, entered.picks, calendar.day_of(recorded.at))
  Pallet { label: entered.label, picks, market_id, recorded }
}

pub fn first_entry(db: State, pallet: Pallet) -> Text {
  market = db.market_name(pallet.market_id)
  "Recorded as {pallet.label} for {market}, with {pallet_contents.describe(db, pallet.picks)}."
}
