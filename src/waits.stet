// The table of waits, which has a column for each market and a row for each product.
import calls { Edit }
import server/backend { Tx, User }
import ./access
import ./alert_pallets
import ./alerts
import ./facts
import ./history
import ./names
import ./records { Days, Market, Name, Product }
import ./state { State, waits_subject }

pub type Axis = market | product

// In a market's sheet, `id` is a product's. In a product's sheet, it's a market's.
pub data Wait { key id: Text, days: Days? }

// A column or a row of the table, as the officer edits it.
pub data Sheet { name: Name, waits: List<Wait> }

pub data Listed { key id: Text, sheet: Sheet }
pub data WaitTable { markets: List<Listed>, products: List<Listed> }

export query whole_table(_user: User, db: State) -> WaitTable {
  WaitTable { markets: listed(db, :market), products: listed(db, :product) }
}

export query changes(_user: User, db: State) -> List<history.Line> {
  history.newest_first(db, waits_subject)
}

// Returns the id of the new market or product, whose waits are all blank.
export mutation add(user: User, edit db: State, edit tx: Tx, axis: Axis, name: Name) -> Text {
  access.permit(user, :manage)
  id = tx.new_id()
  check_name_is_free(db, axis, id, name)
  match axis {
    :market => db.markets.insert(id, Market { name })
    :product => db.products.insert(id, Product { name })
  }

  history.add(edit db, edit tx, waits_subject, "Added the {axis.name} {name}.")
  id
}

export mutation update(
  user: User,
  edit db: State,
  edit tx: Tx,
  axis: Axis,
  id: Text,
  change: Edit<Sheet>,
) -> Sheet {
  // A pallet that this puts on the hold list is in an alert, which has no other pallets.
  claim if succeeds {
    every pallet_id: Text {
      if is_newly_listed(old db, db, user, pallet_id) {
        any alerts.add(_, _, alerted, _) returned _ {
          every other: Text {
            alerted.has(other) == is_newly_listed(old db, db, user, other)
          }
        }
      }
    }
  }

  claim alerts.add.calls.size <= 1

  access.permit(user, :manage)
  before = sheet_of(db, axis, id)
  wanted = change.over(before)
  if wanted == before { return before }
  if wanted.waits.map(wait => copy wait.id) != before.waits.map(wait => copy wait.id) {
    fail calls.invalid("The markets or products have changed. Close this form and try again.")
  }

  check_name_is_free(db, axis, id, wanted.name)
  held_before = alert_pallets.on_hold_list(db, user)
  save(edit db, axis, id, wanted)
  description = describe_change(db, axis, before, wanted)
  history.add(edit db, edit tx, waits_subject, description)
  added = alert_pallets.on_hold_list(db, user).into_list().filter(it => not held_before.has(it))
  alerts.add(db, edit tx, added, :changed_waits(description))
  wanted
}

spec fn is_newly_listed(before: State, after: State, user: User, id: Text) -> Bool {
  facts.hold_list_has_id(after, user, id) and not facts.hold_list_has_id(before, user, id)
}

table across(axis: Axis) -> Axis {
  :market  => :product
  :product => :market
}

fn ids(db: State, axis: Axis) -> List<Text> {
  match axis {
    :market => db.markets.all().keys()
    :product => db.products.all().keys()
  }
}

fn name_of(db: State, axis: Axis, id: Str) -> Name {
  match axis {
    :market => db.markets.get(id)?.name else fail calls.not_found()
    :product => db.products.get(id)?.name else fail calls.not_found()
  }
}

// Returns the market's id and the product's, for one wait in a sheet.
fn cell(axis: Axis, sheet_id: Text, wait_id: Text) -> (Text, Text) {
  if axis is :market { (sheet_id, wait_id) } else { (wait_id, sheet_id) }
}

fn listed(db: State, axis: Axis) -> List<Listed> {
  ids(db, axis).map(id => Listed { id, sheet: sheet_of(db, axis, id) })
}

fn sheet_of(db: State, axis: Axis, id: Text) -> Sheet {
  waits = ids(db, across(axis)).map(wait_id => {
    (market_id, product_id) = cell(axis, id, wait_id)
    Wait { id: wait_id, days: db.markets.get(market_id)?.wait_for(product_id) }
  })

  Sheet { name: name_of(db, axis, id), waits }
}

fn check_name_is_free(db: State, axis: Axis, id: Str, name: Str) {
  wanted = names.key(name)
  if ids(db, axis).any(other => other != id and names.key(name_of(db, axis, other)) == wanted) {
    fail calls.invalid("There's already a {axis.name} with that name.", field: "name")
  }
}

fn save(edit db: State, axis: Axis, id: Text, sheet: Sheet) {
  match axis {
    :market => _ = db.markets.update(id, market => { market.name = sheet.name })
    :product => db.products.put(id, Product { name: sheet.name })
  }

  for wait in sheet.waits {
    (market_id, product_id) = cell(axis, id, wait.id)
    _ = db.markets.update(market_id, market => market.set_wait(product_id, wait.days))
  }
}

fn describe_change(db: State, axis: Axis, before: Sheet, after: Sheet) -> Text {
  require before.waits.size == after.waits.size

  var parts = List<Text>()
  if before.name != after.name { parts.push("renamed from {before.name}") }
  for i, wait in after.waits {
    was = before.waits[i].days
    if was == wait.days { continue }
    parts.push("{name_of(db, across(axis), wait.id)} from {in_words(was)} to {in_words(wait.days)}")
  }

  "{after.name}: {parts.join("; ")}."
}

fn in_words(wait: Days?) -> Text { wait?.with_noun("day", "days") else "not set" }
