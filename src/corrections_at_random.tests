// Fills in a correction's form at random while others change the pallet. Whatever is saved has to
// be just what one officer made of the pallet that they saw.
import random
import test_tabs { BrowserTab, css, role }
import server/scenarios { wait }
import ./corrections
import ./dispatch
import ./main { play }
import ./packing
import ./pallet_contents { Contents }
import ./pallets
import ./records { Label }
import ./testing/export_calls { correction_of, seen_by }
import ./testing/exporter { Exporter, set_up }
import ./testing/forms { open_correction }
import ./testing/values { contents_of, date, label_of }

const titles: List<Text> = ["Riverbend · North", "Riverbend · South", "Hilltop · East"]

// Each picking is a block's position in `titles`, and a date.
data Card { label: Label, fruit: List<(Int, Text)> }

type Amendment = relabel | redate(Int) | move(Int) | remove(Int) | add

// No two labels or dates are drawn alike, so one that lands in the wrong place shows.
data Desk { firm: Exporter, rng: random.Rng, drawn: Int = 0 }

fn Desk.new_label(edit self) -> Label {
  @drawn += 1
  label_of("KP-{@drawn}")
}

fn Desk.new_picking(edit self) -> (Int, Text) {
  @drawn += 1
  day = date("2027-03-01").plus_days(-@drawn) else panic("that's near")
  (@rng.below(3), "{day}")
}

fn Desk.amend(edit self, edit card: Card) -> Amendment {
  row = @rng.below(card.fruit.size)
  amendment: Amendment = match @rng.below(6) {
    0 => :relabel
    1 => :move(row)
    2 => :add
    3..=4 if card.fruit.size > 1 => :remove(row)
    else => :redate(row)
  }

  match amendment {
    :relabel => card.label = @new_label()
    :redate(_) => card.fruit[row].1 = @new_picking().1
    :move(_) => card.fruit[row].0 = (card.fruit[row].0 + 1) % 3
    :remove(_) => _ = card.fruit.remove(row)
    :add => card.fruit.push(@new_picking())
  }

  amendment
}

fn enter(tab: BrowserTab, amendment: Amendment, card: Card) {
  match amendment {
    :relabel => tab.type("Pallet label", card.label)
    :redate(row) | :move(row) => enter_row(tab, row, card)
    :remove(row) => tab.click("Remove block {row + 1}")
    :add => {
      tab.click("Add another block or date")
      enter_row(tab, card.fruit.size - 1, card)
    }
  }
}

fn enter_row(tab: BrowserTab, row: Int, card: Card) {
  (block, day) = card.fruit[row]
  tab.type("Block {row + 1}", titles[block])
  tab.click(role(:option, name: titles[block]))
  tab.type("Block {row + 1} picked on", day)
}

fn in_form(tab: BrowserTab) -> (Text, List<Text>) {
  rows = List.filled_by(
    tab.count(css(".pick-fields")),
    i => Text("{tab.value("Block {i + 1}")} {tab.value("Block {i + 1} picked on")}"),
  )
  (tab.value("Pallet label"), rows)
}

fn Card.in_words(self) -> (Text, List<Text>) {
  (Text(@label), @fruit.map(((block, day)) => Text("{titles[block]} {day}")))
}

fn Desk.saved(self, id: Str) -> (Text, List<Text>) {
  page = @firm.pat.send(Server.pallets.one(id))
  (Text(page.label), page.fruit.map(it => Text("{it.block} {it.picked_on}")))
}

fn Desk.contents(self, card: Card) -> Contents {
  ids = [copy @firm.north, copy @firm.south, copy @firm.east]
  contents_of(card.label, card.fruit.map(it => (ids[it.0][..], it.1[..])))
}

fn Desk.correct(self, id: Str, card: Card) {
  _ = @firm.officer.send(correction_of(@firm.officer, id, @contents(card)))
}

// Changes the pallet in some way that isn't a correction.
fn Desk.move_on(edit self, id: Str) {
  (seen, page) = (seen_by(@firm.pat, id), @firm.pat.send(Server.pallets.one(id)))
  other = if page.market_id == @firm.japan { copy @firm.china } else { copy @firm.japan }
  @firm.officer.send(match (page.status, @rng.below(3)) {
    (:cleared, 0) => Server.dispatch.redirect(seen, other)
    (:cleared, 1) => Server.dispatch.ship(seen)
    (:cleared, _) => Server.corrections.decide(seen, :cancel, "Why.")
    else => Server.corrections.decide(seen, :return_to_store, "Why.")
  })
}

// Returns whether the form's correction was saved.
fn Desk.play_round(edit self, tab: BrowserTab) -> Bool {
  first = Card { label: @new_label(), fruit: [@new_picking(), @new_picking(), @new_picking()] }
  id = @firm.pat.send(Server.packing.record(@contents(first), @firm.japan))
  tab.visit("/pallets/{id}")
  open_correction(tab)
  var mine = copy first, theirs = copy first, is_overtaken = false
  while mine == first or @rng.below(3) > 0 {
    match @rng.below(7) {
      0 => {
        _ = @amend(edit theirs)
        @correct(id, theirs)
        is_overtaken = true
        if theirs != first and @rng.below(3) == 0 {
          theirs = copy first
          @correct(id, theirs)
        }
      }
      1..=2 => @move_on(id)
      else => enter(tab, @amend(edit mine), mine)
    }

    wait(2s)
    expect in_form(tab) == mine.in_words()
  }

  // Now and then, the other correction is saved while this one is on its way.
  is_raced = @rng.below(5) == 0
  if is_raced { tab.set_network(:late_request(1s)) }
  tab.click("Save correction")
  if is_raced {
    theirs.label = @new_label()
    @correct(id, theirs)
    is_overtaken = true
    tab.set_network(:ok)
  }

  wait(5s)
  if not is_overtaken {
    expect @saved(id) == mine.in_words() and tab.count(css("dialog")) == 0
    return true
  }

  for _ in 0..2 {
    tab.click("Save correction")
    wait(2s)
    expect @saved(id) == theirs.in_words()
  }

  tab.click("Start again")
  expect in_form(tab) == theirs.in_words()
  tab.click("Cancel")
  false
}

test "a correction saves just what its form showed, and only on the pallet that it began from"
    with scenarios, test_tabs {
  set_time_limit(5m)
  seed: u64 = each(1, 2)
  play(() => {
    var desk = Desk { firm: set_up(), rng: random.new(seed) }
    tab = desk.firm.officer.open_tab("/pallets")
    var outcomes = Set<Bool>()
    for _ in 0..12 { outcomes.add(desk.play_round(tab)) }
    expect outcomes.size == 2
  })
}
