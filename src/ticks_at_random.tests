// Ticks pallets at random, in lists that others' saves then change in every way. The step that
// follows has to take just the ticked pallets, or name those that it can't.
import random
import test_tabs { BrowserTab, css }
import server/scenarios { wait }
import ./blocks
import ./booking
import ./corrections
import ./dispatch
import ./main { play }
import ./pallets
import ./records { Label, Name }
import ./testing/export_calls {
  correction_of, loading_of, recording, seen_by, spraying, unloading_of,
}
import ./testing/values { contents_of, hayward, label_of, southern_star }
import ./testing/wharf { Wharf, set_up_wharf }

table Step | verb: Str {
  load     | "Load"
  ship     | "Ship"
  unload   | "Unload"
}

// What someone else does to a pallet.
type Mishap = sprayed | relabelled | redirected | shipped | cancelled | loaded | unloaded

// A pallet, which has a block of its own. `first_label` is the one that it's ticked under.
data Lot { id: Text, block: Text, first_label: Label, label: Label, mishap: Mishap? = none }

data Shed { wharf: Wharf, rng: random.Rng, labels: Int = 0 }

// No label is a part of another.
fn Shed.new_label(edit self, prefix: Str) -> Label {
  @labels += 1
  label_of("{prefix}-{@labels.zero_pad(3)}")
}

fn Shed.new_lot(edit self) -> Lot {
  (firm, label) = (copy @wharf.firm, @new_label("first"))
  name = Name.of("{@labels}") else panic("that's a valid name")
  block = firm.officer.send(Server.blocks.add(hayward("Totara", name, firm.gina_id)))
  id = firm.pat.send(recording(label, firm.japan, [(block, "2027-02-25")]))
  Lot { id, block, first_label: label, label }
}

fn Shed.meddle(edit self, edit lot: Lot, step: Step, load_id: Str) {
  (firm, seen) = (copy @wharf.firm, seen_by(@wharf.firm.pat, lot.id))
  mishaps: List<Mishap> = if step is :unload {
    [:sprayed, :relabelled, :unloaded]
  } else {
    [:sprayed, :relabelled, :redirected, :shipped, :cancelled, :loaded]
  }

  mishap = mishaps[@rng.below(mishaps.size)]
  lot.mishap = mishap
  match mishap {
    :sprayed => _ = firm.gina.send(spraying(lot.block, firm.copper, "2027-02-15"))
    :relabelled => {
      lot.label = @new_label("second")
      contents = contents_of(lot.label, [(lot.block, "2027-02-25")])
      _ = firm.officer.send(correction_of(firm.officer, lot.id, contents))
    }
    :redirected => firm.officer.send(Server.dispatch.redirect(seen, firm.china))
    :shipped => firm.officer.send(Server.dispatch.ship(seen))
    :cancelled => firm.officer.send(Server.corrections.decide(seen, :cancel, "Why."))
    :loaded => firm.officer.send(loading_of(@wharf.c2, firm.china, lot.label))
    :unloaded => firm.officer.send(unloading_of(load_id, lot.label))
  }
}

table stops(step: Step, mishap: Mishap) -> Bool {
  :ship   | _                          => true
  :load   | :relabelled or :redirected => false
  :load   | _                          => true
  :unload | :unloaded                  => true
  :unload | _                          => false
}

fn Shed.has_taken(self, step: Step, lot: Lot, load_id: Str) -> Bool {
  page = @wharf.firm.pat.send(Server.pallets.one(lot.id))
  match step {
    :load => page.passage?.id == load_id
    :ship => page.status is :shipped and lot.mishap != :shipped
    :unload => page.passage is none and lot.mishap != :unloaded
  }
}

// The five newest pallets fill the first page of each.
const lists: List<Text> = [
  "/pallets?page_size=5",
  "/pallets?page_size=5&filter=status:cleared",
  "/pallets?page_size=5&filter=market:Japan",
  "/pallets?page_size=5&search=first",
]

// Returns whether every ticked pallet could be taken.
fn Shed.play_round(edit self, step: Step) -> Bool {
  var lots = List<Lot>()
  for _ in 0..5 { lots.push(@new_lot()) }
  (firm, reference) = (copy @wharf.firm, @new_label("C"))
  load_id = firm.pat.send(Server.booking.open(southern_star(reference, firm.japan)))
  if step is :unload {
    firm.pat.send(loading_of(load_id, firm.japan, lots.map(it => Text(it.label)).join(" ")))
  }

  address = if step is :unload {
    Text("/consignments/{load_id}")
  } else {
    copy lists[@rng.below(4)]
  }

  tab = firm.pat.open_tab(address)
  if step is :unload {
    tab.type(css("input[type=search]"), ["", "first", "cleared"][@rng.below(3)])
    wait(1s)
  }

  ticked = Set.of([@rng.below(5), @rng.below(5), @rng.below(5)]).into_list()
  for at in ticked { tab.click("Select {lots[at].label}") }
  button: Text = "{step.verb} {ticked.size} selected"
  is_early = step is not :unload and @rng.below(2) == 0
  if is_early { ask(tab, step, button, reference) }

  for edit lot in lots {
    match @rng.below(5) {
      0 => _ = @new_lot()
      1..=2 => @meddle(edit lot, step, load_id)
      else => continue
    }

    wait(2s)
    expect tab.count(css("button", text: button)) == 1
    expect tab.count(css("dialog")) == if is_early { 1 } else { 0 }
  }

  if not is_early { ask(tab, step, button, reference) }
  if step is not :unload { tab.click(step.verb) }
  wait(2s)

  stopped = ticked.filter(at => lots[at].mishap is some(mishap) and stops(step, mishap))
  refusals = tab.texts(css("[role=alert], [data-kind=error]")).join(" ")
  for at, lot in lots {
    is_due = ticked.has(at) and if step is :ship { not stopped.has(at) } else { stopped.is_empty() }
    expect @has_taken(step, lot, load_id) == is_due
    expect refusals.contains(lot.first_label) == stopped.has(at)
  }

  tab.close()
  stopped.is_empty()
}

fn ask(tab: BrowserTab, step: Step, button: Str, reference: Str) {
  tab.click(button)
  if step is :load {
    tab.type("Load into", reference)
    tab.click("{reference}, for Japan")
  }
}

test "a step takes just the pallets that were ticked, whatever others save meanwhile"
    with scenarios, test_tabs {
  set_time_limit(5m)
  step = each(Step.all)
  play(() => {
    var shed = Shed { wharf: set_up_wharf(), rng: random.new(u64(Int(step))) }
    var outcomes = Set<Bool>()
    for _ in 0..16 { outcomes.add(shed.play_round(step)) }
    expect outcomes.size == 2
  })
}
