// Sends each form in which one choice is found by typing, with all sorts of text in that field.
// Only an option's whole name may save anything, and any other text gets one message, under it.
import random
import test_tabs { BrowserTab, css }
import unicode
import server/scenarios
import ./blocks
import ./main { play }
import ./testing/forms { expect_only_under_search, messages }
import ./testing/wharf { Wharf, set_up_wharf }

// Give any new field of this kind a row. "Blocks sprayed" takes several, and is in sprays.tests.
table Search | label: Str  | option: Str               | button: Str {
  load       | "Load into" | "C-2, for China"          | "Load"
  grower     | "Grown by"  | "hemi (hemi@example.com)" | "Add block"
  block      | "Block 1"   | "Hilltop · East"          | "Record pallet"
}

// Fills in every other field.
fn open_form(wharf: Wharf, search: Search) -> BrowserTab {
  tab = wharf.firm.officer.open_tab(match search {
    :load => "/pallets"
    :grower => "/blocks"
    :block => "/pallets/new"
  })

  match search {
    :load => {
      tab.click("Select KP-2")
      tab.click("Load 1 selected")
    }
    :grower => {
      tab.click("Add a block")
      tab.type("Orchard", "Hilltop")
      tab.type("Block name", "West")
      tab.type("Kiwifruit variety", "Gold")
    }
    :block => {
      tab.type("Pallet label", "KP-3")
      tab.type("Block 1 picked on", "2027-02-25")
      tab.type("Headed for", "Japan")
    }
  }

  tab
}

// The pallets in C-1 and in C-2, Hemi's blocks, and all the pallets.
fn counts(wharf: Wharf) -> List<Int> {
  [
    wharf.labels(wharf.c1).size,
    wharf.labels(wharf.c2).size,
    wharf.firm.hemi.send(Server.blocks.choices()).size,
    wharf.firm.pat.open_tab("/pallets").count(css("tbody tr")),
  ]
}

// Text that could be taken for a choice: parts of a name, ids, and JSON with and without them.
fn pieces(wharf: Wharf, search: Search) -> List<Text> {
  firm = copy wharf.firm
  target = "\{\"id\":\"{wharf.c2}\",\"market_id\":\"{firm.china}\"}"
  blanks: List<Text> = ["", " ", "\u{a0}"]
  json: List<Text> = ["12", "null", "true", "\{}", "[]", "\"", "\\", target]
  ids: List<Text> = [wharf.c2, "{wharf.c2} {firm.china}", firm.hemi_id, firm.east]
  near: List<Text> = [search.option.first_bytes(3), "{search.option}x", "Kōwhai 🥝", "<b>"]
  blanks + json + ids + near
}

test "a search that has no choice gets one message and saves nothing, whatever is typed"
    with scenarios, test_tabs {
  set_time_limit(5m)
  search = each(Search.all)
  play(() => {
    wharf = set_up_wharf()
    tab = open_form(wharf, search)
    var rng = random.new(u64(Int(search)))
    singles = pieces(wharf, search)
    var texts = copy singles
    for _ in 0..20 {
      texts.push(List.filled_by(3, _ => copy singles[rng.below(singles.size)]).join(""))
    }

    rng.shuffle(edit texts)
    for typed in texts {
      // An earlier choice clears the last message, and mustn't outlive its name in the field.
      if rng.below(3) == 0 {
        tab.type(search.label, search.option.first_bytes(3))
        tab.click(search.option)
        expect messages(tab) == []
      }

      tab.type(search.label, "")
      if rng.below(2) == 0 { tab.type(search.label, typed) } else { tab.paste(search.label, typed) }
      if rng.below(2) == 0 { tab.press("enter") } else { tab.click(search.button) }
      is_blank = unicode.trim(typed).is_empty()
      expect_only_under_search(
        tab,
        if is_blank { "This is required." } else { "Choose one of the options." },
      )
    }

    expect counts(wharf) == [0, 0, 1, 2]

    tab.type(search.label, search.option.upper_ascii())
    expect messages(tab) == []
    tab.click(search.button)
    expect counts(wharf) == match search {
      :load => [0, 1, 1, 2]
      :grower => [0, 0, 2, 2]
      :block => [0, 0, 1, 3]
    }
  })
}
