// Pallets that are ticked in a list, while other people's saves change that list.
import calls { Edit }
import test_tabs { BrowserTab, css }
import extra/data_table { Query }
import server/scenarios { wait }
import ./main { play }
import ./pallet_list
import ./records { Label }
import ./waits { Sheet }
import ./testing/export_calls { loading_of, recording, spraying, unloading_of }
import ./testing/exporter { report_copper }
import ./testing/values { label_of }
import ./testing/wharf { Wharf, set_up_wharf }

fn kp(number: Int) -> Label { label_of("KP-{number}") }

fn first_labels(count: Size) -> List<Text> { List.filled_by(count, i => Text(kp(i + 1))) }

// Records pallets like KP-2.
fn Wharf.record(self, first: Int, last: Int) {
  for number in first..=last {
    _ = @firm.officer.send(recording(kp(number), @firm.japan, [(@firm.east, "2027-02-25")]))
  }
}

fn Wharf.shipped(self) -> List<Text> {
  query = Query { filter: "status:shipped", sort: "label", page_size: 100 }
  @firm.pat.send(Server.pallet_list.page(query)).rows.map(it => copy it.label)
}

fn choose_c1(tab: BrowserTab, count: Int) {
  tab.click("Load {count} selected")
  tab.type("Load into", "C-1")
  tab.click("C-1, for Japan")
}

test "a ticked pallet is loaded even if a new one pushes it off the page"
    with scenarios, test_tabs {
  set_time_limit(3m)
  count: Size = each(25, 1)
  play(() => {
    wharf = set_up_wharf()
    wharf.record(3, 25)
    tab = wharf.firm.pat.open_tab("/pallets")
    tab.click(if count == 1 { "Select KP-1" } else { "Select all rows shown" })
    choose_c1(tab, count)
    wharf.record(26, 26)
    wait(2s)
    tab.click("Load")
    expect wharf.labels(wharf.c1) == first_labels(count)
    expect tab.count(css("tbody tr")) == 25 and tab.count(css("tbody input:checked")) == 0
  })
}

test "a ticked pallet is shipped even if a new one pushes it off the page"
    with scenarios, test_tabs {
  set_time_limit(3m)
  play(() => {
    wharf = set_up_wharf()
    wharf.record(3, 25)
    tab = wharf.firm.pat.open_tab("/pallets")
    tab.click("Select all rows shown")
    wharf.record(26, 26)
    wait(2s)
    tab.click("Ship 25 selected")
    tab.click("Ship")
    wait(2s)
    expect wharf.shipped() == first_labels(25)
  })
}

test "a ticked pallet that a late spray takes out of the filter is refused by name"
    with scenarios, test_tabs {
  is_loading = each(true, false)
  play(() => {
    wharf = set_up_wharf()
    tab = wharf.firm.pat.open_tab("/pallets?filter=status:cleared")
    tab.click("Select all rows shown")
    if is_loading { choose_c1(tab, 2) }
    report_copper(wharf.firm)
    wait(2s)
    if not is_loading { tab.click("Ship 2 selected") }
    tab.click(if is_loading { "Load" } else { "Ship" })
    expect wharf.labels(wharf.c1) == []
    expect wharf.shipped() == if is_loading { [] } else { ["KP-2"] }
    expect tab.is_visible(
      "KP-1 isn't cleared for Japan, because of Copper on Riverbend · North on 15 Feb 2027."
    )
  })
}

test "nothing is unloaded if someone else has unloaded a ticked pallet" with scenarios, test_tabs {
  play(() => {
    wharf = set_up_wharf()
    wharf.firm.pat.send(loading_of(wharf.c1, wharf.firm.japan, "KP-1 KP-2"))
    tab = wharf.firm.pat.open_tab("/consignments/{wharf.c1}")
    tab.click("Select all rows shown")
    wharf.firm.officer.send(unloading_of(wharf.c1, "KP-1"))
    wait(2s)
    tab.click("Unload 2 selected")
    expect tab.is_visible("KP-1 isn't in C-1.") and wharf.labels(wharf.c1) == ["KP-2"]
  })
}

test "ticks outlast a page that others' saves empty, but not the packer's own paging"
    with scenarios, test_tabs {
  play(() => {
    wharf = set_up_wharf()
    wharf.record(3, 26)
    tab = wharf.firm.pat.open_tab("/pallets?filter=status:cleared")
    tab.click("Select KP-2")
    tab.click("Next page")
    expect tab.texts(css("tbody .row-link")) == ["KP-1"] and tab.count(css("tbody tr")) == 1
    expect not tab.is_visible("Load 1 selected")

    tab.click("Select KP-1")
    choose_c1(tab, 1)
    report_copper(wharf.firm)
    wait(2s)
    expect tab.count(css("dialog")) == 1
    tab.click("Cancel")
    expect tab.texts(css("tbody tr")).last() == "KP-1 Moved out of this list"
    tab.click("Select KP-1")
    expect not tab.is_visible("KP-1") and not tab.is_visible("Load 1 selected")
  })
}

test "a ticked pallet shows its present status, and stays ticked when its consignment departs"
    with scenarios, test_tabs {
  play(() => {
    wharf = set_up_wharf()
    wharf.firm.pat.send(loading_of(wharf.c1, wharf.firm.japan, "KP-1 KP-2"))
    tab = wharf.firm.pat.open_tab("/consignments/{wharf.c1}")
    tab.click("Select all rows shown")
    wharf.firm.officer.send(wharf.departure_of(wharf.c1))
    wait(2s)
    expect tab.texts(css("tbody tr")) == ["KP-1 Shipped", "KP-2 Shipped"]
    tab.click("Unload 2 selected")
    expect tab.is_visible("C-1 has already departed.")
    tab.click("Clear selection")
    expect tab.count(css("tbody input")) == 0
  })
}

test "shipping names every pallet that's refused, however many there are"
    with scenarios, test_tabs {
  set_time_limit(3m)
  play(() => {
    wharf = set_up_wharf()
    wharf.record(3, 25)
    tab = wharf.firm.pat.open_tab("/pallets?filter=status:cleared")
    tab.click("Select all rows shown")
    _ = wharf.firm.hemi.send(spraying(wharf.firm.east, wharf.firm.copper, "2027-02-15"))
    wait(2s)
    tab.click("Ship 25 selected")
    tab.click("Ship")
    wait(20s)
    expect wharf.shipped() == ["KP-1"]
    expect first_labels(25).filter(it => not tab.screen().contains("{it} isn't cleared"))
      == ["KP-1"]
  })
}

test "ticks outlast the renaming of the market that the list is filtered to"
    with scenarios, test_tabs {
  play(() => {
    wharf = set_up_wharf()
    tab = wharf.firm.pat.open_tab("/pallets?filter=market:Japan")
    tab.click("Select all rows shown")
    choose_c1(tab, 2)
    seen = copy wharf.firm.officer.send(Server.waits.whole_table()).markets[0].sheet
    renaming = Edit.of(seen, Sheet { ..seen, name: "Nippon" })
    _ = wharf.firm.officer.send(Server.waits.update(:market, wharf.firm.japan, renaming))
    wait(2s)
    expect tab.texts(css("tbody tr"))
      == ["KP-2 Moved out of this list", "KP-1 Moved out of this list"]
    expect tab.is_visible("2 of 2 selected") and not tab.is_visible("No results")
    tab.click("Load")
    expect wharf.labels(wharf.c1) == ["KP-1", "KP-2"]
  })
}
