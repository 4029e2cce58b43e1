// What the dialog that loads ticked pallets says, with a consignment chosen and without.
import test_tabs { BrowserTab, css }
import server/scenarios { wait }
import ./main { play }
import ./testing/export_calls { loading_of }
import ./testing/forms { expect_only_under_search, messages }
import ./testing/wharf { Wharf, set_up_wharf }
import ./waits

const required = "This is required."
const not_an_option = "Choose one of the options."

fn tick_both(wharf: Wharf) -> BrowserTab {
  tab = wharf.firm.pat.open_tab("/pallets")
  tab.click("Select all rows shown")
  tab
}

fn open_dialog(wharf: Wharf) -> BrowserTab {
  tab = tick_both(wharf)
  tab.click("Load 2 selected")
  tab
}

fn pick(tab: BrowserTab, typed: Str, option: Str) {
  tab.type("Load into", typed)
  tab.click(option)
}

fn expect_stopped(wharf: Wharf, tab: BrowserTab, message: Text) {
  expect_only_under_search(tab, message)
  expect wharf.labels(wharf.c1) == [] and wharf.labels(wharf.c2) == []
  expect tab.texts(css("dialog h2")) == ["Load 2 pallets"]
  expect tab.count(css("tbody input:checked")) == 2
}

// C-1 has been chosen. An officer changes its market, and then Load is pressed.
fn expect_new_market_refused(wharf: Wharf, tab: BrowserTab) {
  wharf.edit_as(wharf.firm.officer, wharf.c1, it => { it.market_id = wharf.firm.china })
  wait(2s)
  tab.click("Load")
  expect messages(tab) == ["C-1 is now for China, so nothing was loaded."]
  expect wharf.labels(wharf.c1) == []
}

test "Enter after a reference asks for an option, and picking one clears that"
    with scenarios, test_tabs {
  play(() => {
    wharf = set_up_wharf()
    tab = open_dialog(wharf)
    tab.type("Load into", "C-1")
    tab.press("enter")
    expect_stopped(wharf, tab, not_an_option)

    pick(tab, "C-2", "C-2, for China")
    expect messages(tab) == []
    tab.click("Load")
    expect tab.is_visible("Loaded 2 pallets.") and wharf.labels(wharf.c2) == ["KP-1", "KP-2"]
  })
}

test "Load asks for an option if what's typed isn't one" with scenarios, test_tabs {
  set_time_limit(2m)
  typed = each("C-1", "C", "C-9", "12", "\{}")
  play(() => {
    wharf = set_up_wharf()
    tab = open_dialog(wharf)
    tab.type("Load into", typed)
    tab.click("Load")
    expect_stopped(wharf, tab, not_an_option)
  })
}

test "a blank field is only said to be required, until an option is picked"
    with scenarios, test_tabs {
  play(() => {
    wharf = set_up_wharf()
    tab = open_dialog(wharf)
    tab.click("Load")
    expect_stopped(wharf, tab, required)
    tab.type("Load into", " ")
    tab.click("Load")
    expect_stopped(wharf, tab, required)

    pick(tab, "C-1", "C-1, for Japan")
    expect messages(tab) == []
    tab.click("Load")
    expect wharf.labels(wharf.c1) == ["KP-1", "KP-2"]
  })
}

test "typing over a choice takes it back" with scenarios, test_tabs {
  play(() => {
    wharf = set_up_wharf()
    tab = open_dialog(wharf)
    pick(tab, "C-1", "C-1, for Japan")
    tab.type("Load into", "C-2")
    tab.click("Load")
    expect_stopped(wharf, tab, not_an_option)
  })
}

test "typing an option's whole name chooses it, whatever its capitals" with scenarios, test_tabs {
  play(() => {
    wharf = set_up_wharf()
    tab = open_dialog(wharf)
    tab.type("Load into", "c-1, for japan")
    tab.click("Load")
    expect wharf.labels(wharf.c1) == ["KP-1", "KP-2"]
  })
}

test "with none being loaded, Load adds only that the field is required" with scenarios, test_tabs {
  play(() => {
    wharf = set_up_wharf()
    firm = copy wharf.firm
    firm.pat.send(loading_of(wharf.c1, firm.japan, "KP-1"))
    firm.pat.send(loading_of(wharf.c2, firm.china, "KP-2"))
    for id in [wharf.c1, wharf.c2] { firm.pat.send(wharf.departure_of(id)) }
    tab = firm.pat.open_tab("/pallets")
    tab.click("Select KP-1")
    tab.click("Load 1 selected")
    warning = "None is being loaded. Open one under Consignments first."
    expect tab.is_visible(warning) and messages(tab) == []

    tab.click("Load")
    expect tab.is_visible(warning)
    expect_only_under_search(tab, required)
  })
}

test "a choice whose market has changed gets only the refusal" with scenarios, test_tabs {
  play(() => {
    wharf = set_up_wharf()
    tab = open_dialog(wharf)
    pick(tab, "C-1", "C-1, for Japan")
    expect_new_market_refused(wharf, tab)
  })
}

test "a whole name stays chosen if it's typed with accented capitals" with scenarios, test_tabs {
  play(() => {
    wharf = set_up_wharf()
    turkey = wharf.firm.officer.send(Server.waits.add(:market, "Türkiye"))
    wharf.edit_as(wharf.firm.officer, wharf.c1, it => { it.market_id = turkey })
    tab = open_dialog(wharf)
    tab.type("Load into", "C-1, FOR TÜRKIYE")
    expect_new_market_refused(wharf, tab)
  })
}

// The dialog opens at once, and then asks which consignments there are. After 30 seconds with no
// answer, the page says that it's out of date.
test "if the consignments haven't come, the dialog's one message is still under the field"
    with scenarios, test_tabs {
  set_time_limit(2m)
  (outage, typed) = (each(1m, 1s), each("", "C-1"))
  play(() => {
    wharf = set_up_wharf()
    tab = tick_both(wharf)
    tab.set_network(:offline)
    tab.click("Load 2 selected")
    wait(outage)
    if not typed.is_empty() { tab.type("Load into", typed) }
    tab.click("Load")
    message = if typed.is_empty() { required } else { not_an_option }
    expect tab.texts(css("dialog .field-error, dialog .form-error")) == [message]
    expect tab.texts(css(".picker > .field-error")) == [message]
    expect not tab.has_text(css("dialog"), "None is being loaded")

    tab.set_network(:ok)
    wait(40s)
    expect wharf.labels(wharf.c1) == []
    pick(tab, "C-1", "C-1, for Japan")
    expect messages(tab) == []
    tab.click("Load")
    expect wharf.labels(wharf.c1) == ["KP-1", "KP-2"]
  })
}

test "a whole name that's typed before the consignments come is chosen when they do"
    with scenarios, test_tabs {
  play(() => {
    wharf = set_up_wharf()
    tab = tick_both(wharf)
    tab.set_network(:offline)
    tab.click("Load 2 selected")
    tab.type("Load into", "C-1, for Japan")
    tab.set_network(:ok)
    wait(40s)
    expect_new_market_refused(wharf, tab)
  })
}
