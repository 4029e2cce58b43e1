import tasks
import test_tabs { css, role }
import server/scenarios { wait }
import ./corrections
import ./dispatch
import ./holds
import ./main { play }
import ./testing/export_calls { loading_of, recording, seen_by, spraying, unloading_of }
import ./testing/exporter { report_copper, status_of }
import ./testing/values { contents_of }
import ./testing/wharf { set_up_wharf }

test "a loaded pallet heads for the consignment's market, and doesn't move by itself"
    with scenarios {
  play(() => {
    wharf = set_up_wharf()
    (firm, kp1) = (copy wharf.firm, copy wharf.kp1)
    firm.pat.send(loading_of(wharf.c2, wharf.firm.china, "KP-1 KP-2"))
    expect wharf.markets() == ["China", "China"]

    for call in [
      loading_of(wharf.c1, wharf.firm.japan, "KP-1"),
      loading_of(wharf.c2, wharf.firm.china, "KP-1"),
      Server.dispatch.ship(seen_by(firm.pat, kp1)),
      Server.dispatch.redirect(seen_by(firm.pat, kp1), firm.japan),
      Server.corrections.decide(seen_by(firm.pat, kp1), :cancel, "Broken down."),
    ] {
      expect firm.officer.send(call) fails e and e.message == "KP-1 is loaded in C-2."
    }

    expect wharf.edit_as(firm.pat, wharf.c2, it => { it.market_id = firm.japan }) fails e
      and e.message == "Unload its pallets before you change its market."

    firm.pat.send(unloading_of(wharf.c2, "KP-1"))
    firm.pat.send(Server.dispatch.ship(seen_by(firm.pat, kp1)))
    expect wharf.pallet_history(kp1)[..3] == [
      "Shipped to China.",
      "Unloaded from C-2.",
      "Loaded into C-2, and redirected from Japan to China.",
    ]
    expect wharf.history(wharf.c2)[..2] == ["Unloaded KP-1.", "Loaded KP-1, KP-2."]
  })
}

test "a loading's history speaks of a redirection only where the market changes" with scenarios {
  play(() => {
    wharf = set_up_wharf()
    firm = copy wharf.firm
    firm.pat.send(Server.dispatch.redirect(seen_by(firm.pat, wharf.kp1), firm.china))
    firm.pat.send(loading_of(wharf.c2, firm.china, "KP-1 KP-2"))
    expect wharf.pallet_history(wharf.kp1) == [
      "Loaded into C-2.",
      "Redirected from Japan to China.",
      "Recorded as KP-1 for Japan, with Riverbend · North picked 25 Feb 2027.",
    ]
    expect wharf.pallet_history(wharf.kp2) == [
      "Loaded into C-2, and redirected from Japan to China.",
      "Recorded as KP-2 for Japan, with Hilltop · East picked 25 Feb 2027.",
    ]
  })
}

test "pallets are loaded by label all or none, and unloaded by ticking" with scenarios, test_tabs {
  play(() => {
    wharf = set_up_wharf()
    report_copper(wharf.firm)
    tab = wharf.firm.pat.open_tab("/consignments/{wharf.c1}")
    tab.type("Labels to load", "KP-1\nKP-2")
    tab.click("Load")
    expect tab.is_visible(
      "KP-1 isn't cleared for Japan, because of Copper on Riverbend · North on 15 Feb 2027."
    )
    expect tab.is_visible("There are no pallets in it.")

    tab.visit("/consignments/{wharf.c2}")
    tab.type("Labels to load", " kp1, KP-2,KP-1 ")
    tab.click("Load")
    expect tab.texts(css("tbody tr")) == ["KP-1 Cleared", "KP-2 Cleared"]
    expect tab.texts(css(".open-markets")) == ["China"] and tab.value("Labels to load") == ""
    expect wharf.firm.pat.send(Server.holds.count()) == 0
    expect wharf.pallet_history(wharf.kp1)[0]
      == "Loaded into C-2, and redirected from Japan, where it was on hold, to China."

    tab.click(css("tbody tr:first-child input"))
    tab.click("Unload 1 selected")
    expect tab.texts(css("tbody tr")) == ["KP-2 Cleared"]
    expect tab.texts(css(".open-markets")) == ["Japan China EU"]
  })
}

test "pallets are loaded by ticking them in the list" with scenarios, test_tabs {
  play(() => {
    wharf = set_up_wharf()
    report_copper(wharf.firm)
    tab = wharf.firm.officer.open_tab("/pallets")
    tab.click(css("thead input"))
    tab.click("Load 2 selected")
    tab.type("Load into", "japan")
    tab.click("C-1, for Japan")
    tab.click("Load")
    expect tab.has_text(css("dialog"), "KP-1 isn't cleared for Japan")
    tab.type("Load into", "c-2")
    tab.click("C-2, for China")
    tab.click("Load")
    expect tab.is_visible("Loaded 2 pallets.") and not tab.is_visible("Load 2 selected")
    expect tab.texts(css(".destination")) == ["China In C-2", "China In C-2"]

    tab.click("KP-1")
    expect tab.texts(css(".passage")) == ["In C-2, on the Tasman Trader, arriving on 20 Mar 2027"]
    expect not tab.is_visible("Ship to China")
    tab.click("More")
    expect tab.texts(role(:menuitem)) == ["Correct its label or fruit"]
  })
}

test "if the chosen consignment departs, another can be chosen in the same dialog"
    with scenarios, test_tabs {
  play(() => {
    wharf = set_up_wharf()
    wharf.firm.pat.send(loading_of(wharf.c1, wharf.firm.japan, "KP-2"))
    tab = wharf.firm.pat.open_tab("/pallets")
    tab.click("Select KP-1")
    tab.click("Load 1 selected")
    tab.type("Load into", "C-1")
    tab.click("C-1, for Japan")
    wharf.firm.officer.send(wharf.departure_of(wharf.c1))
    wait(2s)
    tab.click("Load")
    expect tab.is_visible("C-1 has already departed.")

    tab.type("Load into", "C-2")
    tab.click("C-2, for China")
    tab.click("Load")
    expect wharf.labels(wharf.c1) == ["KP-2"] and wharf.labels(wharf.c2) == ["KP-1"]
  })
}

test "a refusal names each pallet that can't be loaded or unloaded, and why" with scenarios {
  play(() => {
    wharf = set_up_wharf()
    firm = copy wharf.firm
    [shipped, cancelled, _] = [Label("KP-3"), "KP-4", "KP-5"].map(
      label => firm.pat.send(recording(label, firm.japan, [(firm.east, "2027-02-25")]))
    ) else panic("there are three")
    firm.pat.send(Server.dispatch.ship(seen_by(firm.pat, shipped)))
    firm.officer.send(Server.corrections.decide(seen_by(firm.pat, cancelled), :cancel, "Dumped."))
    firm.pat.send(loading_of(wharf.c2, wharf.firm.china, "KP-2"))
    report_copper(firm)
    _ = firm.gina.send(spraying(firm.north, firm.oil, "2027-02-24"))

    expect firm.pat.send(
      loading_of(wharf.c1, wharf.firm.japan, "KP-1 KP-2 KP-3 KP-4 KP-5 KP-6 KP/7")
    ) fails e
      and e.message
        == [
          "There's no pallet KP-6. There's no pallet KP/7.",
          "KP-1 isn't cleared for Japan, because of Copper on Riverbend · North on 15 Feb 2027 and 1 other spray.",
          "KP-2 is loaded in C-2. KP-3 has already shipped. KP-4 has been cancelled.",
        ].join(" ")
    expect firm.pat.send(unloading_of(wharf.c2, "KP-2 KP-5")) fails e
      and e.message == "KP-5 isn't in C-2."
    expect firm.pat.send(loading_of(wharf.c1, wharf.firm.japan, "")) fails e
      and e.message == "Name at least one pallet."
    expect wharf.labels(wharf.c1) == [] and wharf.labels(wharf.c2) == ["KP-2"]
  })
}

test "a loaded pallet can be corrected and go on hold, and the list counts it"
    with scenarios, test_tabs {
  play(() => {
    wharf = set_up_wharf()
    firm = copy wharf.firm
    firm.pat.send(loading_of(wharf.c1, wharf.firm.japan, "KP-1 KP-2"))
    report_copper(firm)
    change = calls.Edit.of(
      contents_of("KP-2", [(firm.east, "2027-02-25")]),
      contents_of("KP-9", [(firm.east, "2027-02-25")]),
    )
    _ = firm.officer.send(Server.corrections.correct(wharf.kp2, 0, change, "Typo."))
    expect status_of(firm, wharf.kp1) is :held and wharf.labels(wharf.c1) == ["KP-1", "KP-9"]
    expect wharf.history(wharf.c1)[0]
      == "KP-2: Corrected to KP-9, with Hilltop · East picked 25 Feb 2027: “Typo.”"
    expect firm.pat.open_tab("/consignments").texts(css("tbody tr")) == [
      "C-2 Canton Fruit Being loaded China Tasman Trader 20 Mar 2027 0 0",
      "C-1 Tokyo Fresh Being loaded Japan Southern Star 20 Mar 2027 2 1",
    ]
  })
}

test "of two loadings and a shipment of one pallet at once, just one is saved" with scenarios {
  play(() => {
    wharf = set_up_wharf()
    attempts = [
      loading_of(wharf.c1, wharf.firm.japan, "KP-1 KP-2"),
      loading_of(wharf.c2, wharf.firm.china, "KP-2 KP-1"),
      Server.dispatch.ship(seen_by(wharf.firm.pat, wharf.kp1)),
    ]

    simulate(only: [], () => {
      are_saved = tasks.map_index(3, i => wharf.firm.pat.post_call(attempts[i]).status() == 200)
      counts = [wharf.c1, wharf.c2].map(id => wharf.labels(id).size)
      expect are_saved.count(it => it) == 1
      expect counts == are_saved[..2].map(it => if it { 2 } else { 0 })
      expect are_saved[2] == (status_of(wharf.firm, wharf.kp1) is :shipped)
    })
  })
}

// ## A market that changes

const now_china = "C-1 is now for China, so nothing was loaded."

test "a loading is refused if its consignment's market has changed since it was chosen"
    with scenarios, test_tabs {
  is_clicked = each(true, false)
  play(() => {
    wharf = set_up_wharf()
    tab = wharf.firm.pat.open_tab("/pallets")
    tab.click("Select all rows shown")
    tab.click("Load 2 selected")
    tab.type("Load into", if is_clicked { "C-1" } else { "C-1, for Japan" })
    if is_clicked { tab.click("C-1, for Japan") }
    wharf.edit_as(wharf.firm.officer, wharf.c1, it => { it.market_id = wharf.firm.china })
    for _ in 0..2 {
      wait(2s)
      tab.click("Load")
      expect wharf.labels(wharf.c1) == [] and wharf.markets() == ["Japan", "Japan"]
      expect tab.is_visible(now_china)
    }

    tab.type("Load into", "C-1")
    tab.click("C-1, for China")
    tab.click("Load")
    expect wharf.labels(wharf.c1) == ["KP-1", "KP-2"] and wharf.markets() == ["China", "China"]
  })
}

test "labels are refused from a page that still shows the old market" with scenarios, test_tabs {
  play(() => {
    wharf = set_up_wharf()
    tab = wharf.firm.pat.open_tab("/consignments/{wharf.c1}")
    tab.type("Labels to load", "KP-1")
    tab.set_network(:late_request(2s))
    tab.click("Load")
    wharf.edit_as(wharf.firm.officer, wharf.c1, it => { it.market_id = wharf.firm.china })
    tab.set_network(:ok)
    wait(10s)
    expect wharf.labels(wharf.c1) == [] and wharf.markets() == ["Japan", "Japan"]
    expect tab.is_visible(now_china) and tab.has_text(css("main > header"), "For China")

    tab.click("Load")
    expect wharf.labels(wharf.c1) == ["KP-1"] and wharf.markets() == ["China", "Japan"]
  })
}
