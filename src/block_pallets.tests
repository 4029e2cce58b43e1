import calls { Edit }
import test_tabs { BrowserTab, css }
import server/scenarios { TestClient, becomes_true, wait }
import ./blocks
import ./booking
import ./corrections
import ./dispatch
import ./main { play }
import ./testing/export_calls { loading_of, recording, risk_seen_by, seen_by, spraying }
import ./testing/exporter { Exporter, report_copper, set_up }
import ./testing/values { contents_of, hayward, label_of, southern_star }
import ./testing/wharf { set_up_wharf }

// Hemi also grows West. KP-1 has North, KP-2 has East, and KP-3 has North twice and South. All are
// headed for Japan, as is the empty C-1.
data Harvest { firm: Exporter, west: Text, kp1: Text, kp3: Text, c1: Text }

fn set_up_harvest() -> Harvest {
  firm = set_up()
  west = firm.officer.send(Server.blocks.add(hayward("Hilltop", "West", firm.hemi_id)))
  kp1 = firm.pat.send(recording("KP-1", firm.japan, [(firm.north, "2027-02-25")]))
  _ = firm.pat.send(recording("KP-2", firm.japan, [(firm.east, "2027-02-25")]))
  kp3 = firm.pat.send(recording("KP-3", firm.japan, [
    (firm.north, "2027-02-20"),
    (firm.north, "2027-02-26"),
    (firm.south, "2027-02-26"),
  ]))

  c1 = firm.pat.send(Server.booking.open(southern_star("C-1", firm.japan)))
  Harvest { firm, west, kp1, kp3, c1 }
}

fn rows_of(client: TestClient, block_id: Str) -> List<TracedPallet> {
  client.send(Server.block_pallets.page(block_id, Query {})).found.rows
}

fn statuses(client: TestClient, block_id: Str) -> List<Text> {
  rows_of(client, block_id).map(it => Text("{it.label} {it.status?.name else "unknown"}"))
}

fn cells(tab: BrowserTab, column: Int) -> List<Text> {
  tab.texts(css(".block-pallets tbody td:nth-child({column})"))
}

// Each row's label, status and market.
fn outline(tab: BrowserTab) -> List<Text> {
  (labels, standings, markets) = (cells(tab, 1), cells(tab, 3), cells(tab, 4))
  List.filled_by(labels.size, i => Text("{labels[i]} {standings[i]} {markets[i]}"))
}

test "a block's page counts its pallets, and lists each once with the latest first"
    with scenarios, test_tabs {
  play(() => {
    harvest = set_up_harvest()
    firm = copy harvest.firm
    tab = each(copy firm.gina, copy firm.pat, copy firm.officer).open_tab("/blocks/{firm.north}")
    expect tab.is_visible("2 pallets have fruit from this block.")
    expect outline(tab) == ["KP-3 Cleared Japan", "KP-1 Cleared Japan"]
    expect cells(tab, 2) == [
      "Riverbend · North, picked 20 Feb 2027 Riverbend · North, picked 26 Feb 2027 Riverbend · South, picked 26 Feb 2027",
      "Riverbend · North, picked 25 Feb 2027",
    ]
    expect tab.count(css(".block-pallets table :is(button, input)")) == 0

    tab.visit("/blocks/{firm.south}")
    expect tab.is_visible("1 pallet has fruit from this block.") and cells(tab, 1) == ["KP-3"]
    expect firm.hemi.open_tab("/blocks/{harvest.west}", browser: "hemi")
      .is_visible("There are no pallets with fruit from this block.")
  })
}

test "a spray on one block holds a pallet on each of its blocks' pages, until it's redirected"
    with scenarios, test_tabs {
  play(() => {
    harvest = set_up_harvest()
    firm = copy harvest.firm
    _ = firm.gina.send(spraying(firm.north, firm.copper, "2027-02-10"))
    tab = firm.gina.open_tab("/blocks/{firm.north}")
    expect outline(tab) == ["KP-3 On hold Japan", "KP-1 Cleared Japan"]
    tab.visit("/blocks/{firm.south}")
    expect outline(tab) == ["KP-3 On hold Japan"]

    firm.pat.send(Server.dispatch.redirect(seen_by(firm.pat, harvest.kp3), firm.china))
    expect becomes_true(15s, () => outline(tab) == ["KP-3 Cleared China"])
  })
}

test "a grower sees their pallet shipped, at risk and followed up" with scenarios, test_tabs {
  play(() => {
    harvest = set_up_harvest()
    firm = copy harvest.firm
    firm.pat.send(Server.dispatch.ship(seen_by(firm.pat, harvest.kp1)))
    tab = firm.gina.open_tab("/blocks/{firm.north}")
    expect outline(tab)[1] == "KP-1 Shipped Japan"
    report_copper(firm)
    expect becomes_true(15s, () => outline(tab)[1] == "KP-1 Shipped, at risk Japan")
    firm.officer.send(
      Server.corrections.follow_up(risk_seen_by(firm.pat, harvest.kp1), "Recalled.")
    )
    expect becomes_true(15s, () => outline(tab)[1] == "KP-1 Shipped, followed up Japan")
  })
}

test "a packer's row has the consignment and a link, and a grower's has neither"
    with scenarios, test_tabs {
  play(() => {
    wharf = set_up_wharf()
    (firm, c1) = (copy wharf.firm, copy wharf.c1)
    firm.pat.send(loading_of(c1, firm.japan, "KP-1"))
    packhouse = firm.pat.open_tab("/blocks/{firm.north}")
    orchard = firm.gina.open_tab("/blocks/{firm.north}", browser: "phone")
    expect outline(packhouse) == ["KP-1 Cleared Japan In C-1"]
    expect outline(orchard) == ["KP-1 Cleared Japan"]
    expect orchard.count(css(".block-pallets table a")) == 0
    packhouse.click("KP-1")
    expect packhouse.texts(css("h1")) == ["Pallet KP-1"]

    firm.pat.send(wharf.departure_of(c1))
    firm.officer.send(wharf.diversion_of(c1, firm.china))
    packhouse.back()
    expect becomes_true(15s, () => outline(packhouse) == ["KP-1 Shipped China In C-1"])
    expect becomes_true(15s, () => outline(orchard) == ["KP-1 Shipped China"])
  })
}

test "a long list comes a page at a time, and all of it is searched" with scenarios, test_tabs {
  set_time_limit(2m)
  play(() => {
    firm = copy set_up_harvest().firm
    for i in 1..=600 {
      label = label_of("N-{i}")
      _ = firm.pat.send(recording(label, firm.japan, [(firm.north, "2027-02-25")]))
    }

    tab = firm.gina.open_tab("/blocks/{firm.north}")
    expect cells(tab, 1) == List.filled_by(25, i => Text("N-{600 - i}"))
    tab.click("Next page")
    expect cells(tab, 1) == List.filled_by(25, i => Text("N-{575 - i}"))

    for (words, labels) in [("KP-1", "KP-1"), ("KP-2", "")] {
      tab.type("Search by label", words)
      wait(1s)
      expect tab.texts(css(".block-pallets td strong")).join(" ") == labels
      expect tab.is_visible("602 pallets have fruit from this block.")
    }

    tab.visit("/blocks/{firm.north}?page=25")
    expect cells(tab, 1) == ["KP-3", "KP-1"]
  })
}

test "a grower isn't told that a pallet is cleared, if it has a neighbor's fruit"
    with scenarios, test_tabs {
  play(() => {
    firm = set_up()
    fruit: [(Str, Str)] = [(firm.east, "2027-02-24"), (firm.north, "2027-02-25")]
    id = firm.pat.send(recording("KP-1", firm.japan, fruit))
    tab = firm.gina.open_tab("/blocks/{firm.north}")
    expect cells(tab, 2)
      == ["Riverbend · North, picked 25 Feb 2027 Also has another grower's fruit."]
    expect cells(tab, 3) == ["In store Counting only your sprays"]

    firm.pat.send(Server.dispatch.ship(seen_by(firm.pat, id)))
    _ = firm.hemi.send(spraying(firm.east, firm.copper, "2027-02-15"))
    tab.reload()
    expect cells(tab, 3) == ["Shipped Counting only your sprays"]
  })
}

test "a block's list follows corrections, and goes with the block" with scenarios {
  play(() => {
    harvest = set_up_harvest()
    firm = copy harvest.firm
    change = Edit.of(
      contents_of("KP-1", [(firm.north, "2027-02-25")]),
      contents_of("KP-1", [(firm.south, "2027-02-25")]),
    )
    firm.officer.send(
      Server.corrections.decide(seen_by(firm.pat, harvest.kp3), :cancel, "Spilled.")
    )
    _ = firm.officer.send(Server.corrections.correct(harvest.kp1, 0, change, "Wrong block."))
    expect statuses(firm.gina, firm.north) == ["KP-3 cancelled"]
    expect statuses(firm.gina, firm.south) == ["KP-3 cancelled", "KP-1 cleared"]

    refusal = "That block doesn't exist, or isn't yours."
    expect rows_of(firm.gina, firm.east) fails e and e.message == refusal
    expect rows_of(firm.pat, "nothing") fails e and e.message == refusal
    handover =
      Edit.of(hayward("Hilltop", "East", firm.hemi_id), hayward("Hilltop", "East", firm.gina_id))
    _ = firm.officer.send(Server.blocks.update(firm.east, handover))
    expect statuses(firm.gina, firm.east) == ["KP-2 cleared"]
    expect rows_of(firm.hemi, firm.east) fails e and e.message == refusal
  })
}

test "a grower is sent neither a neighbor's pickings nor a consignment, and no false clearance"
    with scenarios {
  play(() => {
    firm = set_up()
    fruit: [(Str, Str)] = [(firm.east, "2027-02-24"), (firm.north, "2027-02-25")]
    _ = firm.pat.send(recording("KP-1", firm.japan, fruit))
    c1 = firm.pat.send(Server.booking.open(southern_star("C-1", firm.japan)))
    firm.pat.send(loading_of(c1, firm.japan, "KP-1"))

    (whole, part) = (copy rows_of(firm.pat, firm.north)[0], copy rows_of(firm.gina, firm.north)[0])
    expect whole.fruit.map(it => copy it.block) == ["Hilltop · East", "Riverbend · North"]
    expect whole.status == :cleared and whole.passage?.id == c1 and not whole.has_other_fruit
    expect part == TracedPallet {
      ..whole,
      fruit: [copy whole.fruit[1]],
      has_other_fruit: true,
      status: none,
      passage: none,
    }

    _ = firm.hemi.send(spraying(firm.east, firm.copper, "2027-02-15"))
    expect statuses(firm.pat, firm.north) == ["KP-1 held"]
    expect statuses(firm.hemi, firm.east) == ["KP-1 held"]
    expect rows_of(firm.gina, firm.north) == [part]
    report_copper(firm)
    expect statuses(firm.gina, firm.north) == ["KP-1 held"]
  })
}

test "a search is of labels alone, and a page past the end is the last" with scenarios {
  play(() => {
    firm = copy set_up_harvest().firm
    for (query, labels, total) in [
      (Query { search: " kp-1 " }, "KP-1", 1),
      (Query { search: "3" }, "KP-3", 1),
      (Query { search: each("north", "japan", "KP-2") }, "", 0),
      (Query { page_size: 1 }, "KP-3", 2),
      (Query { page_size: 1, page: 9 }, "KP-1", 2),
    ] {
      listing = firm.gina.send(Server.block_pallets.page(firm.north, query))
      expect listing.found.rows.map(it => copy it.label).join(" ") == labels
      expect listing.found.total == total and listing.count == 2
    }

    expect firm.gina.send(Server.block_pallets.page(firm.north, Query {
      search: "k".repeat(501),
    })) fails e and e.message == "That search is too long."
  })
}
