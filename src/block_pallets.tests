import calls { Edit }
import server/scenarios { TestClient }
import ./blocks
import ./corrections
import ./dispatch { report_copper, seen_now }
import ./exporter { Exporter, hayward, set_up }
import ./main { play }
import ./packing { contents_of, recording }
import ./sprays { spraying }
import ./wharf { loading_of, southern_star }
import ./booking

// Hemi also grows West. KP-1 has North, KP-2 has East, and KP-3 has North twice and South. All are
// headed for Japan, as is the empty C-1.
data Harvest { firm: Exporter, west: Text, kp1: Text, kp3: Text, c1: Text }

fn set_up_harvest() -> Harvest {
  firm = set_up()
  west = firm.officer.send(Server.blocks.add(hayward("Hilltop", "West", firm.hemi_id)))
  kp1 = firm.pat.send(recording("KP-1", firm.japan, [(firm.north, "2027-02-25")]))
  _ = firm.pat.send(recording("KP-2", firm.japan, [(firm.east, "2027-02-25")]))
  kp3 = firm.pat.send(recording("KP-3", firm.japan, [
    (firm.north, "2027-02-20"),
    (firm.north, "2027-02-26"),
    (firm.south, "2027-02-26"),
  ]))

  c1 = firm.pat.send(Server.booking.open(southern_star("C-1", firm.japan)))
  Harvest { firm, west, kp1, kp3, c1 }
}

fn rows_of(client: TestClient, block_id: Str) -> List<TracedPallet> {
  client.send(Server.block_pallets.page(block_id, Query {})).found.rows
}

fn statuses(client: TestClient, block_id: Str) -> List<Text> {
  rows_of(client, block_id).map(it => Text("{it.label} {it.status?.name else "unknown"}"))
}

test "a block's list follows corrections, and goes with the block" with scenarios {
  play(() => {
    harvest = set_up_harvest()
    firm = copy harvest.firm
    change = Edit.of(
      contents_of("KP-1", [(firm.north, "2027-02-25")]),
      contents_of("KP-1", [(firm.south, "2027-02-25")]),
    )
    firm.officer.send(Server.corrections.decide(seen_now(firm, harvest.kp3), :cancel, "Spilled."))
    _ = firm.officer.send(Server.corrections.correct(harvest.kp1, change, "Wrong block."))
    expect statuses(firm.gina, firm.north) == ["KP-3 cancelled"]
    expect statuses(firm.gina, firm.south) == ["KP-3 cancelled", "KP-1 cleared"]

    refusal = "That block doesn't exist, or isn't yours."
    expect rows_of(firm.gina, firm.east) fails e and e.message == refusal
    expect rows_of(firm.pat, "nothing") fails e and e.message == refusal
    handover =
      Edit.of(hayward("Hilltop", "East", firm.hemi_id), hayward("Hilltop", "East", firm.gina_id))
    _ = firm.officer.send(Server.blocks.update(firm.east, handover))
    expect statuses(firm.gina, firm.east) == ["KP-2 cleared"]
    expect rows_of(firm.hemi, firm.east) fails e and e.message == refusal
  })
}

test "a grower is sent neither a neighbor's pickings nor a consignment, and no false clearance"
    with scenarios {
  play(() => {
    firm = set_up()
    fruit: [(Str, Str)] = [(firm.east, "2027-02-24"), (firm.north, "2027-02-25")]
    _ = firm.pat.send(recording("KP-1", firm.japan, fruit))
    c1 = firm.pat.send(Server.booking.open(southern_star("C-1", firm.japan)))
    firm.pat.send(loading_of(c1, "KP-1"))

    (whole, part) = (copy rows_of(firm.pat, firm.north)[0], copy rows_of(firm.gina, firm.north)[0])
    expect whole.fruit.map(it => copy it.block) == ["Hilltop · East", "Riverbend · North"]
    expect whole.status == :cleared and whole.passage?.id == c1 and not whole.has_other_fruit
    expect part == TracedPallet {
      ..whole,
      fruit: [copy whole.fruit[1]],
      has_other_fruit: true,
      status: none,
      passage: none,
    }

    _ = firm.hemi.send(spraying(firm.east, firm.copper, "2027-02-15"))
    expect statuses(firm.pat, firm.north) == ["KP-1 held"]
    expect statuses(firm.hemi, firm.east) == ["KP-1 held"]
    expect rows_of(firm.gina, firm.north) == [part]
    report_copper(firm)
    expect statuses(firm.gina, firm.north) == ["KP-1 held"]
  })
}

test "a search is of labels alone, and a page past the end is the last" with scenarios {
  play(() => {
    firm = copy set_up_harvest().firm
    for (query, labels, total) in [
      (Query { search: " kp-1 " }, "KP-1", 1),
      (Query { search: "3" }, "KP-3", 1),
      (Query { search: each("north", "japan", "KP-2") }, "", 0),
      (Query { page_size: 1 }, "KP-3", 2),
      (Query { page_size: 1, page: 9 }, "KP-1", 2),
    ] {
      listing = firm.gina.send(Server.block_pallets.page(firm.north, query))
      expect listing.found.rows.map(it => copy it.label).join(" ") == labels
      expect listing.found.total == total and listing.count == 2
    }

    expect firm.gina.send(Server.block_pallets.page(firm.north, Query {
      search: "k".repeat(501),
    })) fails e and e.message == "That search is too long."
  })
}
