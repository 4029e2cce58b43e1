import test_tabs { css }
import server/scenarios { becomes_true, kill, start, wait }
import ./main { play }
import ./testing/export_calls { loading_of, recording, set_wait, spraying }
import ./testing/exporter { set_up }
import ./testing/values { label_of }
import ./testing/wharf { set_up_wharf }

test "a spray that's reported late holds fruit that's already packed" with scenarios, test_tabs {
  play(() => {
    firm = set_up()
    _ = firm.pat.send(recording("KP-1", firm.japan, [
      (firm.east, "2027-02-25"),
      (firm.north, "2027-02-25"),
    ]))
    _ = firm.pat.send(recording("KP-2", firm.china, [(firm.north, "2027-02-25")]))
    _ = firm.pat.send(recording("KP-3", firm.japan, [(firm.north, "2027-02-14")]))
    packhouse = firm.pat.open_tab("/")
    expect packhouse.is_visible("Nothing is on hold.")

    wait(1m)
    orchard = firm.gina.open_tab("/blocks/{firm.north}", browser: "phone")
    orchard.click("Log a spray")
    orchard.type("Product used", "Copper")
    orchard.type("Sprayed on", "2027-02-15")
    orchard.click("Log spray")
    expect orchard.is_visible("The spray is logged. It puts 1 packed pallet on the hold list.")

    expect becomes_true(
      15s,
      () => packhouse.texts(css("tbody td")) == [
        "KP-1",
        "On hold",
        "Japan",
        "Copper on Riverbend · North, 15 Feb 2027 Picked 10 days later, on 25 Feb. The wait is 14 days. Reported after packing, by gina on 1 Mar 2027",
        "China",
      ],
    )
    expect packhouse.texts(css(".stats dt + dd")) == ["0", "1", "2", "0"]
    expect packhouse.texts(css("nav .badge")) == ["1"]
  })
}

test "each spray responsible is listed, but a grower sees only their own"
    with scenarios, test_tabs {
  play(() => {
    firm = set_up()
    _ = firm.gina.send(spraying(firm.north, firm.copper, "2027-02-15"))
    _ = firm.hemi.send(spraying(firm.east, firm.oil, "2027-02-25"))
    _ = firm.pat.send(recording("KP-1", firm.japan, [
      (firm.north, "2027-02-25"),
      (firm.east, "2027-02-25"),
    ]))
    _ = firm.pat.send(recording("KP-2", firm.japan, [
      (firm.north, "2027-02-25"),
      (firm.east, "2027-02-28"),
    ]))
    kill()
    start([])
    expect firm.pat.send(Server.holds.board()).holds.map(it => copy it.causes)
      == ["Copper, Oil on Riverbend · North, Hilltop · East", "Copper on Riverbend · North"]
    expect firm.hemi.open_tab("/holds").texts(css("tbody tr")) == [
      "KP-1 On hold Japan Oil on Hilltop · East, 25 Feb 2027 Picked the same day, on 25 Feb. The wait is 3 days.",
    ]
  })
}

test "a changed wait holds and releases pallets that are already packed" with scenarios {
  play(() => {
    firm = set_up()
    _ = firm.gina.send(spraying(firm.north, firm.copper, "2027-02-15"))
    _ = firm.pat.send(recording("KP-1", firm.china, [(firm.north, "2027-02-25")]))
    set_wait(firm.officer, firm.china, firm.copper, each(some(11), none))
    expect firm.pat.send(Server.holds.count()) == 1
    set_wait(firm.officer, firm.china, firm.copper, 10)
    expect firm.pat.send(Server.holds.count()) == 0
  })
}

test "the hold list can be searched by spray, and downloaded" with scenarios, test_tabs {
  play(() => {
    firm = set_up()
    _ = firm.gina.send(spraying(firm.north, firm.copper, "2027-02-15"))
    _ = firm.hemi.send(spraying(firm.east, firm.oil, "2027-02-25"))
    _ = firm.pat.send(recording("KP-1", firm.japan, [(firm.north, "2027-02-25")]))
    _ = firm.pat.send(recording("KP-2", firm.japan, [(firm.east, "2027-02-25")]))
    tab = firm.pat.open_tab("/holds")
    tab.type("Search", "copper")
    wait(1s)
    tab.click("Download")
    expect tab.downloads()[0].text().lines()[1..]
      == ["KP-1,On hold,Japan,Riverbend · North,Copper,2027-02-15,2027-02-25,14,,,"]
  })
}

test "the hold list grows with its pallets, and not with their sprays or pickings" with scenarios {
  (sprays, pickings) = (each(1, 9), each(1, 9))
  play(() => {
    firm = set_up()
    reader = each(copy firm.pat, copy firm.gina)
    set_wait(firm.officer, firm.japan, firm.copper, none)
    _ = firm.gina.send(spraying(firm.north, firm.copper, "2027-01-01"))
    before = reader.post_call(Server.holds.board()).body.size
    _ = firm.pat.send(recording("KP-1", firm.japan, [(firm.north, "2027-02-01")]))
    for_one = reader.post_call(Server.holds.board()).body.size - before

    for day in 1..=sprays {
      _ = firm.gina.send(spraying(firm.south, firm.copper, "2027-01-0{day}"))
    }

    days = List.filled_by(pickings, i => Text("2027-02-0{i + 1}"))
    _ = firm.pat.send(recording("KP-2", firm.japan, days.map(day => (firm.south[..], day[..]))))

    // The second pallet's label and block are as long as the first's, and a comma joins the two.
    expect reader.post_call(Server.holds.board()).body.size == before + 2 * for_one + 1
  })
}

test "a later page of holds names its own sprays, and the download has every page"
    with scenarios, test_tabs {
  set_time_limit(3m)
  play(() => {
    firm = set_up()
    _ = firm.gina.send(spraying(firm.north, firm.copper, "2027-02-15"))
    _ = firm.hemi.send(spraying(firm.east, firm.oil, "2027-02-25"))
    for number in 1..=26 {
      label = label_of("KP-{number}")
      block_id = if number < 26 { copy firm.north } else { copy firm.east }
      _ = firm.pat.send(recording(label, firm.japan, [(block_id, "2027-02-25")]))
    }

    tab = firm.pat.open_tab("/holds")
    tab.click("Download")
    expect tab.downloads()[0].text().lines()[25..] == [
      "KP-25,On hold,Japan,Riverbend · North,Copper,2027-02-15,2027-02-25,14,,,",
      "KP-26,On hold,Japan,Hilltop · East,Oil,2027-02-25,2027-02-25,3,,,",
    ]
    tab.click("Next page")
    expect tab.texts(css("tbody tr")) == [
      "KP-26 On hold Japan Oil on Hilltop · East, 25 Feb 2027 Picked the same day, on 25 Feb. The wait is 3 days. None",
    ]
  })
}

test "an open hold list follows a second spray on a pallet that's already on it"
    with scenarios, test_tabs {
  play(() => {
    firm = set_up()
    _ = firm.gina.send(spraying(firm.north, firm.copper, "2027-02-15"))
    _ = firm.pat.send(recording("KP-1", firm.japan, [(firm.north, "2027-02-25")]))
    tab = firm.pat.open_tab("/holds")
    expect tab.texts(css(".open-markets")) == ["China"]
    _ = firm.gina.send(spraying(firm.north, firm.oil, "2027-02-24"))
    expect becomes_true(15s, () => tab.texts(css(".finding strong")) == ["Copper", "Oil"])
    expect tab.texts(css(".open-markets")) == ["None"]
  })
}

test "a hold gives its consignment to a packer, and not to a grower" with scenarios, test_tabs {
  play(() => {
    wharf = set_up_wharf()
    firm = copy wharf.firm
    firm.pat.send(loading_of(wharf.c1, wharf.firm.japan, "KP-1"))
    _ = firm.gina.send(spraying(firm.north, firm.copper, "2027-02-15"))
    _ = firm.hemi.send(spraying(firm.east, firm.copper, "2027-02-15"))
    headings = "Pallet,Status,Headed for,Block,Product,Sprayed,Picked,Wait in days"
    row = "KP-1,On hold,Japan,Riverbend · North,Copper,2027-02-15,2027-02-25,14"

    packhouse = firm.pat.open_tab("/holds")
    expect packhouse.texts(css("tbody td:nth-child(3)"))
      == ["Japan In C-1, on the Southern Star, arriving on 20 Mar 2027", "Japan"]
    packhouse.type("Search", "southern")
    wait(1s)
    packhouse.click("Download")
    expect packhouse.downloads()[0].text().lines()
      == ["{headings},Consignment,Vessel,Arrives", "{row},C-1,Southern Star,2027-03-20"]

    orchard = firm.gina.open_tab("/holds", browser: "phone")
    expect orchard.texts(css("tbody td:nth-child(3)")) == ["Japan"]
    orchard.click("Download")
    expect orchard.downloads()[0].text().lines() == [headings, row]
  })
}
