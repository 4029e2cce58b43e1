import calls { Edit }
import test_tabs { css }
import server/scenarios { wait }
import ./corrections
import ./dispatch
import ./main { play }
import ./waits
import ./testing/export_calls { recording, seen_by, spraying }
import ./testing/exporter { pack_north, set_up }
import ./testing/forms { enter_fruit }
import ./testing/values { contents_of }

test "a packer sees which markets are open while recording a pallet, and after"
    with scenarios, test_tabs {
  play(() => {
    firm = set_up()
    _ = firm.gina.send(spraying(firm.north, firm.copper, "2027-02-15"))
    tab = firm.pat.open_tab("/pallets/new")
    tab.type("Pallet label", "KP-1")
    enter_fruit(tab, 1, "Hilltop · East", "2027-02-24")
    expect tab.texts(css(".verdicts li")) == ["Japan Open", "China Open"]

    tab.click("Add another block or date")
    expect tab.count(css(".verdicts")) == 0
    enter_fruit(tab, 2, "Riverbend · North", "2027-03-25")
    tab.type("Headed for", "Japan")
    tab.click("Record pallet")
    expect tab.is_visible("That can't be later than 1 Mar 2027.")
    tab.type("Block 2 picked on", "2027-02-25")
    expect tab.is_visible("This pallet will go on hold.")

    tab.click("Record pallet")
    expect tab.texts(css(".banner hgroup")) == ["On hold It can't ship to Japan."]
    expect tab.texts(css(".verdicts .row")) == ["Japan Destination Closed", "China Open"]
    expect tab.texts(css(".finding p")) == [
      "Copper on Riverbend · North, 15 Feb 2027",
      "Picked 10 days later, on 25 Feb. The wait is 14 days.",
    ]
    expect tab.texts(css(".fruit li"))
      == ["Hilltop · East Picked 24 Feb 2027", "Riverbend · North Picked 25 Feb 2027"]
    tab.click("Record another")
    expect tab.value("Pallet label") == ""
  })
}

test "the next pallet of a run needs only its label" with scenarios, test_tabs {
  play(() => {
    firm = set_up()
    id = firm.pat.send(recording("KP-1", firm.china, [
      (firm.north, "2027-02-25"),
      (firm.east, "2027-02-24"),
    ]))
    tab = firm.pat.open_tab("/pallets/{id}")
    tab.click("Another with this fruit")
    tab.type("Pallet label", "KP-2")
    tab.press("enter")
    expect tab.texts(css(".history p")) == [
      "Recorded as KP-2 for China, with Riverbend · North picked 25 Feb 2027 and Hilltop · East picked 24 Feb 2027.",
    ]
  })
}

test "a new pallet keeps its market when the one that it's like is redirected"
    with scenarios, test_tabs {
  play(() => {
    firm = set_up()
    id = pack_north(firm)
    tab = firm.pat.open_tab("/pallets/new?like={id}")
    tab.type("Pallet label", "KP-2")
    firm.officer.send(Server.dispatch.redirect(seen_by(firm.pat, id), firm.china))
    wait(20s)
    expect tab.texts(css(".verdicts .row"))[0] == "Japan Destination Open"
    tab.click("Record pallet")
    expect tab.texts(css(".history p"))
      == ["Recorded as KP-2 for Japan, with Riverbend · North picked 25 Feb 2027."]
  })
}

type Meanwhile = redirected | corrected | cancelled | market_added

test "a pallet is recorded as its packer left the form, whatever others save meanwhile"
    with scenarios, test_tabs {
  set_time_limit(3m)
  (meanwhile, chosen) = (each(Meanwhile.all), each(none, some("China")))
  play(() => {
    firm = set_up()
    id = pack_north(firm)
    tab = firm.pat.open_tab("/pallets/new?like={id}")
    tab.type("Pallet label", "KP-2")
    if chosen is some(market) { tab.type("Headed for", market) }

    seen = seen_by(firm.pat, id)
    correction = Edit.of(
      contents_of("KP-1", [(firm.north, "2027-02-25")]),
      contents_of("KP-1", [(firm.east, "2027-02-20")]),
    )
    match meanwhile {
      :redirected => firm.officer.send(Server.dispatch.redirect(seen, firm.china))
      :corrected => _ = firm.officer.send(Server.corrections.correct(id, 0, correction, "A typo."))
      :cancelled => firm.officer.send(Server.corrections.decide(seen, :cancel, "Dumped."))
      :market_added => _ = firm.officer.send(Server.waits.add(:market, "Australia"))
    }

    wait(20s)
    market = chosen else "Japan"
    expect tab.texts(css(".verdicts .row"))[0] == "{market} Destination Open"
    tab.click("Record pallet")
    expect tab.texts(css(".history p"))
      == ["Recorded as KP-2 for {market}, with Riverbend · North picked 25 Feb 2027."]
  })
}
