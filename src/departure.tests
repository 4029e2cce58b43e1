import tasks
import test_tabs { css }
import server/scenarios { wait }
import ../share/status { Status }
import ./consignments
import ./corrections
import ./main { play }
import ./testing/export_calls { loading_of, seen_by, spraying, unloading_of }
import ./testing/exporter { report_copper }
import ./testing/values { date }
import ./testing/wharf { set_up_wharf }

test "a consignment departs only when it has pallets, all cleared and as the page showed them"
    with scenarios {
  play(() => {
    wharf = set_up_wharf()
    (firm, c1) = (copy wharf.firm, copy wharf.c1)
    expect firm.pat.send(wharf.departure_of(c1)) fails e and e.message == "C-1 has no pallets."

    firm.pat.send(loading_of(c1, firm.japan, "KP-1 KP-2"))
    report_copper(firm)
    with_both = wharf.departure_of(c1)
    for client in [copy firm.pat, copy firm.officer] {
      expect client.send(with_both) fails e
        and e.message
          == "KP-1 isn't cleared for Japan, because of Copper on Riverbend · North on 15 Feb 2027."
    }

    expect wharf.statuses() == [:held, :cleared]
    firm.pat.send(unloading_of(c1, "KP-1"))
    expect firm.pat.send(with_both) fails e and e.code == "changed_elsewhere"
    firm.pat.send(wharf.departure_of(c1))
    expect wharf.statuses() == [:held, :shipped]

    for call in [
      unloading_of(c1, "KP-2"),
      loading_of(c1, firm.japan, "KP-1"),
      wharf.departure_of(c1),
    ] {
      for client in [copy firm.pat, copy firm.officer] {
        expect client.send(call) fails e and e.message == "C-1 has already departed."
      }
    }
  })
}

test "a packer records a departure, which is saved once and leaves them nothing to do"
    with scenarios, test_tabs {
  play(() => {
    wharf = set_up_wharf()
    tab = wharf.firm.pat.open_tab("/consignments/{wharf.c1}")
    expect tab.is_disabled("Depart")
    tab.type("Labels to load", "KP-1 KP-2")
    tab.click("Load")
    tab.click("Depart")
    expect tab.is_visible("Ship 2 pallets to Japan in C-1?")
    tab.set_network(:lost_reply(1))
    tab.click("Ship them")
    wait(20s)
    expect tab.texts(css(".banner hgroup")) == ["Departed It has 2 pallets, all cleared for Japan."]
    expect tab.texts(css("tbody .badge")) == ["Shipped", "Shipped"]
    expect tab.count(css("main > header button, .banner button, main form, tbody input")) == 0
    expect wharf.history(wharf.c1).count(it => it.starts_with("Departed for Japan with 2 pallets."))
      == 1
    expect wharf.pallet_history(wharf.kp2)[0] == "Shipped to Japan in C-1, on the Southern Star."

    report_copper(wharf.firm)
    tab.visit("/consignments")
    tab.type("Search", "departed")
    wait(1s)
    expect tab.texts(css("tbody tr"))
      == ["C-1 Tokyo Fresh Departed Japan Southern Star 20 Mar 2027 2 1"]
    expect wharf.firm.pat.send(Server.consignments.choices()).map(it => copy it.name)
      == ["C-2, for China"]
  })
}

test "a departure is stopped by a pallet that someone loads while the question is open"
    with scenarios, test_tabs {
  play(() => {
    wharf = set_up_wharf()
    wharf.firm.pat.send(loading_of(wharf.c1, wharf.firm.japan, "KP-1"))
    tab = wharf.firm.pat.open_tab("/consignments/{wharf.c1}")
    tab.click("Depart")
    wharf.firm.officer.send(loading_of(wharf.c1, wharf.firm.japan, "KP-2"))
    wait(20s)
    tab.click("Ship them")
    expect tab.has_text(css("body"), "changed") and wharf.statuses() == [:cleared, :cleared]
  })
}

test "after departure an officer edits the buyer, vessel and arrival date, and that's all"
    with scenarios, test_tabs {
  play(() => {
    wharf = set_up_wharf()
    (firm, c1) = (copy wharf.firm, copy wharf.c1)
    wharf.depart_with_both()
    expect wharf.edit_as(firm.pat, c1, it => { it.arrives_on = date("2027-03-21") }) fails e
      and e.kind is :forbidden
    refusal = "Its reference and market can't be edited once it has departed."
    expect wharf.edit_as(firm.officer, c1, it => { it.reference = "C-9" }) fails e
      and e.message == refusal
    expect wharf.edit_as(firm.officer, c1, it => { it.market_id = firm.china }) fails e
      and e.message == refusal

    tab = firm.officer.open_tab("/consignments/{c1}")
    tab.click("Edit details")
    expect not tab.is_visible("Reference") and not tab.is_visible("Destination market")
    tab.type("Buyer's name", "Osaka Fresh")
    tab.type("Vessel's name", "Coral Chief")
    tab.type("Arrival date", "2027-03-21")
    tab.click("Save")
    expect tab.is_visible("For Japan, to Osaka Fresh on the Coral Chief, arriving on 21 Mar 2027")
    expect tab.texts(css(".banner h2")) == ["Departed"]
  })
}

test "a pallet that's returned to store leaves its consignment" with scenarios {
  play(() => {
    wharf = set_up_wharf()
    (firm, kp1) = (copy wharf.firm, copy wharf.kp1)
    wharf.depart_with_both()
    firm.officer.send(
      Server.corrections.decide(seen_by(firm.pat, kp1), :return_to_store, "Left behind.")
    )
    expect wharf.labels(wharf.c1) == ["KP-2"] and wharf.statuses() == [:cleared, :shipped]
    expect wharf.history(wharf.c1)[0]
      == "KP-1: Returned to store, and taken out of C-1: “Left behind.”"
    expect wharf.pallet_history(kp1)[0] == "Returned to store, and taken out of C-1: “Left behind.”"
    firm.pat.send(loading_of(wharf.c2, wharf.firm.china, "KP-1"))
  })
}

test "whatever races with a departure, the consignment goes whole or not at all" with scenarios {
  play(() => {
    wharf = set_up_wharf()
    (firm, c1) = (copy wharf.firm, copy wharf.c1)
    firm.pat.send(loading_of(c1, firm.japan, "KP-1"))
    (departing, loading) = (wharf.departure_of(c1), loading_of(c1, firm.japan, "KP-2"))
    simulate(only: [], () => {
      are_saved = tasks.map_index(3, i => match i {
        0 => firm.pat.post_call(departing).status() == 200
        1 => firm.officer.post_call(loading).status() == 200
        else => firm.gina.post_call(spraying(firm.north, firm.copper, "2027-02-15")).status() == 200
      })

      expect are_saved[2] and not (are_saved[0] and are_saved[1])
      expect wharf.statuses() == [if are_saved[0] { Status.at_risk } else { :held }, :cleared]
      expect wharf.labels(c1).size == if are_saved[0] { 1 } else { 2 }
    })
  })
}
