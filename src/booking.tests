import tasks
import test_tabs { css }
import server/scenarios
import ./consignments
import ./main { play }
import ./testing/exporter { set_up }
import ./testing/values { southern_star }
import ./testing/wharf { set_up_wharf }

test "a packer opens a consignment and edits it, and its history says so"
    with scenarios, test_tabs {
  play(() => {
    tab = set_up().pat.open_tab("/consignments")
    expect tab.is_visible("No consignments have been opened yet.")
    tab.click("Open a consignment")
    tab.type("Reference", "C-1")
    tab.type("Destination market", "Japan")
    tab.type("Buyer's name", "Tokyo Fresh")
    tab.type("Vessel's name", "Southern Star")
    tab.type("Arrival date", "2027-03-20")
    tab.click("Open consignment")
    expect tab.is_visible("For Japan, to Tokyo Fresh on the Southern Star, arriving on 20 Mar 2027")

    tab.click("Edit details")
    tab.type("Reference", "c1")
    tab.type("Destination market", "China")
    tab.type("Arrival date", "2027-03-22")
    tab.click("Save")
    expect tab.is_visible("For China, to Tokyo Fresh on the Southern Star, arriving on 22 Mar 2027")
    expect tab.texts(css(".history p")) == [
      "Changed the reference from C-1 to c1; the market from Japan to China; the arrival date from 20 Mar 2027 to 22 Mar 2027.",
      "Opened as C-1 for Japan, to Tokyo Fresh on the Southern Star, arriving on 20 Mar 2027.",
    ]
  })
}

test "a reference is unique among consignments, and the market has to exist" with scenarios {
  play(() => {
    wharf = set_up_wharf()
    (pat, japan) = (copy wharf.firm.pat, copy wharf.firm.japan)
    refusal = "There's already a consignment C-1."
    expect pat.send(Server.booking.open(southern_star("c1", japan))) fails e
      and e.message == refusal
    expect wharf.edit_as(pat, wharf.c2, it => { it.reference = "C--1" }) fails e
      and e.message == refusal
    expect pat.send(Server.booking.open(southern_star("C-3", "mars"))) fails e
      and e.message == "Choose a market."
    expect pat.send(Server.booking.open(southern_star("KP-1", japan))) succeeds
  })
}

test "of two people opening one reference at once, just one does" with scenarios {
  play(() => {
    firm = set_up()
    opening = Server.booking.open(southern_star("C-1", firm.japan))
    clients = [copy firm.pat, copy firm.officer]
    simulate(only: [], () => {
      expect tasks.map_index(2, i => clients[i].post_call(opening).status()).sorted() == [200, 400]
      expect firm.pat.send(Server.consignments.list()).size == 1
    })
  })
}
