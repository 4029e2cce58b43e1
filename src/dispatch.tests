import tasks
import test_tabs { css, role }
import server/scenarios { anonymous, becomes_true, wait }
import ../share/status { Status }
import ./corrections
import ./main { play }
import ./pallets
import ./testing/export_calls { loading_of, recording, seen_by, spraying }
import ./testing/exporter { pack_north, report_copper, set_up, status_of }
import ./testing/wharf { set_up_wharf }

const refusal =
  "KP-1 isn't cleared for Japan, because of Copper on Riverbend · North on 15 Feb 2027."

test "a held pallet is redirected to an open market, and shipped there" with scenarios, test_tabs {
  play(() => {
    firm = set_up()
    report_copper(firm)
    tab = firm.pat.open_tab("/pallets/{pack_north(firm)}")
    expect not tab.is_visible("Ship to Japan")
    tab.click("Redirect")
    expect tab.texts(role(:menuitem)) == ["To China"]
    tab.click("To China")
    expect not tab.is_visible(role(:button, name: "Redirect"))
    tab.click("Ship to China")
    tab.set_network(:lost_reply(1))
    tab.click("Ship it")
    wait(20s)
    expect tab.texts(css(".banner h2")) == ["Shipped"]
    expect tab.texts(css(".history p")) == [
      "Shipped to China.",
      "Redirected from Japan, where it was on hold, to China.",
      "Recorded as KP-1 for Japan, with Riverbend · North picked 25 Feb 2027.",
    ]
  })
}

test "nobody can ship a held pallet, or redirect one to a closed market" with scenarios {
  play(() => {
    firm = set_up()
    id = pack_north(firm)
    report_copper(firm)
    caller = each(copy firm.pat, copy firm.officer)
    expect caller.send(Server.dispatch.ship(seen_by(firm.pat, id))) fails e and e.message == refusal
    caller.send(Server.dispatch.redirect(seen_by(firm.pat, id), firm.china))
    expect caller.send(Server.dispatch.redirect(seen_by(firm.pat, id), firm.japan)) fails e
      and e.message == refusal
  })
}

test "a refusal names every spray against one pallet, but only the first in a loading"
    with scenarios {
  play(() => {
    wharf = set_up_wharf()
    firm = copy wharf.firm
    report_copper(firm)
    _ = firm.gina.send(spraying(firm.north, firm.oil, "2027-02-24"))
    seen = seen_by(firm.pat, wharf.kp1)
    for (call, message) in [
      (
        Server.dispatch.ship(seen),
        "KP-1 isn't cleared for Japan, because of Copper on Riverbend · North on 15 Feb 2027 and Oil on Riverbend · North on 24 Feb 2027.",
      ),
      (
        loading_of(wharf.c1, firm.japan, "KP-1"),
        "KP-1 isn't cleared for Japan, because of Copper on Riverbend · North on 15 Feb 2027 and 1 other spray.",
      ),
      (
        Server.dispatch.redirect(seen, firm.china),
        "KP-1 isn't cleared for China, because of Oil on Riverbend · North on 24 Feb 2027.",
      ),
    ] {
      expect firm.pat.send(call) fails e and e.message == message
    }
  })
}

test "a spray that overtakes the packer's click stops the shipment" with scenarios, test_tabs {
  play(() => {
    firm = set_up()
    tab = firm.pat.open_tab("/pallets/{pack_north(firm)}")
    tab.click("Ship to Japan")
    tab.set_network(:late_request(2s))
    tab.click("Ship it")
    report_copper(firm)
    expect becomes_true(15s, () => tab.has_text(css("body"), refusal))
    expect becomes_true(15s, () => tab.texts(css(".banner h2")) == ["On hold"])
  })
}

test "a pallet isn't shipped to a market that the packer didn't see" with scenarios {
  play(() => {
    firm = set_up()
    id = pack_north(firm)
    seen = seen_by(firm.pat, id)
    firm.officer.send(Server.dispatch.redirect(seen, firm.china))
    expect firm.pat.send(Server.dispatch.ship(seen)) fails e and e.code == "changed_elsewhere"
  })
}

test "if a spray and a shipment race, the pallet ends up on the hold list" with scenarios {
  play(() => {
    firm = set_up()
    id = pack_north(firm)
    shipping = Server.dispatch.ship(seen_by(firm.pat, id))
    simulate(only: [], () => {
      replies = tasks.map_index(2, i => {
        if i == 0 {
          firm.pat.post_call(shipping)
        } else {
          firm.gina.post_call(spraying(firm.north, firm.copper, "2027-02-15"))
        }
      })

      expect status_of(firm, id)
        == if replies[0].status() == 200 { Status.at_risk } else { Status.held }
    })
  })
}

test "of a shipment, a redirection and a cancellation at once, just one is saved" with scenarios {
  play(() => {
    firm = set_up()
    id = pack_north(firm)
    seen = seen_by(firm.pat, id)
    attempts = [
      (copy firm.pat, Server.dispatch.ship(seen)),
      (copy firm.pat, Server.dispatch.redirect(seen, firm.china)),
      (copy firm.officer, Server.corrections.decide(seen, :cancel, "Broken down.")),
    ]

    simulate(only: [], () => {
      are_saved = tasks.map_index(3, i => attempts[i].0.post_call(attempts[i].1).status() == 200)
      page = firm.pat.send(Server.pallets.one(id))
      expect are_saved.count(it => it) == 1 and page.history.size == 2
      expect are_saved
        == [page.status is :shipped, page.market == "China", page.status is :cancelled]
    })
  })
}

test "a shipped pallet that's at risk can't be redirected off the list" with scenarios {
  play(() => {
    firm = set_up()
    id = pack_north(firm)
    firm.pat.send(Server.dispatch.ship(seen_by(firm.pat, id)))
    report_copper(firm)
    expect firm.pat.send(Server.dispatch.redirect(seen_by(firm.pat, id), firm.china)) fails e
      and e.message == "KP-1 has already shipped."
    expect status_of(firm, id) is :at_risk
  })
}

test "growers and strangers can't ship or redirect" with scenarios {
  play(() => {
    firm = set_up()
    seen = seen_by(firm.pat, pack_north(firm))
    for call in [Server.dispatch.ship(seen), Server.dispatch.redirect(seen, firm.china)] {
      expect firm.gina.send(call) fails e and e.kind is :forbidden
      expect anonymous().send(call) fails e and e.kind is :signed_out
    }
  })
}

test "shipping several pallets leaves behind one that was held after it was ticked"
    with scenarios, test_tabs {
  play(() => {
    firm = set_up()
    east = firm.pat.send(recording("KP-2", firm.japan, [(firm.east, "2027-02-25")]))
    north = pack_north(firm)
    tab = firm.pat.open_tab("/pallets")
    tab.click(css("thead input"))
    report_copper(firm)
    tab.click("Ship 2 selected")
    expect tab.is_visible("Ship 2 pallets to Japan?")
    tab.click("Ship")
    expect tab.is_visible(refusal) and tab.is_visible("Shipped 1 of 2.")
    expect status_of(firm, north) is :held and status_of(firm, east) is :shipped
    expect not tab.is_visible("Ship 2 selected")
  })
}
