import tasks
import test_tabs { css }
import server/scenarios { wait }
import ./corrections
import ./main { play }
import ./testing/accounts { invited }
import ./testing/export_calls {
  cargo_follow_up_of, loading_of, recording, risk_seen_by, seen_by, set_wait, spraying,
}
import ./testing/exporter { report_copper }
import ./testing/forms { give_reason }
import ./testing/values { date }
import ./testing/wharf { Wharf, set_up_wharf }

// C-1 departs with both pallets, which then turn out to be four days short of Japan's wait.
fn depart_too_soon() -> Wharf {
  wharf = set_up_wharf()
  wharf.depart_with_both()
  report_copper(wharf.firm)
  _ = wharf.firm.hemi.send(spraying(wharf.firm.east, wharf.firm.copper, "2027-02-15"))
  wharf
}

test "a load is followed up with one reason, at the waits that the officer saw"
    with scenarios, test_tabs {
  play(() => {
    (wharf, (olive, _)) = (depart_too_soon(), invited("olive", :officer))
    (firm, c1) = (copy wharf.firm, copy wharf.c1)
    (tab, stale) = (firm.officer.open_tab("/consignments/{c1}"), cargo_follow_up_of(firm.pat, c1))
    expect tab.texts(css(".against li")) == [
      "Copper on Riverbend · North, 15 Feb 2027 Wait: 14 days",
      "Copper on Hilltop · East, 15 Feb 2027 Wait: 14 days",
    ]

    set_wait(olive, firm.japan, firm.copper, 15)
    wait(20s)
    expect firm.officer.send(stale) fails e and e.code == "changed_elsewhere"
    give_reason(tab, "Follow up 2 pallets", "Told the buyer.")
    expect tab.has_text(css("dialog"), "changed")
      and tab.has_text(css("dialog"), "(Copper: 15 days)")
    expect firm.pat.send(cargo_follow_up_of(firm.pat, c1)) fails e and e.kind is :forbidden
    expect wharf.statuses() == [:at_risk, :at_risk]

    tab.reload()
    give_reason(tab, "Follow up 2 pallets", "Told the buyer.")
    expect wharf.statuses() == [:followed_up, :followed_up]
    expect tab.texts(css(".banner p")) == ["It has 2 pallets, of which 2 aren't cleared for Japan."]
    expect wharf.history(c1)[0] == "Followed up KP-1, KP-2: “Told the buyer.”"
    for id in [copy wharf.kp1, copy wharf.kp2] {
      expect wharf.pallet_history(id)[0] == "Followed up: “Told the buyer.”"
    }

    set_wait(olive, firm.japan, firm.copper, 16)
    expect wharf.statuses() == [:at_risk, :at_risk]
  })
}

test "following up a load leaves alone the pallets that aren't at risk" with scenarios {
  play(() => {
    wharf = depart_too_soon()
    (firm, c1) = (copy wharf.firm, copy wharf.c1)

    // This one covers any later wait, which it wouldn't if it were made again.
    set_wait(firm.officer, firm.japan, firm.copper, none)
    stale = cargo_follow_up_of(firm.pat, c1)
    firm.officer.send(Server.corrections.follow_up(risk_seen_by(firm.pat, wharf.kp1), "Recalled."))
    expect firm.officer.send(stale) fails e and e.code == "changed_elsewhere"

    set_wait(firm.officer, firm.japan, firm.copper, 14)
    firm.officer.send(cargo_follow_up_of(firm.pat, c1))
    expect wharf.history(c1)[..2] == ["Followed up KP-2: “Why.”", "KP-1: Followed up: “Recalled.”"]
    expect firm.officer.send(cargo_follow_up_of(firm.pat, c1)) fails e
      and e.message == "None of its pallets is at risk."
    set_wait(firm.officer, firm.japan, firm.copper, 365)
    expect wharf.statuses() == [:followed_up, :at_risk]
  })
}

// C-1 departs with KP-1 and KP-3, which has two pickings from North. Copper then counts against all
// three. Returns KP-3's id.
fn depart_with_two_pickings(wharf: Wharf) -> Text {
  firm = copy wharf.firm
  fruit: [(Str, Str)] = [(firm.north, "2027-02-24"), (firm.north, "2027-02-25")]
  kp3 = firm.pat.send(recording("KP-3", firm.japan, fruit))
  firm.pat.send(loading_of(wharf.c1, firm.japan, "KP-1 KP-3"))
  firm.pat.send(wharf.departure_of(wharf.c1))
  report_copper(firm)
  kp3
}

test "a spray against two pickings is given twice for their pallet, and once for its load"
    with scenarios, test_tabs {
  play(() => {
    wharf = set_up_wharf()
    kp3 = depart_with_two_pickings(wharf)
    tab = wharf.firm.officer.open_tab("/consignments/{wharf.c1}")
    expect tab.is_visible("Sprays responsible")
    expect tab.texts(css(".against li"))
      == ["Copper on Riverbend · North, 15 Feb 2027 Wait: 14 days"]

    tab.visit("/pallets/{kp3}")
    expect tab.texts(css(".verdicts li:first-child .row")) == ["Japan Destination Closed"]
    expect tab.texts(css(".verdicts li:first-child .finding .muted")) == [
      "Picked 9 days later, on 24 Feb. The wait is 14 days.",
      "Picked 10 days later, on 25 Feb. The wait is 14 days.",
    ]
    give_reason(tab, "Record a follow-up", "Told the buyer.")
    expect tab.texts(css(".banner h2")) == ["Shipped, followed up"]

    tab.visit("/consignments/{wharf.c1}")
    expect tab.is_visible("Follow up 1 pallet")
    tab.click("Statement 1")
    expect tab.texts(css(".validity hgroup > *")) == [
      "Not valid",
      "KP-1 isn't cleared for Japan, because of Copper on Riverbend · North on 15 Feb 2027.",
      "KP-3 isn't cleared for Japan, because of Copper on Riverbend · North on 15 Feb 2027.",
    ]
  })
}

test "a wait that frees some pickings outdates their pallet's page, but not its load's"
    with scenarios {
  play(() => {
    wharf = set_up_wharf()
    (firm, kp3) = (copy wharf.firm, depart_with_two_pickings(wharf))
    returning = Server.corrections.decide(seen_by(firm.pat, kp3), :return_to_store, "Why.")
    diverting = wharf.diversion_of(wharf.c1, firm.china)
    set_wait(firm.officer, firm.japan, firm.copper, 10)
    expect firm.officer.send(returning) fails e and e.code == "changed_elsewhere"
    expect firm.officer.send(diverting) succeeds
  })
}

test "if a load's follow-up and a spray race, the sprayed pallet stays on the hold list"
    with scenarios {
  play(() => {
    wharf = depart_too_soon()
    firm = copy wharf.firm
    following_up = cargo_follow_up_of(firm.pat, wharf.c1)
    simulate(only: [], () => {
      are_saved = tasks.map_index(2, i => match i {
        0 => firm.officer.post_call(following_up).status() == 200
        else => firm.gina.post_call(spraying(firm.north, firm.oil, "2027-02-24")).status() == 200
      })

      expect are_saved[1] and wharf.statuses()[0] is :at_risk
      expect (wharf.statuses()[1] is :followed_up) == are_saved[0]
    })
  })
}

test "a load is diverted to a market that's open to it, and loses its follow-ups"
    with scenarios, test_tabs {
  play(() => {
    wharf = depart_too_soon()
    (firm, c1) = (copy wharf.firm, copy wharf.c1)
    set_wait(firm.officer, firm.japan, firm.copper, 15)
    firm.officer.send(cargo_follow_up_of(firm.pat, c1))
    expect firm.officer.send(wharf.diversion_of(c1, wharf.eu)) fails e
      and e.message
        == [
          "KP-1 isn't cleared for EU, because of Copper on Riverbend · North on 15 Feb 2027.",
          "KP-2 isn't cleared for EU, because of Copper on Hilltop · East on 15 Feb 2027.",
        ].join(" ")
    expect firm.pat.send(wharf.diversion_of(c1, firm.china)) fails e and e.kind is :forbidden

    tab = firm.officer.open_tab("/consignments/{c1}")
    expect tab.texts(css(".open-markets")) == ["China"]
    tab.click("Divert")
    expect tab.texts(css("dialog option")) == ["Choose…", "China"]
    tab.type("New market", "China")
    tab.type("New buyer", "Shanghai Produce")
    tab.type("New arrival date", "2027-03-24")
    tab.type("For the record", "Japan is closed.")
    tab.click("Divert the load")
    expect tab.is_visible(
      "For China, to Shanghai Produce on the Southern Star, arriving on 24 Mar 2027"
    )
    expect wharf.statuses() == [:shipped, :shipped] and wharf.markets() == ["China", "China"]
    expect wharf.history(c1)[..2] == [
      "Issued statement 2.",
      "Diverted from Japan to China, for Shanghai Produce, arriving on 24 Mar 2027: “Japan is closed.”",
    ]
    expect wharf.pallet_history(wharf.kp2)[0]
      == "Diverted with C-1 from Japan to China: “Japan is closed.”"
    expect wharf.faults(c1)
      == [["It has been replaced by statement 2.", "The buyer has changed."], []]
    expect [1, 2].map(n => wharf.statement(c1, n)).map(it => Text("{it.market}, {it.buyer}"))
      == ["Japan, Tokyo Fresh", "China, Shanghai Produce"]

    set_wait(firm.officer, firm.china, firm.copper, 12)
    expect wharf.statuses() == [:at_risk, :at_risk] and wharf.faults(c1)[1].size == 2
  })
}

test "a load is diverted up to and including its arrival date, in New Zealand" with scenarios {
  play(() => {
    wharf = set_up_wharf()
    (firm, c1) = (copy wharf.firm, copy wharf.c1)
    wharf.depart_with_both()

    // It's now 1 a.m. on 21 March there, and still 20 March in UTC.
    wait(24h * 19 + 3h)
    expect firm.officer.send(wharf.diversion_of(c1, firm.china)) fails e
      and e.message == "C-1 arrived on 20 Mar 2027, so it can't be diverted."
    expect wharf.edit_as(firm.pat, c1, it => { it.arrives_on = date("2027-03-21") }) fails e
      and e.kind is :forbidden
    wharf.edit_as(firm.officer, c1, it => { it.arrives_on = date("2027-03-21") })
    firm.officer.send(wharf.diversion_of(c1, firm.china))
    expect wharf.markets() == ["China", "China"]
  })
}

test "a diversion takes a departure, another market, a pallet and a page that's up to date"
    with scenarios {
  play(() => {
    wharf = set_up_wharf()
    (firm, c1) = (copy wharf.firm, copy wharf.c1)
    wharf.depart_with_both()
    for (call, refusal) in [
      (wharf.diversion_of(wharf.c2, firm.japan), "C-2 hasn't departed."),
      (wharf.diversion_of(c1, firm.japan), "It's already headed for Japan."),
      (wharf.diversion_of(c1, "mars"), "Choose a market."),
    ] {
      expect firm.officer.send(call) fails e and e.message == refusal
    }

    before_the_spray = wharf.diversion_of(c1, firm.china)
    report_copper(firm)
    expect firm.officer.send(before_the_spray) fails e and e.code == "changed_elsewhere"

    for (id, is_last) in [(copy wharf.kp2, false), (copy wharf.kp1, true)] {
      stale = wharf.diversion_of(c1, firm.china)
      firm.officer.send(Server.corrections.decide(seen_by(firm.pat, id), :return_to_store, "Why."))
      expect firm.officer.send(stale) fails e
        and if is_last { e.message == "C-1 has no pallets." } else { e.code == "changed_elsewhere" }
    }

    expect wharf.markets() == ["Japan", "Japan"]
  })
}

test "of two diversions and a return at once, just one is saved" with scenarios {
  play(() => {
    wharf = set_up_wharf()
    (firm, c1) = (copy wharf.firm, copy wharf.c1)
    wharf.depart_with_both()
    attempts = [
      wharf.diversion_of(c1, firm.china),
      wharf.diversion_of(c1, wharf.eu),
      Server.corrections.decide(seen_by(firm.pat, wharf.kp1), :return_to_store, "Why."),
    ]

    simulate(only: [], () => {
      are_saved = tasks.map_index(3, i => firm.officer.post_call(attempts[i]).status() == 200)
      market = ["China", "EU", "Japan"][are_saved.find(true) else panic("none was saved")]
      expect are_saved.count(it => it) == 1 and wharf.markets() == [market, market]
      expect wharf.page(c1).statements.size == if are_saved[2] { 1 } else { 2 }
    })
  })
}
