import tasks
import test_tabs { css }
import server/scenarios { checkpoint, wait }
import ../share/status { Status }
import ./dispatch
import ./holds
import ./main { play }
import ./pallets
import ./records { Days, Label }
import ./testing/accounts { invited }
import ./testing/export_calls {
  correction_of, recording, risk_seen_by, seen_by, set_wait, spraying,
}
import ./testing/exporter { Exporter, pack_north, report_copper, set_up, status_of }
import ./testing/forms { enter_fruit, give_reason, open_correction }
import ./testing/values { contents_of }
import ./testing/wharf { set_up_wharf }

test "the officer corrects a picking date, and the history keeps both" with scenarios, test_tabs {
  play(() => {
    firm = set_up()
    report_copper(firm)
    tab = firm.officer.open_tab("/pallets/{pack_north(firm)}")
    tab.click("More")
    tab.click("Correct its label or fruit")
    tab.type("Block 1 picked on", "2027-03-01")
    tab.type("For the record", "The bin card says 1 March.")
    tab.click("Save correction")
    expect tab.texts(css(".banner h2")) == ["Cleared"]
    expect tab.texts(css(".history p")) == [
      "Corrected to KP-1, with Riverbend · North picked 1 Mar 2027: “The bin card says 1 March.”",
      "Recorded as KP-1 for Japan, with Riverbend · North picked 25 Feb 2027.",
    ]
  })
}

test "a correction that only repeats a picking changes nothing" with scenarios, test_tabs {
  play(() => {
    wharf = set_up_wharf()
    wharf.depart_with_both()
    before = wharf.pallet_history(wharf.kp1)
    tab = wharf.firm.officer.open_tab("/pallets/{wharf.kp1}")
    open_correction(tab)
    tab.click("Add another block or date")
    enter_fruit(tab, 2, "Riverbend · North", "2027-02-25")
    tab.click("Save correction")
    expect tab.is_visible("Nothing has been changed.")
    expect wharf.pallet_history(wharf.kp1) == before and wharf.faults(wharf.c1) == [[]]
  })
}

test "a packer can't lift a hold by editing, cancelling or recording again"
    with scenarios, test_tabs {
  play(() => {
    firm = set_up()
    id = pack_north(firm)
    report_copper(firm)
    expect not firm.pat.open_tab("/pallets/{id}").is_visible("More")

    change = Edit.of(
      contents_of("KP-1", [(firm.north, "2027-02-25")]),
      contents_of("KP-1", [(firm.north, "2027-03-01")]),
    )
    expect firm.pat.send(Server.corrections.correct(id, 0, change, "Typo.")) fails e
      and e.kind is :forbidden
    for decision in Decision.all {
      expect firm.pat.send(
        Server.corrections.decide(seen_by(firm.pat, id), decision, "Typo.")
      ) fails e and e.kind is :forbidden
    }

    expect firm.pat.send(Server.corrections.follow_up(risk_seen_by(firm.pat, id), "Typo.")) fails e
      and e.kind is :forbidden
    expect firm.pat.send(recording("KP1", firm.japan, [(firm.north, "2027-03-01")])) fails e
      and e.message == "Pallet KP-1 has already been recorded."
    expect status_of(firm, id) is :held
  })
}

test "a cancelled pallet can't ship, and is held again if it's brought back"
    with scenarios, test_tabs {
  play(() => {
    firm = set_up()
    id = pack_north(firm)
    report_copper(firm)
    tab = firm.officer.open_tab("/pallets/{id}")
    tab.click("More")
    give_reason(tab, "Cancel pallet", "Broken down.")
    expect firm.pat.send(Server.holds.count()) == 0 and tab.count(css(".verdicts")) == 0
    expect firm.pat.send(Server.dispatch.ship(seen_by(firm.pat, id))) fails e
      and e.message == "KP-1 has been cancelled."
    tab.click("More")
    give_reason(tab, "Return to store", "That was KP-7.")
    expect status_of(firm, id) is :held
    expect firm.officer.send(
      Server.corrections.follow_up(risk_seen_by(firm.pat, id), "It's fine.")
    ) fails e and e.message == "That can't be done to a pallet whose status is “On hold”."
  })
}

test "a follow-up covers only the sprays that the officer saw" with scenarios, test_tabs {
  play(() => {
    firm = set_up()
    id = pack_north(firm)
    firm.pat.send(Server.dispatch.ship(seen_by(firm.pat, id)))
    report_copper(firm)
    give_reason(firm.officer.open_tab("/pallets/{id}"), "Record a follow-up", "Told the importer.")
    expect status_of(firm, id) is :followed_up and firm.pat.send(Server.holds.count()) == 0

    _ = firm.gina.send(spraying(firm.north, firm.oil, "2027-02-24"))
    expect status_of(firm, id) is :at_risk
    stale = risk_seen_by(firm.pat, id)
    _ = firm.gina.send(spraying(firm.north, firm.oil, "2027-02-23"))
    expect firm.officer.send(Server.corrections.follow_up(stale, "Told them again.")) fails e
      and e.code == "changed_elsewhere"
  })
}

test "a cancelled pallet keeps its label, against a new pallet or a correction" with scenarios {
  play(() => {
    firm = set_up()
    firm.officer.send(
      Server.corrections.decide(seen_by(firm.pat, pack_north(firm)), :cancel, "Broken down.")
    )
    fruit: [(Str, Str)] = [(firm.east, "2027-02-25")]
    id = firm.pat.send(recording("KP-2", firm.japan, fruit))
    change = Edit.of(contents_of("KP-2", fruit), contents_of("kp1", fruit))
    refusal = "Pallet KP-1 has already been recorded."
    expect firm.pat.send(recording("KP-1", firm.japan, fruit)) fails e and e.message == refusal
    expect firm.officer.send(Server.corrections.correct(id, 0, change, "Typo.")) fails e
      and e.message == refusal
  })
}

test "a corrected picking can't be a year old on the day its pallet was recorded" with scenarios {
  play(() => {
    firm = set_up()
    id = firm.pat.send(recording("KP-1", firm.japan, [(firm.north, "2026-03-02")]))
    wait(24h * 9)
    was = contents_of("KP-1", [(firm.north, "2026-03-02")])
    too_old = Edit.of(was, contents_of("KP-1", [(firm.north, "2026-03-01")]))
    expect firm.officer.send(Server.corrections.correct(id, 0, too_old, "Typo.")) fails e
      and e.message == "That's a year or more ago. Check the year."
    later = Edit.of(was, contents_of("KP-1", [(firm.north, "2026-03-03")]))
    _ = firm.officer.send(Server.corrections.correct(id, 0, later, "Typo."))
  })
}

// Ships a pallet to Japan, which then turns out to be four days short of the wait.
fn ship_too_soon(firm: Exporter) -> Text {
  id = pack_north(firm)
  firm.pat.send(Server.dispatch.ship(seen_by(firm.pat, id)))
  report_copper(firm)
  id
}

fn expect_statuses(firm: Exporter, id: Str, for_japans_waits: [(Days?, Status)]) {
  for (days, expected) in for_japans_waits {
    set_wait(firm.officer, firm.japan, firm.copper, days)
    expect status_of(firm, id) == expected
    for reader in [copy firm.officer, copy firm.gina] {
      expect reader.send(Server.holds.board()).holds.size
        == if expected is :at_risk { 1 } else { 0 }
    }
  }
}

test "a follow-up stands only while the wait is no longer than the officer saw"
    with scenarios, test_tabs {
  play(() => {
    firm = set_up()
    id = ship_too_soon(firm)
    give_reason(firm.officer.open_tab("/pallets/{id}"), "Record a follow-up", "Told the importer.")
    expect_statuses(firm, id, [
      (365, :at_risk),
      (15, :at_risk),
      (14, :followed_up),
      (12, :followed_up),
      (none, :at_risk),
      (10, :shipped),
    ])

    set_wait(firm.officer, firm.china, firm.copper, 365)
    expect_statuses(firm, id, [(14, :followed_up)])
  })
}

type Change = unheard | before_asking | while_typing

test "a follow-up is refused if its wait has changed since the page showed it"
    with scenarios, test_tabs {
  set_time_limit(3m)
  change = each(Change.all)
  play(() => {
    (firm, (olive, _)) = (set_up(), invited("olive", :officer))
    id = ship_too_soon(firm)
    firm.officer.send(
      Server.corrections.follow_up(risk_seen_by(firm.pat, id), "Told the importer.")
    )
    set_wait(olive, firm.japan, firm.copper, 21)
    tab = firm.officer.open_tab("/pallets/{id}")
    if change is :before_asking {
      set_wait(olive, firm.japan, firm.copper, 365)
      wait(20s)
    }

    tab.click("Record a follow-up")
    tab.type("For the record", "Told them again.")
    if change is :unheard { tab.set_network(:late_request(2s)) }
    if change is :while_typing {
      expect tab.has_text(css("dialog"), "(Copper: 21 days)")
      set_wait(olive, firm.japan, firm.copper, 365)
      wait(20s)
    }

    tab.click(css("dialog .primary"))
    if change is :unheard { set_wait(olive, firm.japan, firm.copper, 365) }
    wait(20s)
    expect tab.has_text(css("dialog"), "changed")
      and tab.has_text(css("dialog"), "(Copper: 365 days)")
    expect_statuses(firm, id, [(21, :at_risk)])

    tab.set_network(:ok)
    tab.reload()
    give_reason(tab, "Record a follow-up", "Told them again.")
    expect_statuses(firm, id, [(21, :followed_up), (15, :followed_up), (22, :at_risk)])
  })
}

test "a new follow-up replaces the old one, and one at a blank wait covers any" with scenarios {
  play(() => {
    firm = set_up()
    id = ship_too_soon(firm)
    set_wait(firm.officer, firm.japan, firm.copper, none)
    firm.officer.send(Server.corrections.follow_up(risk_seen_by(firm.pat, id), "Recalled."))
    expect_statuses(firm, id, [(365, :followed_up), (none, :followed_up), (10, :shipped)])

    // Only the oil is against it now, so that's all that the next follow-up is about.
    _ = firm.gina.send(spraying(firm.north, firm.oil, "2027-02-24"))
    firm.officer.send(Server.corrections.follow_up(risk_seen_by(firm.pat, id), "Tested for oil."))
    wait(1m)
    since = checkpoint()
    expect_statuses(firm, id, [(10, :followed_up), (11, :at_risk)])
    wait(1m)
    expect since.outgoing_calls("MAIL").size == 1
  })
}

test "a changed wait stops no other decision, nor a follow-up that doesn't rest on it"
    with scenarios {
  play(() => {
    firm = set_up()
    id = ship_too_soon(firm)
    risk = risk_seen_by(firm.pat, id)
    set_wait(firm.officer, firm.china, firm.copper, 8)
    set_wait(firm.officer, firm.japan, firm.oil, 4)
    firm.officer.send(Server.corrections.follow_up(risk, "Recalled."))

    seen = seen_by(firm.pat, id)
    set_wait(firm.officer, firm.japan, firm.copper, 21)
    firm.officer.send(Server.corrections.decide(seen, :return_to_store, "It came back."))
  })
}

test "if a follow-up and a ban race, the pallet ends up on the hold list" with scenarios {
  play(() => {
    (firm, (olive, _)) = (set_up(), invited("olive", :officer))
    id = ship_too_soon(firm)
    following_up = Server.corrections.follow_up(risk_seen_by(firm.pat, id), "Told the importer.")
    simulate(only: [], () => {
      _ = tasks.map_index(2, i => {
        if i == 0 {
          _ = firm.officer.post_call(following_up)
        } else {
          set_wait(olive, firm.japan, firm.copper, 365)
        }
      })

      expect status_of(firm, id) is :at_risk
    })
  })
}

// ## Two officers at once

fn fruit_on(firm: Exporter, id: Str) -> List<Text> {
  firm.pat.send(Server.pallets.one(id)).fruit.map(it => Text("{it.block} {it.picked_on}"))
}

fn pack_all_three(firm: Exporter, label: Label) -> Text {
  day = "2027-02-25"
  firm.pat.send(recording(label, firm.japan, [
    (firm.north, day),
    (firm.south, day),
    (firm.east, day),
  ]))
}

const overtaken = "This pallet has been corrected since you opened the form, so nothing was saved. Start again from the pallet as it now stands."

test "a correction is refused once another has been saved, until its officer starts again"
    with scenarios, test_tabs {
  set_time_limit(3m)
  both_remove_north = each(false, true)
  play(() => {
    firm = set_up()
    _ = firm.gina.send(spraying(firm.south, firm.copper, "2027-02-15"))
    id = pack_all_three(firm, "KP-3")
    olive = firm.officer.open_tab("/pallets/{id}")
    owen = invited("owen", :officer).0.open_tab("/pallets/{id}", browser: "owen")
    for tab in [olive, owen] { open_correction(tab) }
    if both_remove_north {
      olive.click("Remove block 1")
    } else {
      olive.type("Block 1 picked on", "2027-03-01")
    }

    owen.click("Remove block 1")
    owen.click("Save correction")
    for _ in 0..2 {
      wait(2s)
      olive.click("Save correction")
      expect fruit_on(firm, id) == ["Riverbend · South 2027-02-25", "Hilltop · East 2027-02-25"]
    }

    expect olive.is_visible(overtaken) and status_of(firm, id) is :held
    expect firm.pat.send(Server.pallets.one(id)).history.size == 2

    olive.click("Start again")
    expect not olive.is_visible(overtaken) and olive.count(css(".pick-fields")) == 2
    expect ["Block 1", "Block 1 picked on", "Block 2", "Block 2 picked on"].map(
      it => olive.value(it)
    ) == ["Riverbend · South", "2027-02-25", "Hilltop · East", "2027-02-25"]
    olive.type("Block 2 picked on", "2027-02-26")
    olive.type("For the record", "Why.")
    firm.pat.send(Server.dispatch.redirect(seen_by(firm.pat, id), firm.china))
    wait(2s)
    olive.click("Save correction")
    expect fruit_on(firm, id) == ["Riverbend · South 2027-02-25", "Hilltop · East 2027-02-26"]
  })
}

test "of two corrections from the same pallet at once, just one is saved" with scenarios {
  play(() => {
    firm = set_up()
    id = pack_north(firm)
    days = ["2027-02-26", "2027-02-27"]
    attempts =
      days.map(day => correction_of(firm.pat, id, contents_of("KP-1", [(firm.north, day)])))
    simulate(only: [], () => {
      are_saved = tasks.map_index(2, i => firm.officer.post_call(attempts[i]).status() == 200)
      expect are_saved[0] != are_saved[1]
      expect fruit_on(firm, id) == ["Riverbend · North {days[if are_saved[0] { 0 } else { 1 }]}"]
    })
  })
}
