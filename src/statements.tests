import calls { Edit }
import test_tabs { css }
import server/scenarios { becomes_true, checkpoint, kill, last_as_reply, start, wait }
import ./blocks
import ./corrections
import ./main { play }
import ./spray_review
import ./sprays
import ./waits { Sheet }
import ./testing/export_calls { correction_of, loading_of, risk_seen_by, seen_by, unloading_of }
import ./testing/exporter { report_copper }
import ./testing/values { contents_of, date, hayward }
import ./testing/wharf { Wharf, set_up_wharf }

const copper = "KP-1 isn't cleared for Japan, because of Copper on Riverbend · Top on 15 Feb 2027."

fn correct_kp2(wharf: Wharf, picked_on: Str) {
  wanted = contents_of("KP-2", [(wharf.firm.east, picked_on)])
  _ = wharf.firm.officer.send(correction_of(wharf.firm.officer, wharf.kp2, wanted))
}

fn return_to_store(wharf: Wharf, id: Str) {
  wharf.firm.officer.send(
    Server.corrections.decide(seen_by(wharf.firm.pat, id), :return_to_store, "Why.")
  )
}

test "a statement keeps its words, and is valid only while its pallets are cleared"
    with scenarios, test_tabs {
  play(() => {
    wharf = set_up_wharf()
    (firm, c1) = (copy wharf.firm, copy wharf.c1)
    wharf.depart_with_both()
    north = hayward("Riverbend", "North", firm.gina_id)
    _ = firm.officer.send(
      Server.blocks.update(firm.north, Edit.of(north, hayward("Riverbend", "Top", firm.gina_id)))
    )

    tab = firm.pat.open_tab("/consignments/{c1}")
    tab.click("Statement 1")
    expect tab.texts(css(".validity hgroup"))
      == ["Valid Every pallet below is cleared for Japan, as checked on 1 Mar 2027 at 10:00 PM."]
    expect tab.texts(css(".particulars dd")) == [
      "C-1",
      "Japan",
      "Tokyo Fresh",
      "Southern Star",
      "pat",
      "1 Mar 2027 at 10:00 PM, New Zealand time",
    ]
    expect tab.texts(css("tbody tr"))
      == ["KP-1 Riverbend · North, picked 25 Feb 2027", "KP-2 Hilltop · East, picked 25 Feb 2027"]

    report_copper(firm)
    expect becomes_true(15s, () => tab.texts(css(".validity hgroup")) == ["Not valid {copper}"])
    tab.set_printing(true)
    expect tab.is_visible("Not valid") and tab.is_visible(copper) and not tab.is_visible("Print")
    expect tab.has_text(css("thead"), "Not valid")
    expect firm.gina.open_tab(tab.address(), browser: "phone")
      .is_visible("Only a packer or a compliance officer can do that.")

    firm.officer.send(
      Server.corrections.follow_up(risk_seen_by(firm.pat, wharf.kp1), "Told the buyer.")
    )
    expect wharf.faults(c1) == [[copper]]
    expect firm.officer.send(wharf.reissue_of(c1)) fails e and e.message == copper

    spray_id = copy firm.pat.send(Server.sprays.diary(firm.north))[0].id
    firm.officer.send(
      Server.spray_review.strike_out(firm.north, spray_id, Seen.of(:logged), "Not sprayed.")
    )
    expect wharf.faults(c1) == [[]]
  })
}

test "a statement isn't valid while its buyer differs, whatever the arrival date"
    with scenarios, test_tabs {
  play(() => {
    wharf = set_up_wharf()
    (firm, c1) = (copy wharf.firm, copy wharf.c1)
    firm.pat.send(loading_of(c1, firm.japan, "KP-1"))
    firm.pat.send(wharf.departure_of(c1))
    wharf.edit_as(firm.officer, c1, it => { it.arrives_on = date("2027-03-22") })
    expect wharf.faults(c1) == [[]]

    wharf.edit_as(firm.officer, c1, it => { it.buyer = "Osaka Fruit" })
    tab = firm.pat.open_tab("/consignments/{c1}")
    expect tab.texts(css(".statements .danger")) == ["The buyer has changed.", "Not valid"]
    tab.click("Statement 1")
    for is_printing in [false, true] {
      tab.set_printing(is_printing)
      for words in ["Tokyo Fresh", "Not valid", "The buyer has changed."] {
        expect tab.is_visible(words)
      }

      expect not tab.screen().contains("Osaka")
    }

    wharf.edit_as(firm.officer, c1, it => { it.buyer = "Tokyo Fresh" })
    expect becomes_true(15s, () => tab.texts(css(".validity h2")) == ["Valid"])
    expect wharf.faults(c1) == [[]]
  })
}

test "a new vessel calls for a fresh statement" with scenarios, test_tabs {
  play(() => {
    wharf = set_up_wharf()
    (firm, c1) = (copy wharf.firm, copy wharf.c1)
    firm.pat.send(loading_of(c1, firm.japan, "KP-1"))
    firm.pat.send(wharf.departure_of(c1))
    wharf.edit_as(firm.officer, c1, it => { it.vessel = "Tasman Trader" })
    expect wharf.faults(c1) == [["The vessel has changed."]]

    firm.officer.open_tab("/consignments/{c1}").click("Issue a fresh statement")
    expect [1, 2].map(n => Text(wharf.statement(c1, n).vessel))
      == ["Southern Star", "Tasman Trader"]
    expect wharf.faults(c1)
      == [["It has been replaced by statement 2.", "The vessel has changed."], []]

    // Going back to the first vessel doesn't bring back the first statement.
    wharf.edit_as(firm.officer, c1, it => { it.vessel = "Southern Star" })
    expect wharf.faults(c1)
      == [["It has been replaced by statement 2."], ["The vessel has changed."]]
  })
}

test "a printed statement names its issuer, and not whoever printed it" with scenarios, test_tabs {
  play(() => {
    wharf = set_up_wharf()
    wharf.depart_with_both()
    wharf.firm.officer.send(wharf.reissue_of(wharf.c1))
    tab = wharf.firm.pat.open_tab("/consignments/{wharf.c1}/statements/2")
    expect tab.is_visible("Account menu") and tab.screen().contains("Packer")

    tab.set_printing(true)
    expect tab.is_visible("Compliance") and not tab.is_visible("Account menu")
    for words in ["pat", "Packer"] { expect not tab.screen().contains(words) }
  })
}

test "changing a name back mends only that fault, and only if it's letter for letter"
    with scenarios {
  play(() => {
    wharf = set_up_wharf()
    (officer, c1) = (copy wharf.firm.officer, copy wharf.c1)
    wharf.depart_with_both()
    correct_kp2(wharf, "2027-02-24")
    wharf.edit_as(officer, c1, it => {
      it.buyer = "TOKYO FRESH"
      it.vessel = "Coral Chief"
    })

    faults: List<Text> = [
      "The buyer has changed.",
      "The vessel has changed.",
      "KP-2 has been corrected.",
    ]
    expect wharf.faults(c1) == [copy faults]
    wharf.edit_as(officer, c1, it => { it.buyer = "Tokyo Fresh" })
    expect wharf.faults(c1)[0] == faults[1..]
    wharf.edit_as(officer, c1, it => { it.vessel = "Southern Star" })
    expect wharf.faults(c1)[0] == faults[2..]
  })
}

test "a spray against a load at sea names it to the officer and the packer, but not the grower"
    with scenarios, test_tabs {
  play(() => {
    wharf = set_up_wharf()
    wharf.depart_with_both()
    since = checkpoint()
    report_copper(wharf.firm)
    wait(1m)
    expect last_as_reply(since.outgoing_calls("MAIL officer@example.com")).body
      .contains("KP-1 (already shipped, in consignment C-1)")

    packhouse = wharf.firm.pat.open_tab("/holds").screen()
    orchard = wharf.firm.gina.open_tab("/holds", browser: "phone").screen()
    expect orchard.contains("KP-1")
    for words in ["C-1", "Southern Star", "20 Mar"] {
      expect packhouse.contains(words) and not orchard.contains(words)
    }
  })
}

test "a correction or a return calls for a fresh statement, and all outlast a restart"
    with scenarios, test_tabs {
  play(() => {
    wharf = set_up_wharf()
    (firm, c1) = (copy wharf.firm, copy wharf.c1)
    wharf.depart_with_both()
    correct_kp2(wharf, "2027-02-24")
    expect wharf.faults(c1) == [["KP-2 has been corrected."]]

    tab = firm.officer.open_tab("/consignments/{c1}")
    tab.click("Issue a fresh statement")
    expect wharf.faults(c1) == [["It has been replaced by statement 2."], []]
    return_to_store(wharf, wharf.kp1)
    expect wharf.faults(c1)[1] == ["KP-1 is no longer in the consignment."]
    firm.officer.send(wharf.reissue_of(c1))
    firm.pat.send(loading_of(wharf.c2, wharf.firm.china, "KP-1"))

    kill()
    start([])
    tab.reload()
    expect tab.texts(css(".statements a, .statements .badge"))
      == ["Statement 3", "Valid", "Statement 2", "Not valid", "Statement 1", "Not valid"]
    (kp1, kp2) = ("KP-1 Riverbend · North, picked 25 Feb 2027", "KP-2 Hilltop · East, picked")
    for (number, mark, rows) in [
      (1, "Not valid", "{kp1}; {kp2} 25 Feb 2027"),
      (2, "Not valid", "{kp1}; {kp2} 24 Feb 2027"),
      (3, "Valid", "{kp2} 24 Feb 2027"),
    ] {
      tab.visit("/consignments/{c1}/statements/{number}")
      expect tab.texts(css(".validity h2")) == [mark]
        and tab.texts(css("tbody tr")).join("; ") == rows
    }

    tab.visit("/consignments/{c1}/statements/4")
    expect tab.is_visible("There's no such statement.")
  })
}

test "a statement lists just the pallets that departed, and each consignment counts from 1"
    with scenarios {
  play(() => {
    wharf = set_up_wharf()
    firm = copy wharf.firm
    firm.pat.send(loading_of(wharf.c1, wharf.firm.japan, "KP-1 KP-2"))
    report_copper(firm)
    firm.pat.send(unloading_of(wharf.c1, "KP-1"))
    firm.pat.send(loading_of(wharf.c2, wharf.firm.china, "KP-1"))
    for (id, label) in [(copy wharf.c1, "KP-2"), (copy wharf.c2, "KP-1")] {
      firm.pat.send(wharf.departure_of(id))
      expect wharf.statement(id, 1).pallets.map(it => Text(it.label)) == [label]
      expect wharf.faults(id) == [[]]
    }
  })
}

test "correcting a pallet back doesn't make its statement valid" with scenarios {
  play(() => {
    wharf = set_up_wharf()
    wharf.depart_with_both()
    correct_kp2(wharf, "2027-02-24")
    correct_kp2(wharf, "2027-02-25")
    expect wharf.faults(wharf.c1) == [["KP-2 has been corrected."]]
  })
}

test "a statement keeps the names that its market and its issuer had" with scenarios {
  play(() => {
    wharf = set_up_wharf()
    firm = copy wharf.firm
    wharf.depart_with_both()
    firm.officer.send(wharf.reissue_of(wharf.c1))
    _ = firm.officer.send(Server.account.rename(Edit.of("Compliance", "Olive")))
    sheet = copy firm.officer.send(Server.waits.whole_table()).markets[0].sheet
    _ = firm.officer.send(Server.waits.update(:market, firm.japan, Edit.of(sheet, Sheet {
      ..sheet,
      name: "Nippon",
    })))

    statement = wharf.statement(wharf.c1, 2)
    expect statement.issuer == "Compliance" and statement.market == "Japan"
    expect wharf.faults(wharf.c1)[1] == []
  })
}

test "a fresh statement takes an officer, a departure, a pallet and a page that's up to date"
    with scenarios {
  play(() => {
    wharf = set_up_wharf()
    (firm, c1) = (copy wharf.firm, copy wharf.c1)
    firm.pat.send(loading_of(c1, firm.japan, "KP-1 KP-2"))
    expect firm.officer.send(wharf.reissue_of(c1)) fails e and e.message == "C-1 hasn't departed."
    firm.pat.send(wharf.departure_of(c1))
    expect firm.pat.send(wharf.reissue_of(c1)) fails e and e.kind is :forbidden

    stale = wharf.reissue_of(c1)
    match each(0..4) {
      0 => correct_kp2(wharf, "2027-02-24")
      1 => wharf.edit_as(firm.officer, c1, it => { it.buyer = "Osaka Fresh" })
      2 => firm.officer.send(wharf.reissue_of(c1))
      else => return_to_store(wharf, wharf.kp2)
    }

    expect firm.officer.send(stale) fails e and e.code == "changed_elsewhere"
    for pallet in wharf.page(c1).pallets { return_to_store(wharf, pallet.id) }
    expect firm.officer.send(wharf.reissue_of(c1)) fails e and e.message == "C-1 has no pallets."
  })
}
