import test_tabs { css }
import server/scenarios { kill, start, wait }
import ./main { play }
import ./testing/accounts { invited }
import ./testing/exporter { Exporter, pack_north, report_copper, set_up, status_of }
import ./testing/forms { give_reason }

test "a mistaken spray holds its pallets until the officer strikes it out"
    with scenarios, test_tabs {
  play(() => {
    firm = set_up()
    id = pack_north(firm)
    report_copper(firm)
    orchard = firm.gina.open_tab("/blocks/{firm.north}", browser: "phone")
    expect not orchard.is_visible("Strike out")
    give_reason(orchard, "Report a mistake", "It was South.")
    expect status_of(firm, id) is :held

    office = firm.officer.open_tab("/holds")
    office.click("Copper on Riverbend · North on 15 Feb 2027")
    give_reason(office, "Strike out", "The GPS log agrees.")
    expect office.texts(css(".diary .two-lines > *")) == [
      "Copper Struck out",
      "Reported as a mistake by gina, 1 Mar 2027 at 10:00 PM: “It was South.”",
      "Struck out by Compliance, 1 Mar 2027 at 10:00 PM: “The GPS log agrees.”",
    ]
    expect status_of(firm, id) is :cleared
    expect firm.officer.send(Server.spray_review.waiting()).is_empty()
  })
}

test "a spray that the officer lets stand goes on counting" with scenarios, test_tabs {
  play(() => {
    firm = set_up()
    id = pack_north(firm)
    report_copper(firm)
    spray_id = copy firm.gina.send(Server.sprays.diary(firm.north))[0].id
    reporting = Server.spray_review.report_mistake(firm.north, spray_id, "It was South.")
    firm.gina.send(reporting)
    give_reason(firm.officer.open_tab("/blocks/{firm.north}"), "Let it stand", "It was North.")
    expect status_of(firm, id) is :held
    expect firm.officer.send(Server.spray_review.waiting()).is_empty()
    expect firm.gina.send(reporting) fails e
      and e.message == "That spray has already been reported."
    expect report_copper(firm) fails e and e.message.contains("is already logged")
  })
}

test "only an officer decides on a spray, and only once" with scenarios {
  play(() => {
    firm = set_up()
    report_copper(firm)
    id = copy firm.gina.send(Server.sprays.diary(firm.north))[0].id
    reporting = Server.spray_review.report_mistake(firm.north, id, "Why not.")
    striking = Server.spray_review.strike_out(firm.north, id, Seen.of(Mark.logged), "Why not.")
    upholding = Server.spray_review.uphold(firm.north, id, "Why not.")
    expect firm.hemi.send(reporting) fails e and e.kind is :not_found
    expect firm.pat.send(reporting) fails e and e.kind is :forbidden
    for caller in [copy firm.gina, copy firm.pat] {
      expect caller.send(striking) fails e and e.kind is :forbidden
      expect caller.send(upholding) fails e and e.kind is :forbidden
    }

    firm.officer.send(striking)
    expect firm.officer.send(upholding) fails e
      and e.message == "That spray has already been struck out."
  })
}

test "a spray isn't struck out over a decision that the officer hasn't seen"
    with scenarios, test_tabs {
  play(() => {
    firm = set_up()
    pallet_id = pack_north(firm)
    report_copper(firm)
    id = copy firm.gina.send(Server.sprays.diary(firm.north))[0].id
    firm.gina.send(Server.spray_review.report_mistake(firm.north, id, "It was South."))
    tab = invited("olive", :officer).0.open_tab("/blocks/{firm.north}")
    tab.click("Strike out")
    tab.type("For the record", "Taking her word for it.")
    firm.officer.send(Server.spray_review.uphold(firm.north, id, "The lab found copper."))
    tab.click(css("dialog .primary"))
    expect status_of(firm, pallet_id) is :held
    expect tab.has_text(css("dialog"), "has changed since you saw it")

    // Having read why it was let stand, she can still overrule that.
    tab.click("Cancel")
    expect tab.has_text(css(".diary"), "The lab found copper.")
    give_reason(tab, "Strike out", "The lab mixed up its samples.")
    expect status_of(firm, pallet_id) is :cleared
  })
}

// Takes North's first spray through each mark in turn, as far as this one.
fn advance(firm: Exporter, wanted: Mark) {
  loop {
    spray = copy firm.gina.send(Server.sprays.diary(firm.north))[0]
    if spray.mark == wanted { return }
    firm.officer.send(match spray.mark {
      :logged => Server.spray_review.report_mistake(firm.north, spray.id, "Meanwhile.")
      :queried => Server.spray_review.uphold(firm.north, spray.id, "Meanwhile.")
      else =>
        Server.spray_review.strike_out(firm.north, spray.id, Seen.of(spray.mark), "Meanwhile.")
    })
  }
}

test "a step in a diary is saved just when the spray stands as it was shown"
    with scenarios, test_tabs {
  set_time_limit(5m)
  (shown, button) = each(
    (Mark.logged, "Report a mistake"),
    (Mark.logged, "Strike out"),
    (Mark.queried, "Let it stand"),
    (Mark.queried, "Strike out"),
    (Mark.upheld, "Strike out"),
  )
  latest = each(Mark.all.filter(mark => Int(mark) >= Int(shown)))
  play(() => {
    firm = set_up()
    report_copper(firm)
    advance(firm, shown)
    person = if button == "Report a mistake" { copy firm.gina } else { copy firm.officer }
    tab = person.open_tab("/blocks/{firm.north}")
    tab.click(button)
    tab.type("For the record", "From the screen.")
    advance(firm, latest)
    tab.click(css("dialog .primary"))
    remarks = firm.gina.send(Server.sprays.diary(firm.north))[0].remarks
    expect remarks.any(it => it.line.text == "From the screen.") == (latest == shown)
  })
}

test "a diary shows every remark on a spray, oldest first, to all who may open it"
    with scenarios, test_tabs {
  set_time_limit(3m)
  play(() => {
    firm = set_up()
    report_copper(firm)
    address: Text = "/blocks/{firm.north}"
    give_reason(firm.gina.open_tab(address, browser: "phone"), "Report a mistake", "Wrong block")
    wait(5m)
    office = firm.officer.open_tab(address, browser: "office")
    give_reason(office, "Let it stand", "The invoice names it")
    wait(5m)
    give_reason(office, "Strike out", "Invoice reissued")
    kill()
    start([])

    for i, reader in [copy firm.gina, copy firm.pat, copy firm.officer] {
      expect reader.open_tab(address, browser: "reader {i}").texts(css(".diary small")) == [
        "Reported as a mistake by gina, 1 Mar 2027 at 10:00 PM: “Wrong block”",
        "Let stand by Compliance, 1 Mar 2027 at 10:05 PM: “The invoice names it”",
        "Struck out by Compliance, 1 Mar 2027 at 10:10 PM: “Invoice reissued”",
      ]
    }

    expect firm.hemi.send(Server.sprays.diary(firm.north)) fails e and e.kind is :not_found
  })
}
