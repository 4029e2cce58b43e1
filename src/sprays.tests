import test_tabs { BrowserTab, css }
import server/scenarios { anonymous, kill, start, wait }
import ./account
import ./main { play }
import ./testing/accounts { signed_in }
import ./testing/export_calls { spraying }
import ./testing/exporter { pack_north, set_up, status_of }
import ./testing/values { date }

test "a grower logs one spray on two blocks, and a lost reply doesn't double it"
    with scenarios, test_tabs {
  play(() => {
    firm = set_up()
    tab = firm.gina.open_tab("/blocks/{firm.north}")
    expect tab.is_visible("No sprays have been logged on this block.")
    tab.click("Log a spray")
    expect tab.value("Sprayed on") == ""
    tab.type("Product used", "Copper")
    tab.type("Blocks sprayed", "south")
    tab.click("Riverbend · South")
    tab.type("Sprayed on", "2027-02-20")
    tab.type("Note (optional)", "Light wind")
    tab.set_network(:lost_reply(1))
    tab.click("Log spray")
    wait(20s)
    expect tab.texts(css(".diary tbody tr"))
      == ["Copper Light wind 20 Feb 2027 1 Mar 2027 by gina Report a mistake"]
    expect firm.gina.send(Server.sprays.diary(firm.south)).size == 1
  })
}

test "a spray is logged only by the block's grower or an officer" with scenarios {
  play(() => {
    firm = set_up()
    call = spraying(firm.north, firm.copper, "2027-02-20")
    expect firm.hemi.send(call) fails e and e.message == "That block doesn't exist, or isn't yours."
    expect firm.pat.send(call) fails e and e.kind is :forbidden
    expect anonymous().send(call) fails e and e.kind is :signed_out
    _ = firm.officer.send(call)
    expect firm.hemi.send(Server.sprays.diary(firm.north)) fails e and e.kind is :not_found
  })
}

test "nothing is logged if one of the blocks is someone else's" with scenarios {
  play(() => {
    firm = set_up()
    both = NewSpray {
      block_ids: [firm.east, firm.north],
      product_id: firm.oil,
      sprayed_on: date("2027-02-20"),
    }

    expect firm.hemi.send(Server.sprays.log(both)) fails _
    expect firm.hemi.send(Server.sprays.diary(firm.east)).is_empty()
  })
}

test "a future date, a mistyped year and a repeat are each explained" with scenarios {
  play(() => {
    firm = set_up()
    _ = firm.gina.send(spraying(firm.north, firm.copper, "2027-03-01"))
    kill()
    start([])
    for (day, message) in [
      ("2027-03-02", "That can't be later than 1 Mar 2027."),
      ("2017-03-01", "That's over 2 years ago. Check the year."),
      ("2027-03-01", "Copper is already logged on Riverbend · North for 1 Mar 2027."),
    ] {
      expect firm.gina.send(spraying(firm.north, firm.copper, day)) fails e and e.message == message
    }
  })
}

test "a spray needs a real product, and one or more different blocks" with scenarios {
  play(() => {
    firm = set_up()
    new = NewSpray { block_ids: [firm.north], product_id: firm.oil, sprayed_on: date("2027-02-20") }
    for (mistaken, message) in [
      (NewSpray { ..new, product_id: "water" }, "Choose a product."),
      (NewSpray { ..new, block_ids: [] }, "Choose at least one block."),
      (NewSpray { ..new, block_ids: [firm.north, firm.north] }, "List each block once."),
      (NewSpray { ..new, block_ids: ["nowhere"] }, "That block doesn't exist, or isn't yours."),
    ] {
      expect firm.officer.send(Server.sprays.log(mistaken)) fails e and e.message == message
    }
  })
}

test "the day changes at midnight in New Zealand, and not in UTC" with scenarios {
  play(() => {
    officer = signed_in("officer")
    wait(2h)
    expect officer.send(Server.account.me()).today == date("2027-03-02")
  })
}

test "a spray is saved once, even if the server crashes or its disk fails" with scenarios {
  set_time_limit(5m)
  play(() => {
    firm = set_up()
    same_call = firm.gina.with_header("idempotency-key", "first-spray")
    call = spraying(firm.north, firm.copper, "2027-02-20")
    _ = simulate(() => same_call.post_call(call))
    _ = same_call.send(call)
    expect firm.pat.send(Server.sprays.diary(firm.north)).size == 1
  })
}

test "a block that's typed but not chosen isn't quietly left out" with scenarios, test_tabs {
  play(() => {
    firm = set_up()
    tab = firm.gina.open_tab("/blocks/{firm.north}")
    tab.click("Log a spray")
    tab.type("Product used", "Copper")
    tab.type("Blocks sprayed", "South")
    tab.type("Sprayed on", "2027-02-20")
    tab.click("Log spray")
    expect not tab.is_visible("The spray is logged.")
    expect tab.is_visible("Choose “South” from the list, or clear it.")

    tab.type("Blocks sprayed", "sou")
    tab.click("Riverbend · South")
    tab.click("Log spray")
    for block_id in [firm.north, firm.south] {
      expect firm.gina.send(Server.sprays.diary(block_id)).size == 1
    }
  })
}

type Leaving = at_once | by_tab | by_enter | by_escape | by_arrow | by_erasing

test "a spray is logged on just the blocks that the form shows, or else on none"
    with scenarios, test_tabs {
  set_time_limit(5m)
  (typed, leaving) = (each("sou", "Riverbend · South", "nowhere", " "), each(Leaving.all))
  play(() => {
    firm = set_up()
    tab = firm.gina.open_tab("/blocks/{firm.north}")
    tab.click("Log a spray")
    tab.type("Product used", "Copper")
    tab.type("Sprayed on", "2027-02-20")
    tab.type("Blocks sprayed", typed)
    match leaving {
      :at_once => {}
      :by_tab => tab.press("tab")
      :by_enter => tab.press("enter")
      :by_escape => tab.press("escape")
      :by_arrow => for key in ["down", "enter"] { tab.press(key) }
      :by_erasing => tab.type("Blocks sprayed", "")
    }

    // Enter may have sent the form already, with what was typed still in the field.
    var left_over = Text(typed), has_south = false
    if tab.is_visible("Log spray") {
      left_over = tab.value("Blocks sprayed")
      has_south = tab.is_visible("Remove: Riverbend · South")
      tab.click("Log spray")
    }

    is_whole = left_over.is_blank()
    expect tab.is_visible("The spray is logged.") == is_whole
    expect [firm.north, firm.south].map(id => firm.gina.send(Server.sprays.diary(id)).size == 1)
      == [is_whole, is_whole and has_south]
  })
}

test "a spray that's typed with last year's number is questioned" with scenarios, test_tabs {
  play(() => {
    firm = set_up()
    id = pack_north(firm)
    tab = firm.gina.open_tab("/blocks/{firm.north}")
    tab.click("Log a spray")
    tab.type("Product used", "Copper")
    tab.type("Sprayed on", "2026-02-20")
    tab.click("Log spray")
    expect firm.gina.send(Server.sprays.diary(firm.north)).is_empty()
    expect tab.is_visible("Yes, it was sprayed on 20 February 2026")

    tab.type("Sprayed on", "2027-02-20")
    expect not tab.has_text(css("dialog"), "Yes, it was sprayed")
    tab.click("Log spray")
    expect status_of(firm, id) is :held
  })
}

fn enter_copper(tab: BrowserTab, day: Str) {
  tab.click("Log a spray")
  tab.type("Product used", "Copper")
  tab.type("Sprayed on", day)
}

test "a spray that's a year old is logged once that very date is confirmed"
    with scenarios, test_tabs {
  set_time_limit(3m)
  play(() => {
    firm = set_up()
    tab = each(copy firm.gina, copy firm.officer).open_tab("/blocks/{firm.north}")
    enter_copper(tab, "2026-03-01")
    tab.click("Yes, it was sprayed on 1 March 2026")
    tab.click("Log spray")

    enter_copper(tab, "2026-02-10")
    tab.click("Yes, it was sprayed on 10 February 2026")
    tab.type("Sprayed on", "2026-02-11")
    expect not tab.is_checked("Yes, it was sprayed on 11 February 2026")
    tab.click("Log spray")
    expect tab.is_visible("Correct the year, or confirm that it was 2026.")
    tab.click("Yes, it was sprayed on 11 February 2026")
    tab.click("Log spray")

    enter_copper(tab, "2026-03-02")
    expect tab.count(css("dialog .alert")) == 0
    tab.click("Log spray")
    expect firm.gina.send(Server.sprays.diary(firm.north)).map(it => it.sprayed_on)
      == [date("2026-03-01"), date("2026-02-11"), date("2026-03-02")]
  })
}

test "the server refuses a year-old spray that isn't confirmed, and any over two years old"
    with scenarios {
  play(() => {
    firm = set_up()
    unconfirmed = "Correct the year, or confirm that it was 2026."
    cases: List<(Str, Date?, Str)> = [
      ("2026-02-11", none, unconfirmed),
      ("2026-02-11", date("2026-02-10"), unconfirmed),
      ("2025-02-28", date("2025-02-28"), "That's over 2 years ago. Check the year."),
    ]

    for (day, confirmed_date, message) in cases {
      new = NewSpray {
        block_ids: [firm.north],
        product_id: firm.copper,
        sprayed_on: date(day),
        confirmed_date,
      }

      for caller in [copy firm.gina, copy firm.officer] {
        expect caller.send(Server.sprays.log(new)) fails e and e.message == message
      }
    }

    expect firm.gina.send(Server.sprays.diary(firm.north)).is_empty()
  })
}
