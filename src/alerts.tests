import calls { Edit }
import json
import tasks
import server/scenarios { Checkpoint, checkpoint, last_as_reply, wait }
import ./dispatch
import ./main { play }
import ./people
import ./records { Days }
import ./sprays { NewSpray }
import ./waits { Sheet, Wait }
import ./testing/accounts { invited }
import ./testing/export_calls {
  cargo_follow_up_of, correction_of, loading_of, recording, saving_of, seen_by, set_wait, spraying,
}
import ./testing/exporter { Exporter, pack_north, report_copper, set_up, status_of }
import ./testing/inbox { mail_to_officers }
import ./testing/values { contents_of, date }
import ./testing/wharf { set_up_wharf }

test "a serving officer is mailed about a spray only if it holds a pallet" with scenarios {
  play(() => {
    firm = set_up()
    firm.pat.send(Server.dispatch.ship(seen_by(firm.pat, pack_north(firm))))
    _ = firm.pat.send(recording("KP-2", firm.japan, [(firm.north, "2027-02-26")]))
    _ = firm.pat.send(recording("KP-3", firm.china, [(firm.north, "2027-02-26")]))
    (_, leaver_id) = invited("leaver", :officer)
    firm.officer.send(Server.people.set_disabled(leaver_id, true))
    since = checkpoint()
    report_copper(firm)
    _ = firm.gina.send(spraying(firm.north, firm.oil, "2027-03-01"))
    wait(1m)

    expect since.outgoing_calls("MAIL").size == 1
    expect last_as_reply(since.outgoing_calls("MAIL officer@example.com")).body
        .lines()
        .filter(line => not line.is_blank())
      == [
        "A spray has been reported that counts against:",
        "KP-1 (already shipped)",
        "KP-2 (in store)",
        "https://app.example/holds",
      ]
  })
}

test "every officer is mailed about a late spray, and none about a correction" with scenarios {
  play(() => {
    (firm, _) = (set_up(), invited("olive", :officer))
    id = pack_north(firm)
    _ = firm.gina.send(spraying(firm.north, firm.oil, "2027-02-20"))
    since = checkpoint()
    too_soon = contents_of("KP-1", [(firm.north, "2027-02-21")])
    _ = firm.officer.send(correction_of(firm.officer, id, too_soon))
    wait(1m)
    expect since.outgoing_calls("MAIL").is_empty() and status_of(firm, id) is :held

    report_copper(firm)
    wait(1m)
    for name in ["officer", "olive"] {
      expect since.outgoing_calls("MAIL {name}@example.com").size == 1
    }
  })
}

test "the mail names a pallet's consignment" with scenarios {
  play(() => {
    wharf = set_up_wharf()
    wharf.firm.pat.send(loading_of(wharf.c1, wharf.firm.japan, "KP-1"))
    since = checkpoint()
    report_copper(wharf.firm)
    wait(1m)
    expect last_as_reply(since.outgoing_calls("MAIL officer@example.com")).body
      .lines()
      .has("KP-1 (in store, in consignment C-1)")
  })
}

// ## Changed waits

fn mail_about(firm: Exporter, market_id: Str, days: Days?) -> List<Text> {
  since = checkpoint()
  set_wait(firm.officer, market_id, firm.copper, days)
  mail_to_officers(since, ["officer", "owen"])
}

fn wait_mail(change: Str, pallets: List<Text>) -> List<Text> {
  heading: List<Text> = [
    "These waits have changed:",
    change,
    "That has put these on the hold list:",
  ]
  heading + pallets + ["https://app.example/holds"]
}

test "every officer is mailed the pallets that a changed wait adds to the hold list"
    with scenarios {
  play(() => {
    (wharf, (owen, _)) = (set_up_wharf(), invited("owen", :officer))
    firm = copy wharf.firm
    _ = firm.gina.send(spraying(firm.north, firm.copper, "2027-02-10"))
    _ = firm.hemi.send(spraying(firm.east, firm.copper, "2027-02-05"))
    wharf.depart_with_both()
    _ = firm.pat.send(recording("KP-3", firm.japan, [(firm.north, "2027-02-25")]))
    kp1: Text = "KP-1 (already shipped, in consignment C-1)"
    kp2: Text = "KP-2 (already shipped, in consignment C-1)"

    expect mail_about(firm, firm.japan, 15) == [] and mail_about(firm, firm.china, 30) == []
    expect mail_about(firm, firm.japan, 16)
      == wait_mail("Japan: Copper from 15 days to 16 days.", [kp1, "KP-3 (in store)"])
    expect mail_about(firm, firm.japan, 17) == []
    expect mail_about(firm, firm.japan, 21)
      == wait_mail("Japan: Copper from 17 days to 21 days.", [kp2])
    owen.send(cargo_follow_up_of(firm.pat, wharf.c1))
    expect mail_about(firm, firm.japan, none)
      == wait_mail("Japan: Copper from 21 days to not set.", [kp1, kp2])
    expect mail_about(firm, firm.japan, 14) == []
  })
}

fn last_subject(since: Checkpoint) -> Text {
  last_as_reply(since.outgoing_calls("MAIL officer@example.com")).header("subject")
}

test "each kind of mail has its own subject, and a spray's also names a pallet that was held"
    with scenarios {
  play(() => {
    firm = copy set_up_wharf().firm
    _ = firm.gina.send(spraying(firm.north, firm.copper, "2027-02-10"))
    before_the_save = checkpoint()
    seen = copy firm.officer.send(Server.waits.whole_table()).markets[0].sheet
    waits =
      seen.waits.map(it => if it.id == firm.copper { Wait { ..it, days: 16 } } else { copy it })
    change = Edit.of(seen, Sheet { name: "Nippon", waits })
    _ = firm.officer.send(Server.waits.update(:market, firm.japan, change))
    line = "Nippon: renamed from Japan; Copper from 14 days to 16 days."
    expect firm.officer.send(Server.waits.changes())[0].text == line
    expect mail_to_officers(before_the_save, ["officer"]) == wait_mail(line, ["KP-1 (in store)"])
    expect last_subject(before_the_save) == "A changed wait affects 1 pallet"

    before_the_spray = checkpoint()
    _ = firm.officer.send(Server.sprays.log(NewSpray {
      block_ids: [firm.north, firm.east],
      product_id: firm.copper,
      sprayed_on: date("2027-02-20"),
    }))

    expect mail_to_officers(before_the_spray, ["officer"]) == [
      "A spray has been reported that counts against:",
      "KP-1 (in store)",
      "KP-2 (in store)",
      "https://app.example/holds",
    ]
    expect last_subject(before_the_spray) == "A late spray affects 2 pallets"
  })
}

test "one save of several waits sends each serving officer one mail" with scenarios {
  play(() => {
    (firm, _, (_, leaver_id)) = (set_up(), invited("owen", :officer), invited("leaver", :officer))
    firm.officer.send(Server.people.set_disabled(leaver_id, true))
    _ = firm.gina.send(spraying(firm.north, firm.copper, "2027-02-10"))
    _ = pack_north(firm)
    _ = firm.pat.send(recording("KP-2", firm.china, [(firm.north, "2027-02-25")]))
    since = checkpoint()
    changed = [Wait { id: firm.japan, days: 16 }, Wait { id: firm.china, days: none }]
    _ = firm.officer.send(saving_of(firm.pat, :product, firm.copper, changed))
    expect mail_to_officers(since, ["officer", "owen"])
      == wait_mail("Copper: Japan from 14 days to 16 days; China from 7 days to not set.", [
        "KP-1 (in store)", "KP-2 (in store)",
      ])
  })
}

test "if two saves at once would each hold a pallet, it's mailed about once" with scenarios {
  play(() => {
    firm = set_up()
    for product in [copy firm.copper, copy firm.oil] {
      _ = firm.gina.send(spraying(firm.north, product, "2027-02-10"))
    }

    _ = pack_north(firm)
    saves = [copy firm.copper, copy firm.oil].map(id => saving_of(firm.pat, :product, id, [
      Wait { id: firm.japan, days: 30 },
    ]))
    simulate(only: [], () => {
      since = checkpoint()
      expect tasks.map_index(2, i => firm.officer.post_call(saves[i]).status()) == [200, 200]
      expect mail_to_officers(since, ["officer"]).has("KP-1 (in store)")
    })
  })
}

test "an email that an earlier version queued keeps its cause" {
  of_spray = json.decode<Alert>(`{"officer_id":"u1","pallets":["KP-1 (in store)"]}`)
  expect of_spray == Alert.of("u1", ["KP-1 (in store)"], :late_spray)

  of_wait = json.decode<Alert>(`{"officer_id":"u1","pallets":[],"changed_waits":"Japan: Oil."}`)
  expect of_wait == Alert.of("u1", [], :changed_waits("Japan: Oil."))
}
