import server/scenarios { checkpoint, last_as_reply, wait }
import ./dispatch { pack_north, report_copper, seen_now }
import ./exporter { set_up }
import ./main { play }
import ./packing { recording }
import ./people { invited }
import ./sprays { spraying }
import ./waits { set_wait }
import ./wharf { loading_of, set_up_wharf }

test "a serving officer is mailed about a spray only if it holds a pallet" with scenarios {
  play(() => {
    firm = set_up()
    firm.pat.send(Server.dispatch.ship(seen_now(firm, pack_north(firm))))
    _ = firm.pat.send(recording("KP-2", firm.japan, [(firm.north, "2027-02-26")]))
    _ = firm.pat.send(recording("KP-3", firm.china, [(firm.north, "2027-02-26")]))
    (_, leaver_id) = invited("leaver", :officer)
    firm.officer.send(Server.people.set_disabled(leaver_id, true))
    since = checkpoint()
    report_copper(firm)
    _ = firm.gina.send(spraying(firm.north, firm.oil, "2027-03-01"))
    wait(1m)

    expect since.outgoing_calls("MAIL").size == 1
    expect last_as_reply(since.outgoing_calls("MAIL officer@example.com")).body
        .lines()
        .filter(line => not line.is_blank())
      == [
        "A spray has been reported that counts against:",
        "KP-1 (already shipped)",
        "KP-2 (in store)",
        "https://app.example/holds",
      ]
  })
}

test "every officer is mailed about a late spray, and none about a changed wait" with scenarios {
  play(() => {
    (firm, _) = (set_up(), invited("olive", :officer))
    _ = pack_north(firm)
    _ = firm.gina.send(spraying(firm.north, firm.oil, "2027-02-20"))
    since = checkpoint()
    set_wait(firm.officer, firm.japan, firm.oil, 10)
    wait(1m)
    expect since.outgoing_calls("MAIL").is_empty()

    report_copper(firm)
    wait(1m)
    for name in ["officer", "olive"] {
      expect since.outgoing_calls("MAIL {name}@example.com").size == 1
    }
  })
}

test "the mail names a pallet's consignment" with scenarios {
  play(() => {
    wharf = set_up_wharf()
    wharf.firm.pat.send(loading_of(wharf.c1, wharf.firm.japan, "KP-1"))
    since = checkpoint()
    report_copper(wharf.firm)
    wait(1m)
    expect last_as_reply(since.outgoing_calls("MAIL officer@example.com")).body
      .lines()
      .has("KP-1 (in store, in consignment C-1)")
  })
}
