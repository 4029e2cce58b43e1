import tasks
import server/scenarios { anonymous }
import ./main { play }
import ./pallet_contents { Contents, PickEntry }
import ./records { Pick }
import ./testing/export_calls { recording, spraying }
import ./testing/exporter { set_up, status_of }
import ./testing/values { date }

test "one picking that's too soon closes a market to the whole pallet" with scenarios {
  play(() => {
    firm = set_up()
    _ = firm.gina.send(spraying(firm.north, firm.copper, "2027-02-15"))
    _ = firm.gina.send(spraying(firm.south, firm.oil, "2027-02-24"))
    picks =
      [firm.east, firm.north].map(block_id => Pick { block_id, picked_on: date("2027-02-25") })
    [japan, china] = firm.pat.send(Server.packing.preview(picks)) else panic("there are two")
    expect japan.findings.map(it => "{it.block} {it.cause.product}") == ["Riverbend · North Copper"]
    expect china.findings.is_empty()
  })
}

test "no market is shown as open to fruit from a block that doesn't exist" with scenarios {
  play(() => {
    firm = set_up()
    picks = [firm.east, "nowhere"].map(block_id => Pick { block_id, picked_on: date("2027-02-25") })
    expect firm.pat.send(Server.packing.preview(picks)) fails e and e.message == "Choose a block."
  })
}

test "a packer's mistakes are each explained" with scenarios {
  play(() => {
    firm = set_up()
    _ = firm.pat.send(recording("KP-1", firm.japan, [(firm.north, "2027-02-25")]))
    for (call, message) in [
      (
        recording("kp1", firm.japan, [(firm.east, "2027-02-25")]),
        "Pallet KP-1 has already been recorded.",
      ),
      (recording("KP-2", "mars", [(firm.east, "2027-02-25")]), "Choose a market."),
      (recording("KP-2", firm.japan, [("nowhere", "2027-02-25")]), "Choose a block."),
      (recording("KP-2", firm.japan, []), "List from 1 to 100 pickings."),
      (
        recording("KP-2", firm.japan, [(firm.east, "2027-03-02")]),
        "That can't be later than 1 Mar 2027.",
      ),
      (
        recording("KP-2", firm.japan, [(firm.east, "2026-02-25")]),
        "That's a year or more ago. Check the year.",
      ),
    ] {
      expect firm.pat.send(call) fails e and e.message == message
    }
  })
}

test "growers and strangers can't record a pallet" with scenarios {
  play(() => {
    firm = set_up()
    call = recording("KP-1", firm.japan, [(firm.north, "2027-02-25")])
    expect firm.gina.send(call) fails e and e.kind is :forbidden
    expect anonymous().send(call) fails e and e.kind is :signed_out
  })
}

test "of two people who record one label at once, just one succeeds" with scenarios {
  play(() => {
    firm = set_up()
    call = recording("KP-1", firm.japan, [(firm.north, "2027-02-25")])
    callers = [copy firm.pat, copy firm.officer]
    simulate(only: [], () => {
      replies = tasks.map_index(2, i => callers[i].post_call(call))
      expect replies.count(reply => reply.status() == 200) == 1
    })
  })
}

test "a pallet can have 100 pickings and no more, and the last of them counts" with scenarios {
  play(() => {
    firm = set_up()
    _ = firm.gina.send(spraying(firm.north, firm.copper, "2027-03-01"))
    picks = List.filled_by(101, row => PickEntry {
      row,
      block_id: firm.north,
      picked_on: date("2027-03-01").plus_days(row - 100) else panic("that's near"),
    })

    expect firm.pat.send(
      Server.packing.record(Contents { label: "KP-1", picks }, firm.japan)
    ) fails e and e.message == "List from 1 to 100 pickings."
    id = firm.pat.send(
      Server.packing.record(Contents { label: "KP-1", picks: picks[1..] }, firm.japan)
    )
    expect status_of(firm, id) is :held
  })
}

test "yesterday's picking is refused if it's typed with last year's number" with scenarios {
  play(() => {
    firm = set_up()
    _ = firm.gina.send(spraying(firm.north, firm.copper, "2027-02-20"))
    expect firm.pat.send(recording("KP-1", firm.japan, [(firm.north, "2026-02-28")])) fails e
      and e.message == "That's a year or more ago. Check the year."
  })
}

test "today's picking is refused if it's typed with last year's number" with scenarios {
  play(() => {
    firm = set_up()
    expect firm.pat.send(recording("KP-1", firm.japan, [(firm.north, "2026-03-01")])) fails e
      and e.message.contains("Check the year.")
    _ = firm.pat.send(recording("KP-1", firm.japan, [(firm.north, "2026-03-02")]))
  })
}
