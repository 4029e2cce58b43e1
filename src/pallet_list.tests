import test_tabs { css }
import server/scenarios
import ./main { play }
import ./testing/export_calls { recording, spraying }
import ./testing/exporter { set_up }

test "the list shows each pallet's open markets, and can be narrowed and sorted"
    with scenarios, test_tabs {
  play(() => {
    firm = set_up()
    tab = firm.pat.open_tab("/pallets")
    expect tab.is_visible("No pallets have been recorded yet.")

    _ = firm.gina.send(spraying(firm.north, firm.copper, "2027-02-15"))
    _ = firm.pat.send(recording("KP-9", firm.japan, [(firm.north, "2027-02-25")]))
    _ = firm.pat.send(recording("KP-10", firm.china, [
      (firm.north, "2027-02-25"),
      (firm.north, "2027-02-16"),
    ]))
    _ = firm.pat.send(recording("KP-8", firm.japan, [
      (firm.east, "2027-02-16"),
      (firm.south, "2027-02-16"),
    ]))
    tab.reload()
    expect tab.texts(css("tbody tr")) == [
      "KP-8 Hilltop · East, Riverbend · South Cleared Japan Japan China 1 Mar 2027",
      "KP-10 Riverbend · North On hold China None 1 Mar 2027",
      "KP-9 Riverbend · North On hold Japan China 1 Mar 2027",
    ]

    for (query, labels) in [
      ("filter=status:held", "KP-10 KP-9"),
      ("filter=status:held,market:Japan", "KP-9"),
      ("search=hilltop", "KP-8"),
      ("sort=label", "KP-8 KP-9 KP-10"),
      ("page=2&page_size=2", "KP-9"),
    ] {
      tab.visit("/pallets?{query}")
      expect tab.texts(css(".row-link")).join(" ") == labels
    }

    expect firm.gina.send(Server.pallet_list.page(Query {})) fails e and e.kind is :forbidden
  })
}

test "a filter can list 200 markets, but not 10,000" with scenarios {
  play(() => {
    firm = set_up()
    _ = firm.pat.send(recording("KP-1", firm.japan, [(firm.north, "2027-02-25")]))
    var query = Query {}.with_filter("market", "Japan", true)
    for i in 1..200 {
      query = query.with_filter("market", "{i}".pad_end(60, 'x'), true)
    }

    expect firm.pat.send(Server.pallet_list.page(query)).total == 1

    filter = List.filled_by(10_000, i => Text("market:{i}")).join(",")
    expect firm.pat.send(Server.pallet_list.page(Query { filter })) fails e
      and e.message == "That search or filter is too long."
  })
}
