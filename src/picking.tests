import test_tabs { css }
import server/scenarios { becomes_true, wait }
import ./main { play }
import ./testing/export_calls { set_wait, spraying }
import ./testing/exporter { set_up }

test "each block shows its next picking day for each market" with scenarios, test_tabs {
  play(() => {
    firm = set_up()
    _ = firm.gina.send(spraying(firm.north, firm.copper, "2027-02-20"))
    _ = firm.gina.send(spraying(firm.north, firm.oil, "2027-02-28"))
    _ = firm.gina.send(spraying(firm.south, firm.copper, "2027-02-22"))
    tab = firm.pat.open_tab("/blocks")
    expect tab.texts(css("thead th")) == ["Block", "Japan", "China"]
    expect tab.texts(css("tbody tr")) == [
      "Hilltop · East Hayward, hemi Pick now Pick now",
      "Riverbend · North Hayward, gina From 6 Mar From 10 Mar",
      "Riverbend · South Hayward, gina From 8 Mar Pick now",
    ]

    set_wait(firm.officer, firm.china, firm.copper, none)
    expect becomes_true(15s, () => tab.count(css(".badge", text: "Wait not set")) == 2)
  })
}

test "a block's calendar closes each day of the wait, and opens as they pass"
    with scenarios, test_tabs {
  set_time_limit(3m)
  play(() => {
    firm = set_up()
    _ = firm.gina.send(spraying(firm.north, firm.copper, "2027-02-20"))
    _ = firm.gina.send(spraying(firm.north, firm.oil, "2027-02-28"))
    tab = firm.gina.open_tab("/blocks/{firm.north}")
    expect tab.texts(css(".calendar li")) == [
      "Japan 14 days after Copper on 20 Feb From 6 Mar",
      "China 10 days after Oil on 28 Feb From 10 Mar",
    ]
    expect tab.texts(css(".weeks span")) == ["Today", "8 Mar", "15 Mar", "22 Mar"]
    expect tab.count(css("li:first-child .closed")) == 5
    expect tab.count(css("li:last-child .closed")) == 9

    // A page that's left open follows the date past midnight.
    wait(3h)
    expect tab.count(css("li:first-child .closed")) == 4

    // Stet's live connection can spin when the simulated clock jumps by days. It rests while
    // hidden.
    tab.hide()
    wait(24h * 4)
    tab.show()
    expect tab.texts(css(".calendar .badge")) == ["Pick now", "From 10 Mar"]
    expect tab.count(css("li .closed")) == 4
  })
}
