// Edits a consignment at each moment of a loading. The pallets have to go to the market that the
// packer was shown, or stay as they are.
import test_tabs { BrowserTab, css }
import server/scenarios { wait }
import ./main { play }
import ./testing/wharf { Wharf, set_up_wharf }

type Way = clicked | typed_in_full | by_label
type Rebooking = vessel | market | market_and_vessel | market_and_back
type Timing = before_choosing | after_choosing | after_pressing

// Returns the name of C-1's market afterwards.
fn rebook(wharf: Wharf, rebooking: Rebooking) -> Text {
  (officer, id) = (copy wharf.firm.officer, copy wharf.c1)
  if rebooking is not :vessel {
    wharf.edit_as(officer, id, it => { it.market_id = wharf.eu })
  }

  if rebooking is :vessel | :market_and_vessel {
    wharf.edit_as(officer, id, it => { it.vessel = "Coral Chief" })
  }

  if rebooking is :market_and_back {
    wharf.edit_as(officer, id, it => { it.market_id = wharf.firm.japan })
  }

  wait(1s)
  wharf.page(id).market
}

fn choose(tab: BrowserTab, way: Way, market: Str) {
  if way is :by_label { return tab.type("Labels to load", "KP-1 KP-2") }
  tab.click("Select all rows shown")
  tab.click("Load 2 selected")
  tab.type("Load into", if way is :clicked { "C-1" } else { "C-1, for {market}" })
  if way is :clicked { tab.click("C-1, for {market}") } else { tab.press("tab") }
}

test "pallets are loaded for the market that was shown, or not at all" with scenarios, test_tabs {
  set_time_limit(5m)
  (way, rebooking, timing) = (each(Way.all), each(Rebooking.all), each(Timing.all))
  play(() => {
    wharf = set_up_wharf()
    tab = wharf.firm.pat.open_tab(
      if way is :by_label { "/consignments/{wharf.c1}" } else { "/pallets" }
    )
    var market: Text = "Japan"
    if timing is :before_choosing { market = rebook(wharf, rebooking) }
    choose(tab, way, market)
    if timing is :after_choosing { market = rebook(wharf, rebooking) }

    shown = if way is :by_label {
      copy tab.texts(css("main > header p"))[0]
    } else {
      tab.value("Load into")
    }

    tab.set_network(:late_request(5s))
    tab.click("Load")
    if timing is :after_pressing { market = rebook(wharf, rebooking) }
    tab.set_network(:ok)
    wait(20s)

    if shown.contains(market) {
      expect wharf.labels(wharf.c1) == ["KP-1", "KP-2"] and wharf.markets() == [market, market]
    } else {
      expect wharf.labels(wharf.c1) == [] and wharf.markets() == ["Japan", "Japan"]
      expect tab.has_text(css("main"), "C-1 is now for {market}")
    }
  })
}
