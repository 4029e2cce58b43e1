import test_tabs { css }
import server/scenarios
import ./account { signed_in }
import ./main { play }

test "a market is added, but not twice" with scenarios, test_tabs {
  play(() => {
    tab = signed_in("officer").open_tab("/waits")
    for name in ["Japan", "JAPAN"] {
      tab.type("Name", name)
      tab.click("Add market")
    }

    expect tab.texts(css("main li")) == ["Japan"]
    expect tab.is_visible("That name is already in the list.")
  })
}
