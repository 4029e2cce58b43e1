import test_tabs { css }
import server/scenarios { wait }
import ./main { play }
import ./testing/export_calls { loading_of }
import ./testing/wharf { set_up_wharf }

test "the list is searched by reference, buyer, market or vessel" with scenarios, test_tabs {
  play(() => {
    tab = set_up_wharf().firm.pat.open_tab("/consignments")
    for (words, found) in [
      ("", "C-2 C-1"),
      ("c-1", "C-1"),
      ("canton", "C-2"),
      ("japan", "C-1"),
      ("tasman", "C-2"),
    ] {
      tab.type("Search", words)
      wait(1s)
      expect tab.texts(css(".row-link")).join(" ") == found
    }
  })
}

test "a consignment reads as being loaded until it departs, on its page and in the list"
    with scenarios, test_tabs {
  play(() => {
    wharf = set_up_wharf()
    wharf.firm.pat.send(loading_of(wharf.c1, wharf.firm.japan, "KP-1"))
    tab = wharf.firm.pat.open_tab("/consignments/{wharf.c1}")
    expect tab.texts(css(".banner h2")) == ["Being loaded"]
    tab.visit("/consignments")
    expect tab.texts(css("tbody .badge")) == ["Being loaded", "Being loaded"]

    wharf.firm.pat.send(wharf.departure_of(wharf.c1))
    tab.reload()
    expect tab.texts(css("tbody .badge")) == ["Being loaded", "Departed"]
  })
}

test "a grower is offered no consignments, and can't open one" with scenarios, test_tabs {
  play(() => {
    wharf = set_up_wharf()
    tab = wharf.firm.gina.open_tab("/holds")
    expect not tab.screen().contains("onsignment")
    for path in ["", "/{wharf.c1}", "/nothing"] {
      tab.visit("/consignments{path}")
      expect tab.is_visible("Only a packer or a compliance officer can do that.")
    }
  })
}
