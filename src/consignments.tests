import test_tabs { css }
import server/scenarios { wait }
import ./main { play }
import ./wharf { set_up_wharf }

test "the list is searched by reference, buyer, market or vessel" with scenarios, test_tabs {
  play(() => {
    tab = set_up_wharf().firm.pat.open_tab("/consignments")
    for (words, found) in [
      ("", "C-2 C-1"),
      ("c-1", "C-1"),
      ("canton", "C-2"),
      ("japan", "C-1"),
      ("tasman", "C-2"),
    ] {
      tab.type("Search", words)
      wait(1s)
      expect tab.texts(css(".row-link")).join(" ") == found
    }
  })
}

test "a grower is offered no consignments, and can't open one" with scenarios, test_tabs {
  play(() => {
    wharf = set_up_wharf()
    tab = wharf.firm.gina.open_tab("/holds")
    expect not tab.screen().contains("onsignment")
    for path in ["", "/{wharf.c1}", "/nothing"] {
      tab.visit("/consignments{path}")
      expect tab.is_visible("Only a packer or a compliance officer can do that.")
    }
  })
}
