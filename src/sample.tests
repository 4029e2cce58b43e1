import test_tabs { css }
import server/scenarios
import ./blocks
import ./main { play }
import ./people
import ./waits
import ./testing/accounts { invited, signed_in }
import ./testing/values { hayward }

test "an officer loads the sample, once" with scenarios, test_tabs {
  play(() => {
    expect invited("pat", :packer).0.send(Server.sample.load()) fails e and e.kind is :forbidden
    officer = signed_in("officer")
    tab = officer.open_tab("/")
    tab.click("Load a sample harvest")
    tab.click("Load it")
    expect tab.texts(css(".stats dt + dd")) == ["1", "3", "6", "4"]
    expect tab.texts(css("tbody td:first-child")) == ["KP-1044", "KP-1047", "KP-1052", "KP-1053"]
    expect tab.has_text(css(".alert"), "1 wait isn't set") and tab.count(css(".unattended")) == 0
    expect not tab.is_visible("Load a sample harvest")
    expect officer.send(Server.sample.load()) fails e
      and e.message == "The sample can only be loaded into an empty board."
  })
}

test "the first steps stay once setting up has begun, but the sample goes"
    with scenarios, test_tabs {
  play(() => {
    officer = signed_in("officer")
    _ = officer.send(Server.waits.add(:market, "Japan"))
    tab = officer.open_tab("/")
    expect tab.is_visible("Set up your board") and not tab.is_visible("Load a sample harvest")
  })
}

test "a sample grower's blocks are warned of only once they're disabled" with scenarios, test_tabs {
  play(() => {
    officer = signed_in("officer")
    tab = officer.open_tab("/")
    tab.click("Load a sample harvest")
    tab.click("Load it")
    aroha = officer.send(Server.people.list()).first_where(it => it.name == "Aroha Tipene")
      else panic("she's in the sample")
    _ = officer.send(Server.blocks.add(hayward("Totara", "West", aroha.id)))
    tab.reload()
    expect tab.count(css(".unattended")) == 0

    officer.send(Server.people.set_disabled(aroha.id, true))
    tab.reload()
    expect tab.texts(css(".unattended span"))
      == ["A disabled grower can't log sprays. Hand these blocks to someone who can:"]
    expect tab.texts(css(".unattended a"))
      == ["Riverbend · A1", "Riverbend · B2", "Riverbend · C3", "Totara · West"]
  })
}

test "the README's example runs as shown" with scenarios, test_tabs {
  play(() => {
    tab = signed_in("officer").open_tab("/")
    tab.click("Load a sample harvest")
    tab.click("Load it")
    held = copy tab.texts(css("tbody tr"))[1]
    expect held.starts_with("KP-1047 On hold EU Copper hydroxide on Kaimai View · A1")
    expect held.contains("Picked 12 days later") and held.contains("The wait is 21 days.")
    expect held.contains("Reported after packing") and held.ends_with("China USA")

    tab.click("Consignments")
    tab.click("Open a consignment")
    tab.type("Reference", "C-1")
    tab.type("Destination market", "China")
    tab.type("Buyer's name", "Shanghai Fresh")
    tab.type("Vessel's name", "Southern Star")
    tab.type("Arrival date", "2027-03-20")
    tab.click("Open consignment")

    tab.type("Labels to load", "KP-1047, KP-1049")
    tab.click("Load")
    tab.click("Depart")
    tab.click("Ship them")

    tab.click("Statement 1")
    expect tab.is_visible("Print")
    tab.set_printing(true)
    expect tab.texts(css(".validity h2")) == ["Valid"]
    expect tab.has_text(css("main"), "Every pallet below is cleared for China")
    expect tab.is_visible("KP-1047") and tab.is_visible("KP-1049")
  })
}
