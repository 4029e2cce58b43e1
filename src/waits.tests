import test_tabs { BrowserTab, css }
import server/scenarios
import ../share/roles { Role }
import ./main { play }
import ./testing/accounts { invited, signed_in }
import ./testing/export_calls { set_wait }

fn add_by_form(tab: BrowserTab, axis: Axis, name: Str, waits: [(Str, Str)]) {
  tab.click("Add a {axis.name}")
  tab.type(css("dialog input"), name)
  tab.click("Add, and enter its waits")
  for (other, days) in waits { tab.type("{other} (days)", days) }
  tab.click("Save")
}

test "waits are entered by product or by market, and a blank isn't 0" with scenarios, test_tabs {
  play(() => {
    tab = signed_in("officer").open_tab("/waits")
    expect tab.is_visible("No products have been added yet.")
    add_by_form(tab, :market, "Japan", [])
    add_by_form(tab, :product, "Oil", [("Japan", "0")])
    add_by_form(tab, :product, "Copper", [("Japan", "14")])
    add_by_form(tab, :market, "China", [("Copper", "1")])
    expect tab.texts(css("tbody tr")) == ["Copper 14 days 1 day", "Oil 0 days Not set"]

    tab.click("Edit Copper")
    tab.type("Japan (days)", each("-1", "366"))
    tab.click("Save")
    expect tab.is_visible("Enter from 0 to 365 days.")
    tab.type("Japan (days)", "21")
    tab.type("China (days)", "")
    tab.click("Save")
    expect tab.texts(css("tbody tr"))[0] == "Copper 21 days Not set"
    expect tab.texts(css(".history p"))[0]
      == "Copper: Japan from 14 days to 21 days; China from 1 day to not set."
  })
}

test "a name can't be used twice" with scenarios {
  play(() => {
    (officer, axis) = (signed_in("officer"), each(Axis.market, Axis.product))
    _ = officer.send(Server.waits.add(axis, "Japan"))
    expect officer.send(Server.waits.add(axis, " JAPAN ")) fails e
      and e.message.contains("There's already a")
  })
}

test "a form that's out of date can't undo a newer wait" with scenarios {
  play(() => {
    officer = signed_in("officer")
    japan = officer.send(Server.waits.add(:market, "Japan"))
    copper = officer.send(Server.waits.add(:product, "Copper"))
    seen = copy officer.send(Server.waits.whole_table()).products[0].sheet
    set_wait(officer, japan, copper, 14)
    renaming = Edit.of(seen, Sheet { ..seen, name: "Copper oxide" })
    expect officer.send(Server.waits.update(:product, copper, renaming)) fails e
      and e.code == "changed_elsewhere"
  })
}

test "growers and packers read the waits, but can't change them" with scenarios, test_tabs {
  play(() => {
    copper = signed_in("officer").send(Server.waits.add(:product, "Copper"))
    (ann, _) = invited("ann", each(Role.grower, Role.packer))
    tab = ann.open_tab("/waits")
    expect tab.is_visible("Copper")
      and not tab.is_visible("Edit Copper")
      and not tab.is_visible("Add a market")

    change = Edit.of(Sheet { name: "Copper", waits: [] }, Sheet { name: "Water", waits: [] })
    expect ann.send(Server.waits.update(:product, copper, change)) fails e and e.kind is :forbidden
    expect ann.send(Server.waits.add(:market, "Mars")) fails e
      and e.message == "Only a compliance officer can do that."
  })
}
