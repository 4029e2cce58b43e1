import test_tabs { css }
import server/scenarios
import ./account { signed_in }
import ./exporter { hayward, set_up }
import ./main { play }
import ./people { invited }
import ./picking

test "the officer adds a block, and hands it to another grower" with scenarios, test_tabs {
  play(() => {
    firm = set_up()
    tab = firm.officer.open_tab("/blocks")
    tab.click("Add a block")
    tab.type("Orchard", "Riverbend")
    tab.type("Block name", "north")
    tab.type("Kiwifruit variety", "Gold")
    tab.type("Grown by", "gi")
    tab.click("gina (gina@example.com)")
    tab.click("Add block")
    expect tab.is_visible("That orchard already has a block with this name.")
    tab.type("Block name", "West")
    tab.click("Add block")

    tab.click("Riverbend · West")
    expect tab.is_visible("Gold, grown by gina")
    tab.click("Edit block")
    expect tab.value("Grown by") == "gina (gina@example.com)"
    tab.type("Grown by", "he")
    tab.click("hemi (hemi@example.com)")
    tab.click("Save")
    expect firm.hemi.open_tab("/blocks", browser: "hemi").texts(css(".row-link"))
      == ["Hilltop · East", "Riverbend · West"]
    expect firm.gina.send(Server.blocks.choices()).size == 2
  })
}

test "a grower can't see another's block, or take it over" with scenarios {
  play(() => {
    firm = set_up()
    expect firm.hemi.send(Server.picking.one_block(firm.north)) fails e and e.kind is :not_found
    seen = hayward("Riverbend", "North", firm.gina_id)
    taken = hayward("Riverbend", "North", firm.hemi_id)
    for caller in [copy firm.hemi, copy firm.pat] {
      expect caller.send(Server.blocks.update(firm.north, Edit.of(seen, taken))) fails e
        and e.kind is :forbidden
      expect caller.send(Server.blocks.add(taken)) fails e and e.kind is :forbidden
    }
  })
}

test "a block always belongs to a grower" with scenarios {
  play(() => {
    (firm, (_, packer_id)) = (set_up(), invited("pip", :packer))
    expect firm.officer.send(Server.blocks.add(hayward("Hilltop", "West", packer_id))) fails e
      and e.message == "That person isn't a grower."
    expect firm.officer.send(Server.people.set_role(firm.gina_id, :packer)) fails e
      and e.message == "Give their blocks to another grower first."
  })
}

test "a grower who has blocks can't be withdrawn, or invited again in another role" with scenarios {
  play(() => {
    officer = signed_in("officer")
    officer.send(Server.people.invite("Ann", "ann@example.com", :grower))
    ann_id = copy officer.send(Server.blocks.growers())[0].id
    _ = officer.send(Server.blocks.add(hayward("Hilltop", "West", ann_id)))
    for call in [
      Server.people.withdraw(ann_id),
      Server.people.invite("Ann", "ann@example.com", :packer),
    ] {
      expect officer.send(call) fails e
        and e.message == "Give their blocks to another grower first."
    }
  })
}

test "a block can't be added again with a no-break space after its orchard" with scenarios {
  play(() => {
    firm = set_up()
    pasted = hayward("Riverbend\u{a0}", "North", firm.gina_id)
    expect firm.officer.send(Server.blocks.add(pasted)) fails e
      and e.message == "That orchard already has a block with this name."
  })
}
