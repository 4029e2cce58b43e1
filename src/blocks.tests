import tasks
import test_tabs { css }
import server/scenarios { TestClient, anonymous, becomes_true, checkpoint, wait }
import ./account
import ./main { play }
import ./people
import ./picking
import ./reset
import ./testing/accounts { id_of, invited, signed_in }
import ./testing/export_calls { recording }
import ./testing/exporter { set_up, status_of }
import ./testing/inbox { mailed_code }
import ./testing/values { hayward }

test "the officer adds a block, and hands it to another grower" with scenarios, test_tabs {
  play(() => {
    firm = set_up()
    tab = firm.officer.open_tab("/blocks")
    tab.click("Add a block")
    tab.type("Orchard", "Riverbend")
    tab.type("Block name", "north")
    tab.type("Kiwifruit variety", "Gold")
    tab.type("Grown by", "gi")
    tab.click("gina (gina@example.com)")
    tab.click("Add block")
    expect tab.is_visible("That orchard already has a block with this name.")
    tab.type("Block name", "West")
    tab.click("Add block")

    tab.click("Riverbend · West")
    expect tab.is_visible("Gold, grown by gina")
    tab.click("Edit block")
    expect tab.value("Grown by") == "gina (gina@example.com)"
    tab.type("Grown by", "he")
    tab.click("hemi (hemi@example.com)")
    tab.click("Save")
    expect firm.hemi.open_tab("/blocks", browser: "hemi").texts(css(".row-link"))
      == ["Hilltop · East", "Riverbend · West"]
    expect firm.gina.send(Server.blocks.choices()).size == 2
  })
}

test "a grower can't see another's block, or take it over" with scenarios {
  play(() => {
    firm = set_up()
    expect firm.hemi.send(Server.picking.one_block(firm.north)) fails e and e.kind is :not_found
    seen = hayward("Riverbend", "North", firm.gina_id)
    taken = hayward("Riverbend", "North", firm.hemi_id)
    for caller in [copy firm.hemi, copy firm.pat] {
      expect caller.send(Server.blocks.update(firm.north, Edit.of(seen, taken))) fails e
        and e.kind is :forbidden
      expect caller.send(Server.blocks.add(taken)) fails e and e.kind is :forbidden
    }
  })
}

test "a block always belongs to a grower" with scenarios {
  play(() => {
    (firm, (_, packer_id)) = (set_up(), invited("pip", :packer))
    expect firm.officer.send(Server.blocks.add(hayward("Hilltop", "West", packer_id))) fails e
      and e.message == "That person isn't a grower."
    expect firm.officer.send(Server.people.set_role(firm.gina_id, :packer)) fails e
      and e.message == "Give their blocks to another grower first."
  })
}

test "a grower who has blocks can't be withdrawn, or invited again in another role" with scenarios {
  play(() => {
    officer = signed_in("officer")
    officer.send(Server.people.invite("Ann", "ann@example.com", :grower))
    ann_id = copy officer.send(Server.blocks.growers())[0].id
    _ = officer.send(Server.blocks.add(hayward("Hilltop", "West", ann_id)))
    for call in [
      Server.people.withdraw(ann_id),
      Server.people.invite("Ann", "ann@example.com", :packer),
    ] {
      expect officer.send(call) fails e
        and e.message == "Give their blocks to another grower first."
    }
  })
}

test "a block can't be added again with a no-break space after its orchard" with scenarios {
  play(() => {
    firm = set_up()
    pasted = hayward("Riverbend\u{a0}", "North", firm.gina_id)
    expect firm.officer.send(Server.blocks.add(pasted)) fails e
      and e.message == "That orchard already has a block with this name."
  })
}

test "a disabled grower isn't given a block, but theirs can still be edited"
    with scenarios, test_tabs {
  play(() => {
    firm = set_up()
    firm.officer.send(Server.people.set_disabled(firm.hemi_id, true))
    refusal = "That grower is disabled, and can't be given a block."
    expect firm.officer.send(Server.blocks.add(hayward("Hilltop", "West", firm.hemi_id))) fails e
      and e.message == refusal

    tab = firm.officer.open_tab("/blocks/{firm.north}")
    tab.click("Edit block")
    tab.type("Grown by", "he")
    tab.click("hemi (hemi@example.com), disabled")
    tab.click("Save")
    expect tab.is_visible(refusal)
    tab.click("Cancel")
    expect tab.is_visible("Hayward, grown by gina")

    tab.visit("/blocks/{firm.east}")
    tab.click("Edit block")
    tab.type("Kiwifruit variety", "Gold")
    tab.click("Save")
    expect tab.is_visible("Gold, grown by hemi")
  })
}

test "only the officer's hold list warns of a disabled grower's blocks, until they have a grower"
    with scenarios, test_tabs {
  set_time_limit(3m)
  is_handed_over = each(true, false)
  play(() => {
    firm = set_up()
    id = firm.pat.send(recording("KP-1", firm.japan, [(firm.east, "2027-02-25")]))
    office = firm.officer.open_tab("/holds")
    expect office.count(css(".alert")) == 0
    firm.officer.send(Server.people.set_disabled(firm.hemi_id, true))
    expect becomes_true(
      15s,
      () => office.texts(css(".unattended li")) == ["Hilltop · East, grown by hemi"],
    )
    expect office.attribute("Hilltop · East", "href") == "/blocks/{firm.east}"
    expect status_of(firm, id) is :cleared
    for i, other in [copy firm.pat, copy firm.gina] {
      expect other.open_tab("/holds", browser: "other {i}").count(css(".alert")) == 0
      expect other.send(Server.blocks.unattended()) fails e and e.kind is :forbidden
    }

    if is_handed_over {
      change =
        Edit.of(hayward("Hilltop", "East", firm.hemi_id), hayward("Hilltop", "East", firm.gina_id))
      _ = firm.officer.send(Server.blocks.update(firm.east, change))
    } else {
      firm.officer.send(Server.people.set_disabled(firm.hemi_id, false))
    }

    expect becomes_true(15s, () => office.count(css(".alert")) == 0)
  })
}

test "if a handover races its grower's disabling, each block that they have is warned of"
    with scenarios {
  play(() => {
    firm = set_up()
    change =
      Edit.of(hayward("Hilltop", "East", firm.hemi_id), hayward("Hilltop", "East", firm.gina_id))
    simulate(only: [], () => {
      replies = tasks.map_index(2, i => {
        if i == 0 {
          firm.officer.post_call(Server.blocks.update(firm.east, change))
        } else {
          firm.officer.post_call(Server.people.set_disabled(firm.gina_id, true))
        }
      })

      hers: List<Text> = ["Hilltop · East", "Riverbend · North", "Riverbend · South"]
      expect firm.officer.send(Server.blocks.unattended()).map(it => copy it.title)
        == if replies[0].status() == 200 { hers[..] } else { hers[1..] }
    })
  })
}

// Returns the id of a grower who hasn't accepted.
fn invite_grower(officer: TestClient, name: Name) -> Text {
  officer.send(Server.people.invite(name, "{name}@example.com", :grower))
  id_of(officer, name)
}

const not_accepted = "A grower who hasn't accepted their invitation can't log sprays. Invite them again, or hand these blocks to someone who can:"

test "only officers are warned of a block whose grower hasn't accepted their invitation"
    with scenarios, test_tabs {
  set_time_limit(3m)
  is_handed_over = each(true, false)
  play(() => {
    (firm, (owen, _), since) = (set_up(), invited("owen", :officer), checkpoint())
    details = hayward("Hilltop", "West", invite_grower(firm.officer, "ivy"))
    west = firm.officer.send(Server.blocks.add(details))
    if is_handed_over { wait(24h * 10) }

    offices = [firm.officer.open_tab("/holds"), owen.open_tab("/holds", browser: "owen")]
    for office in offices {
      expect office.texts(css(".alert")) == ["{not_accepted} Hilltop · West, grown by ivy"]
      expect office.attribute("Hilltop · West", "href") == "/blocks/{west}"
    }

    for i, other in [copy firm.pat, copy firm.gina] {
      expect other.open_tab("/holds", browser: "other {i}").count(css(".alert")) == 0
    }

    id = firm.pat.send(recording("KP-1", firm.japan, [(west, "2027-02-25")]))
    expect status_of(firm, id) is :cleared
    if is_handed_over {
      change = Edit.of(details, hayward("Hilltop", "West", firm.hemi_id))
      _ = firm.officer.send(Server.blocks.update(west, change))
    } else {
      anonymous().send(Server.reset.set_password(mailed_code("ivy", since), "a-password"))
    }

    expect becomes_true(15s, () => offices.all(office => office.count(css(".alert")) == 0))
  })
}

test "a block is in both warnings if its grower is disabled and hasn't accepted"
    with scenarios, test_tabs {
  play(() => {
    officer = signed_in("officer")
    id = invite_grower(officer, "ivy")
    _ = officer.send(Server.blocks.add(hayward("Hilltop", "West", id)))
    officer.send(Server.people.set_disabled(id, true))
    expect officer.open_tab("/holds").texts(css(".alert")) == [
      "A disabled grower can't log sprays. Hand these blocks to someone who can: Hilltop · West, grown by ivy",
      "{not_accepted} Hilltop · West, grown by ivy",
    ]
  })
}

type Turn = accept | invite_again | disable | enable | let_link_expire
type Turns = List<Turn> where it.size <= 6

test "a block is warned of just while its grower can't sign in" (turns: Turns) with scenarios {
  set_time_limit(3m)
  play(() => {
    since = checkpoint()
    var officer = signed_in("officer")
    id = invite_grower(officer, "ivy")
    _ = officer.send(Server.blocks.add(hayward("Hilltop", "West", id)))
    for turn in turns {
      wait(1m)

      // Some of these are refused, and the warning has to be right all the same.
      match turn {
        :accept => _ =
          anonymous().post_call(Server.reset.set_password(mailed_code("ivy", since), "a-password"))
        :invite_again =>
          _ = officer.post_call(Server.people.invite("ivy", "ivy@example.com", :grower))
        :disable | :enable => officer.send(Server.people.set_disabled(id, turn is :disable))
        :let_link_expire => {
          wait(24h * 8)
          officer = signed_in("officer")  // A session expires too, after a month.
        }
      }

      signing_in = anonymous().post_call(Server.account.sign_in("ivy@example.com", "a-password"))
      expect officer.send(Server.blocks.unattended()).is_empty() == (signing_in.status() < 300)
    }
  })
}
