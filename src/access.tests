import calls { Edit, Seen }
import server/access_test { Customer }
import server/scenarios { anonymous }
import server/two_worlds
import ../share/roles { Role }
import ./blocks { Details }
import ./consignments
import ./dispatch
import ./holds
import ./main { play }
import ./packing
import ./pallets
import ./people
import ./records { Name, Pick }
import ./sample
import ./spray_review
import ./sprays { NewSpray }
import ./waits { Sheet, Wait }
import ./testing/accounts { invited, signed_in }
import ./testing/export_calls { cargo_follow_up_of, loading_of, recording, spraying, unloading_of }
import ./testing/exporter { set_up }
import ./testing/search_requests { put_at_risk, sail_round }
import ./testing/values { date, hayward, label_of }
import ./testing/wharf { set_up_wharf }

// This finds each export by itself, and fails if a grower can see or change what's another's.
test "each route keeps users apart" with scenarios {
  set_time_limit(5m)
  access_test.run(play_with_markets, set_up_users, [
    :shared("/_calls/reset/*"),
    :shared("/_calls/waits/whole_table /_calls/waits/changes"),
    :shared_input("/_calls/sprays/log", "product_id"),
  ])
}

// This plays a scene twice, changing only a secret, and fails if any route then sends an outsider
// something different.
test "only an officer can tell what a grower's email address is" with scenarios {
  set_time_limit(5m)
  two_worlds.run(play, worlds => {
    (officer, (bo, _)) = (signed_in("officer"), invited("bo", :packer))
    _ = worlds.secretly_either(
      owner: officer,
      outsiders: [copy bo, anonymous()],
      () => officer.post_call(Server.people.invite("Ann", "ann@example.com", :grower)),
      () => officer.post_call(Server.people.invite("Ann", "amy@example.com", :grower)),
    )

    // The packer goes on to handle her fruit.
    ann_id = copy officer.send(Server.blocks.growers())[0].id
    block_id = officer.send(Server.blocks.add(hayward("Riverbend", "North", ann_id)))
    japan = officer.send(Server.waits.add(:market, "Japan"))
    copper = officer.send(Server.waits.add(:product, "Copper"))
    for outsider in [bo, anonymous()] {
      _ = outsider.post_call(Server.sample.load())
      _ = outsider.post_call(spraying(block_id, copper, "2027-02-20"))
      _ = outsider.post_call(Server.packing.preview([
        Pick { block_id, picked_on: date("2027-02-25") },
      ]))
      _ = outsider.post_call(recording("KP-1", japan, [(block_id, "2027-02-25")]))
    }
  })
}

test "a grower can't tell what a neighbor has sprayed, even if they share a pallet" with scenarios {
  set_time_limit(5m)
  two_worlds.run(play, worlds => {
    firm = set_up()
    shared = recording("KP-1", firm.japan, [(firm.north, "2027-02-25"), (firm.east, "2027-02-25")])
    _ = firm.pat.send(shared)
    _ = firm.pat.send(recording("KP-2", firm.japan, [(firm.north, "2027-02-25")]))
    _ = firm.hemi.send(spraying(firm.east, firm.copper, "2027-02-15"))
    _ = worlds.secretly(
      owner: firm.gina,
      outsiders: [copy firm.hemi, anonymous()],
      () => firm.gina.post_call(spraying(firm.north, firm.oil, "2027-02-24")),
    )

    for outsider in [copy firm.hemi, anonymous()] {
      expect outsider.send(spraying(firm.north, firm.oil, "2027-02-24")) fails _
      expect outsider.send(shared) fails _
    }
  })
}

test "a grower can't tell what a neighbor's block is called, or what it grows" with scenarios {
  set_time_limit(5m)
  two_worlds.run(play, worlds => {
    firm = set_up()
    _ = firm.hemi.send(spraying(firm.east, firm.copper, "2027-02-15"))
    shared = recording("KP-1", firm.japan, [(firm.north, "2027-02-25"), (firm.east, "2027-02-25")])
    _ = firm.pat.send(shared)
    seen = hayward("Riverbend", "North", firm.gina_id)
    changed = Details { ..seen, orchard: "Totara", name: "Gully", variety: "Gold" }
    _ = worlds.secretly(
      owner: firm.officer,
      outsiders: [copy firm.hemi, anonymous()],
      () => firm.officer.post_call(Server.blocks.update(firm.north, Edit.of(seen, changed))),
    )

    for outsider in [copy firm.hemi, anonymous()] {
      expect outsider.send(spraying(firm.north, firm.oil, "2027-02-24")) fails _
      expect outsider.send(shared) fails _
      expect outsider.send(Server.sample.load()) fails _
    }
  })
}

test "a grower can't tell whether their fruit is in a consignment" with scenarios {
  set_time_limit(5m)
  two_worlds.run(play, worlds => {
    wharf = set_up_wharf()
    (firm, departing) = (copy wharf.firm, wharf.departure_of(wharf.c1))
    _ = worlds.secretly(
      owner: firm.pat,
      outsiders: [copy firm.gina, anonymous()],
      () => firm.pat.post_call(loading_of(wharf.c1, wharf.firm.japan, "KP-1")),
    )

    _ = firm.gina.send(spraying(firm.north, firm.copper, "2027-02-15"))
    expect firm.gina.send(Server.holds.explain([wharf.kp1])).size == 1
    for outsider in [copy firm.gina, anonymous()] {
      expect outsider.send(Server.consignments.one(wharf.c1)) fails _
      expect outsider.send(departing) fails _
      expect outsider.send(unloading_of(wharf.c1, "KP-1")) fails _
      expect outsider.send(recording("KP-3", firm.japan, [(firm.north, "2027-02-25")])) fails _
    }
  })
}

// A route that's added later is refused too, until it's listed after `except`.
const not_for_packers = """
  /_calls/* except /_calls/account/me /_calls/account/sign_in /_calls/account/change_password
  /_calls/reset/* /_calls/session /_calls/sign_out /_calls/waits/whole_table /_calls/waits/changes
  /_calls/blocks/choices /_calls/picking/* /_calls/sprays/diary /_calls/packing/* /_calls/pallets/*
  /_calls/pallet_list/* /_calls/dispatch/* /_calls/holds/* /_calls/booking/*
  /_calls/consignments/* /_calls/loading/* /_calls/departure/* /_calls/statements/one
  /_calls/block_pallets/page
  """

const not_for_growers = """
  /_calls/people/* /_calls/account/rename /_calls/waits/add /_calls/waits/update
  /_calls/spray_review/waiting /_calls/spray_review/strike_out /_calls/spray_review/uphold
  /_calls/sample/* /_calls/corrections/* /_calls/blocks/add /_calls/blocks/update
  /_calls/blocks/growers /_calls/blocks/unattended /_calls/packing/* /_calls/pallets/*
  /_calls/pallet_list/* /_calls/dispatch/* /_calls/booking/* /_calls/consignments/*
  /_calls/loading/* /_calls/departure/* /_calls/statements/* /_calls/voyages/*
  """

// Markets belong to no grower, so they're added once for both.
fn play_with_markets(scene: fn()) {
  play(() => {
    officer = signed_in("officer")
    for name in [Name("Japan"), "China"] { _ = officer.post_call(Server.waits.add(:market, name)) }
    scene()
  })
}

// This is called for each of two growers, on one server.
fn set_up_users(name: Str) -> Customer {
  officer = signed_in("officer")
  (grower, grower_id) = invited(name, :grower)
  (packer, _) = invited("packer-{name}", :packer)
  (signed_out, _) = invited("old-{name}", :grower)

  // An officer is rightly mailed about every grower's pallets, so isn't named after one grower.
  (leaver, leaver_id) = invited("left-{name.size}", :officer)
  expect signed_out.post("/_calls/sign_out", "").status() == 204
  block = officer.send(Server.blocks.add(hayward(name, "North", grower_id)))
  product = officer.send(Server.waits.add(:product, "Product {name.size}"))
  market = copy packer.send(Server.packing.markets())[0].id
  label = label_of(name)
  pallet = packer.send(recording(label, market, [(block, "2027-02-25")]))

  // The test can't make up these requests, so it copies them.
  _ = packer.send(Server.packing.template(pallet))
  position = packer.send(Server.pallets.one(pallet)).position
  packer.send(Server.dispatch.redirect(Seen.of(position), market))
  block_ids = [block, officer.send(Server.blocks.add(hayward(name, "South", grower_id)))]
  _ = grower.send(Server.sprays.log(NewSpray {
    block_ids,
    product_id: product,
    sprayed_on: date("2027-02-20"),
  }))

  (_, mover_id) = invited("mover-{name.size}", :grower)
  for role in [Role.officer, :packer] { officer.send(Server.people.set_role(mover_id, role)) }
  blanks = packer.send(Server.packing.markets()).map(it => Wait { id: it.id, days: none })
  sheet = Sheet { name: "Product {name.size}", waits: blanks }
  _ = officer.send(Server.waits.update(:product, product, Edit.of(sheet, Sheet {
    ..sheet,
    waits: sheet.waits.map(it => Wait { ..it, days: 7 }),
  })))

  spray_id = copy grower.send(Server.sprays.diary(block))[0].id
  grower.send(Server.spray_review.report_mistake(block, spray_id, "Wrong block."))
  officer.send(Server.spray_review.uphold(block, spray_id, "It was this one."))
  sail_round(officer, officer, name, block)
  officer.send(cargo_follow_up_of(officer, put_at_risk(officer, name, block, product)))

  Customer {
    people: [grower],
    staff: [copy officer, copy packer],  // They may see every grower's data.
    staff_only: [not_for_growers],
    refused: [(signed_out, "/_calls/account/me"), (packer, not_for_packers)],
    leavers: [(leaver, officer.new_call(Server.people.set_disabled(leaver_id, true)))],
  }
}
