// Sends generated requests as growers, packers and officers. A route that lacks a refusal runs into
// a rule of the store, or a panic, and the search fails on the 500.
import calls { Edit }
import server/access_test { Customer }
import server/request_search
import server/scenarios
import ./blocks
import ./consignments
import ./corrections
import ./dispatch
import ./main { play }
import ./pallets
import ./people
import ./waits
import ./testing/accounts { invited, signed_in }
import ./testing/export_calls {
  cargo_follow_up_of, recording, risk_seen_by, seen_by, set_wait, spraying,
}
import ./testing/search_requests { put_at_risk, sail_round }
import ./testing/values { contents_of, hayward, label_of }

// All 128 seeds would take half an hour on one core, so this tries eight.
test "no request breaks a rule" with scenarios {
  set_time_limit(20m)
  seed: request_search.Seed = each(0, 1, 2, 3, 4, 5, 6, 7)

  // These take an empty board, a mailed code and the latest table of waits, which a replay doesn't
  // have. Scenes cover them. The routes for consignments have a search of their own, below.
  except: [Str] = [
    "POST /_calls/sample/load",
    "POST /_calls/reset/set_password",
    "POST /_calls/waits/update",
    "POST /_calls/booking/update",
    "POST /_calls/loading/load",
    "POST /_calls/loading/unload",
    "POST /_calls/departure/depart",
    "POST /_calls/statements/reissue",
    "POST /_calls/voyages/divert",
    "POST /_calls/voyages/follow_up",
  ]
  request_search.run(play, seed, set_up_orchard, except: except, requests: 1100)
}

test "no request about a consignment breaks a rule" with scenarios {
  set_time_limit(10m)
  seed: request_search.Seed = each(0, 1, 2, 3)

  // These are left to the search above, or to scenes.
  except: [Str] = [
    "POST /_calls/corrections/follow_up",
    "POST /_calls/dispatch/redirect",
    "POST /_calls/dispatch/ship",
    "POST /_calls/people/set_role",
    "POST /_calls/people/withdraw",
    "POST /_calls/reset/set_password",
    "POST /_calls/sample/load",
    "POST /_calls/spray_review/uphold",
    "POST /_calls/waits/update",
  ]
  request_search.run(play, seed, set_up_port, except: except)
}

fn set_up_port(name: Str) -> Customer {
  officer = signed_in("officer")
  ((grower, grower_id), (packer, _)) = (invited(name, :grower), invited("packer-{name}", :packer))

  // The search only saves with these routes by luck, unless it has an example of each.
  officer.send(Server.people.set_disabled(grower_id, true))
  officer.send(Server.people.set_disabled(grower_id, false))
  misnamed = hayward(name, "Nroth", grower_id)
  block = officer.send(Server.blocks.add(misnamed))
  _ = officer.send(
    Server.blocks.update(block, Edit.of(misnamed, hayward(name, "North", grower_id)))
  )

  product = officer.send(Server.waits.add(:product, name))
  _ = officer.send(Server.waits.add(:market, "Near {name}"))
  id = put_at_risk(officer, name, block, product)
  officer.send(cargo_follow_up_of(officer, id))
  pallet = officer.send(Server.pallets.one(officer.send(Server.consignments.one(id)).pallets[0].id))
  change = Edit.of(pallet.contents, contents_of(pallet.label, [(block, "2027-02-11")]))
  _ = officer.send(Server.corrections.correct(pallet.id, 0, change, "A typo."))
  officer.send(
    Server.corrections.decide(seen_by(officer, pallet.id), :return_to_store, "It came back.")
  )
  _ = officer.send(Server.waits.add(:market, "Far {name}"))
  sail_round(officer, packer, name, block)
  Customer { people: [officer, packer, grower] }
}

// The search replays these requests as other people, in other orders and with other values.
fn set_up_orchard(name: Str) -> Customer {
  officer = signed_in("officer")
  ((grower, grower_id), (packer, _)) = (invited(name, :grower), invited("packer-{name}", :packer))
  block = officer.send(Server.blocks.add(hayward(name, "North", grower_id)))
  product = officer.send(Server.waits.add(:product, name))
  near = officer.send(Server.waits.add(:market, "Near {name}"))

  // This is the shortest way to a follow-up, so a replay can get one saved.
  early_label = label_of("{name}-3")
  early = officer.send(recording(early_label, near, [(block, "2027-02-28")]))
  officer.send(Server.dispatch.ship(seen_by(officer, early)))
  _ = officer.send(spraying(block, product, "2027-02-27"))
  officer.send(Server.corrections.follow_up(risk_seen_by(officer, early), "Recalled."))

  officer.send(Server.people.invite("Undecided", "undecided-{name}@example.com", :grower))
  undecided = officer.send(Server.people.list()).first_where(it => it.is_invited)
    else panic("they're invited")
  officer.send(Server.people.set_role(undecided.id, :packer))
  officer.send(Server.people.withdraw(undecided.id))

  far = officer.send(Server.waits.add(:market, "Far {name}"))
  set_wait(officer, far, product, 14)

  // And this is the shortest to a redirection.
  stray_label = label_of("{name}-4")
  stray = officer.send(recording(stray_label, near, [(block, "2027-02-25")]))
  officer.send(Server.dispatch.redirect(seen_by(officer, stray), far))

  // This decision takes few steps to reach, so a replay can get it saved.
  spare_label = label_of("{name}-2")
  spare = packer.send(recording(spare_label, near, [(block, "2027-02-25")]))
  officer.send(Server.corrections.decide(seen_by(officer, spare), :cancel, "Broken down."))

  label = label_of(name)
  id = packer.send(recording(label, near, [(block, "2027-02-25")]))
  change = Edit.of(
    contents_of(label, [(block, "2027-02-25")]),
    contents_of(label, [(block, "2027-02-26")]),
  )
  _ = officer.send(Server.corrections.correct(id, 0, change, "A typo."))
  packer.send(Server.dispatch.redirect(seen_by(packer, id), far))
  packer.send(Server.dispatch.ship(seen_by(packer, id)))
  _ = grower.send(spraying(block, product, "2027-02-20"))
  officer.send(Server.corrections.follow_up(risk_seen_by(officer, id), "Recalled."))
  officer.send(Server.corrections.decide(seen_by(officer, id), :return_to_store, "It came back."))

  Customer { people: [officer, packer, grower] }
}
