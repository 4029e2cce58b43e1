// These tests break each of the rules on purpose.
import ./records { Picks, SprayWait, Stage }
import ./testing/trial_changes {
  backdated_stamp, consignment_for, departed_for, departed_state, held_pallet, loaded_pallet,
  loaded_state, note, pallet_picked, put_consignment, put_pallet, sample_state, shipped_pallet,
  stamp_of, who_may, who_may_from, who_may_make,
}
import ./testing/values { date, label_of }

fn corrected(pallet: Pallet) -> Pallet { Pallet { ..pallet, corrections: 1 } }

const a_follow_up: List<SprayWait> = [SprayWait { spray_id: "old", wait: 14 }]

fn who_may_save(id: Str, pallet: Pallet) -> List<Role> {
  who_may((db, role) => {
    db.pallets.put(id, pallet)
    note(edit db, id, role)
  })
}

// Each role tries to record it under a new label, in their own name.
fn who_may_record(pallet: Pallet) -> List<Role> {
  who_may((db, role) => {
    db.pallets.put("new", Pallet { ..pallet, label: "KP-2", recorded: stamp_of(role) })
    note(edit db, "new", role)
  })
}

test "a pallet is recorded in one's own name, with no follow-up" {
  new = Pallet { ..held_pallet(), label: "KP-2" }
  expect who_may_save("new", new) == [:packer]
  expect who_may_save("new", Pallet { ..new, recorded: stamp_of(:officer) }) == [:officer]
  expect who_may_save("new", Pallet { ..new, recorded: backdated_stamp(:packer) }) == []
  expect who_may_record(Pallet { ..new, follow_up: a_follow_up }) == []
  expect who_may_save("held", Pallet { ..held_pallet(), recorded: stamp_of(:officer) }) == []
}

test "only an officer changes a pallet that has shipped or been cancelled" {
  cleared = pallet_picked("2027-02-25")
  was = Pallet { ..cleared, stage: each(Stage.shipped, Stage.cancelled) }
  var before = sample_state()
  before.pallets.put("held", was)
  changes = Stage.all.filter(stage => stage != was.stage).map(stage => Pallet { ..was, stage }) + [
    Pallet { ..was, market_id: "fiji" },
    corrected(Pallet { ..was, label: "KP-2" }),
    corrected(Pallet { ..was, picks: pallet_picked("2027-02-26").picks }),
    Pallet { ..was, follow_up: a_follow_up },
  ]

  for changed in changes {
    expect who_may_from(before, (db, role) => {
      db.pallets.put("held", changed)
      note(edit db, "held", role)
    }) == [:officer]
  }
}

test "only an officer corrects a pallet, and each change is in its history" {
  expect who_may_record(held_pallet()) == [:packer, :officer]
  expect who_may_record(Pallet { ..held_pallet(), stage: :cancelled }) == [:officer]
  expect who_may_save("held", Pallet { ..held_pallet(), follow_up: a_follow_up }) == [:officer]
  expect who_may_save("held", corrected(Pallet { ..held_pallet(), label: "KP-2" })) == [:officer]
  expect who_may_save("held", Pallet { ..held_pallet(), stage: :cancelled }) == [:officer]
  expect who_may_save("held", corrected(pallet_picked("2027-02-25"))) == [:officer]
  expect who_may((db, _) => db.pallets.put("held", corrected(pallet_picked("2027-02-25")))) == []
}

test "a pallet is shipped or redirected only where it's cleared" {
  expect who_may_save("held", Pallet { ..held_pallet(), stage: :shipped }) == []
  expect who_may_record(Pallet { ..held_pallet(), stage: :shipped }) == []
  expect who_may_save("held", Pallet { ..held_pallet(), market_id: "china" }) == []
  expect who_may_save("held", Pallet { ..held_pallet(), market_id: "fiji" }) == [:packer, :officer]
}

test "a pallet's market and blocks exist" {
  pallet = held_pallet()
  lost = pallet.picks + [Pick { block_id: "nowhere", picked_on: date("2027-02-25") }]
  picks = Picks.of(lost) else panic("there are two")
  expect who_may_record(Pallet { ..pallet, market_id: "mars" }) == []
  expect who_may_record(Pallet { ..pallet, picks }) == []
  expect who_may_save("held", corrected(Pallet { ..pallet, picks })) == []
}

test "a pallet's fruit was picked by the day it was recorded" {
  for (day, is_past) in [("2027-03-01", true), ("2027-03-02", false)] {
    expect who_may_record(pallet_picked(day)).has(:packer) == is_past
  }

  // A correction that's made today can't say that yesterday's pallet has today's fruit.
  yesterdays = Pallet { ..held_pallet(), recorded: backdated_stamp(:packer) }
  var before = sample_state()
  before.pallets.put("held", yesterdays)
  for (day, is_past) in [("2027-02-28", true), ("2027-03-01", false)] {
    expect who_may_from(before, (db, role) => {
      db.pallets.put("held", corrected(Pallet { ..yesterdays, picks: pallet_picked(day).picks }))
      note(edit db, "held", role)
    }).has(:officer) == is_past
  }
}

test "a pallet's fruit isn't a year old on the day it's recorded" {
  expect who_may_record(pallet_picked("2026-03-01")) == []
  expect who_may_record(pallet_picked("2026-03-02")) == [:packer, :officer]
  expect who_may_save("held", corrected(pallet_picked("2026-03-01"))) == []
  expect who_may_save("held", corrected(pallet_picked("2026-03-02"))) == [:officer]

  // One that an earlier release accepted can still be shipped.
  saved = pallet_picked("2026-03-01")
  var before = sample_state()
  before.pallets.put("held", saved)
  expect who_may_from(before, (db, role) => {
    db.pallets.put("held", Pallet { ..saved, stage: :shipped })
    note(edit db, "held", role)
  }) == [:packer, :officer]
}

test "a change to a pallet is in its consignment's history" {
  unloaded = Pallet { ..loaded_pallet(), consignment_id: none }
  for (before, pallet) in [(sample_state(), loaded_pallet()), (loaded_state(), unloaded)] {
    expect who_may_make(before, pallet) == [:packer, :officer]
    expect who_may_from(before, (db, role) => {
      db.pallets.put("held", pallet)
      note(edit db, "held", role)
    }) == []
  }
}

test "a pallet is loaded only where it's cleared, even if it was headed there already" {
  var before = sample_state()
  before.consignments.put("load", consignment_for("japan"))
  expect who_may_make(before, Pallet { ..held_pallet(), consignment_id: "load" }) == []
}

test "a consignment has up to 500 pallets" {
  (loaded, allowed) = each((499, [Role.packer, :officer][..]), (500, []))
  var before = sample_state()
  for i in 0..loaded {
    label = label_of("A{i}")
    before.pallets.put(label, Pallet { ..loaded_pallet(), label })
  }

  expect who_may_make(before, loaded_pallet()) == allowed
}

test "nothing is loaded or unloaded at or after departure" {
  second = Pallet { ..shipped_pallet(), label: "KP-2" }
  loose = Pallet { ..loaded_pallet(), consignment_id: none }
  var before = departed_state()
  before.pallets.put("second", second)
  expect who_may_make(before, Pallet { ..loose, stage: :shipped }) == []
  expect who_may_make(before, loose) == [:officer]  // That's a return to store.
  before.pallets.put("held", loose)
  expect who_may_make(before, shipped_pallet()) == []

  // A departure can't drop one of its pallets.
  var loading = loaded_state()
  loading.pallets.put("second", Pallet { ..second, stage: :in_store })
  for (pallet, is_whole) in [(shipped_pallet(), true), (loose, false)] {
    expect who_may_from(loading, (db, role) => {
      put_consignment(edit db, "load", departed_for("fiji"), role)
      put_pallet(edit db, "second", second, role)
      put_pallet(edit db, "held", pallet, role)
    }).has(:officer) == is_whole
  }
}

test "each correction of a pallet is counted" {
  expect who_may_save("held", Pallet { ..held_pallet(), label: "KP-2" }) == []
  expect who_may_save("held", pallet_picked("2027-02-25")) == []
  expect who_may_save("held", Pallet { ..held_pallet(), corrections: -1 }) == []
}
