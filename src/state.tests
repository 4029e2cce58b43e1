// These tests break each of the rules that span several tables on purpose.
import ./testing/trial_changes {
  backdated_stamp, consignment_for, loaded_pallet, note, pallet_picked, put_consignment, put_pallet,
  sample_state, who_may, who_may_from, who_may_make,
}

test "no market, product, block or pallet is removed" {
  kind = each(0..4)
  expect who_may((db, role) => {
    note(edit db, waits_subject, role)
    note(edit db, "held", role)
    match kind {
      0 => db.markets.remove("japan")
      1 => db.products.remove("copper")
      2 => db.pallets.remove("held")
      else => db.blocks.remove("own")
    }
  }) == []
}

test "the history is only added to, in one's own name" {
  expect who_may((db, _) => note(edit db, "later", :packer)) == [:packer]
  expect who_may((db, _) => note(edit db, "earlier", :officer)) == []
  expect who_may((db, _) => db.history.remove(("earlier", "new"))) == []
  expect who_may((db, role) => {
    db.history.put(("later", "new"), Entry { text: "Changed.", stamp: backdated_stamp(role) })
  }) == []
}

test "a pallet goes where its consignment does" {
  was = Pallet { ..loaded_pallet(), picks: pallet_picked("2027-02-25").picks }
  var before = sample_state()
  before.pallets.put("held", was)
  for pallet in [
    Pallet { ..was, market_id: "japan" },
    Pallet { ..was, stage: :shipped },
    Pallet { ..was, stage: :cancelled },
  ] {
    expect who_may_make(before, pallet) == []
  }

  expect who_may_from(
    before,
    (db, role) => put_consignment(edit db, "load", consignment_for("japan"), role),
  ) == []
  expect who_may((db, role) => {
    put_pallet(edit db, "held", Pallet { ..loaded_pallet(), consignment_id: "nowhere" }, role)
    note(edit db, "nowhere", role)
  }) == []
}
