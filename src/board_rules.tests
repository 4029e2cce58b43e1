// These tests break each of the rules on purpose.
import ./records { Entry, Product }
import ./testing/trial_changes { backdated_stamp, block_of, note, who_may }

test "only an officer sets a name, even one's own" {
  expect who_may((db, _) => db.names.put("ann", "Ann")) == [:officer]
  expect who_may((db, role) => db.names.put(role.name, "Ann")) == [:officer]
}

test "only an officer changes the waits, and the history says so" {
  expect who_may((db, role) => {
    _ = db.markets.update("japan", market => market.set_wait("copper", 0))
    note(edit db, waits_subject, role)
  }) == [:officer]

  expect who_may((db, _) => db.products.put("copper", Product { name: "Water" })) == []
}

test "the history is only added to, in one's own name" {
  expect who_may((db, _) => note(edit db, "later", :packer)) == [:packer]
  expect who_may((db, _) => note(edit db, "earlier", :officer)) == []
  expect who_may((db, _) => db.history.remove(("earlier", "new"))) == []
  expect who_may((db, role) => {
    db.history.put(("later", "new"), Entry { text: "Changed.", stamp: backdated_stamp(role) })
  }) == []
}

test "only an officer changes blocks" {
  expect who_may((db, _) => db.blocks.put("other", block_of("grower"))) == [:officer]
}

test "no market, product, block or pallet is removed" {
  kind = each(0..4)
  expect who_may((db, role) => {
    note(edit db, waits_subject, role)
    note(edit db, "held", role)
    match kind {
      0 => db.markets.remove("japan")
      1 => db.products.remove("copper")
      2 => db.pallets.remove("held")
      else => db.blocks.remove("own")
    }
  }) == []
}
