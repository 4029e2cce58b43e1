// These tests break each of the rules on purpose.
import ./records { Product }
import ./testing/trial_changes { block_of, note, who_may }

test "only an officer sets a name, even one's own" {
  expect who_may((db, _) => db.names.put("ann", "Ann")) == [:officer]
  expect who_may((db, role) => db.names.put(role.name, "Ann")) == [:officer]
}

test "only an officer changes the waits, and the history says so" {
  expect who_may((db, role) => {
    _ = db.markets.update("japan", market => market.set_wait("copper", 0))
    note(edit db, waits_subject, role)
  }) == [:officer]

  expect who_may((db, _) => db.products.put("copper", Product { name: "Water" })) == []
}

test "only an officer changes blocks" {
  expect who_may((db, _) => db.blocks.put("other", block_of("grower"))) == [:officer]
}
