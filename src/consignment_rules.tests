// These tests break each of the rules on purpose.
import ./records { Entry, Name, Pallet, Statement }
import ./testing/trial_changes {
  consignment_for, departed_for, departed_state, held_pallet, loaded_pallet, loaded_state,
  market_waiting, note, now, put_consignment, put_pallet, sample_state, shipped_pallet, stamp_of,
  who_may, who_may_from,
}
import ./testing/values { date }

test "a packer or an officer changes a consignment, in its history, and nobody removes one" {
  (id, changed) =
    (each("load", "new"), Consignment { ..consignment_for("china"), reference: "C-2" })
  expect who_may((db, role) => put_consignment(edit db, id, changed, role)) == [:packer, :officer]
  expect who_may((db, _) => db.consignments.put(id, changed)) == []
  expect who_may((db, role) => {
    db.consignments.remove("load")
    note(edit db, "load", role)
  }) == []
}

test "a consignment's market exists" {
  expect who_may((db, role) => put_consignment(edit db, "load", consignment_for("mars"), role))
    == []
}

fn who_may_send(before: State, consignment: Consignment, pallet: Pallet) -> List<Role> {
  who_may_from(before, (db, role) => {
    put_consignment(edit db, "load", consignment, role)
    put_pallet(edit db, "held", pallet, role)
  })
}

test "a consignment departs only with pallets, all cleared, and leaves none behind" {
  expect who_may_send(loaded_state(), departed_for("fiji"), shipped_pallet()) == [:packer, :officer]
  expect who_may_send(loaded_state(), departed_for("fiji"), loaded_pallet()) == []
  expect who_may_send(sample_state(), departed_for("fiji"), held_pallet()) == []

  var before = loaded_state()
  before.markets.put("fiji", market_waiting(5))
  expect who_may_send(before, departed_for("fiji"), shipped_pallet()) == []
}

test "only an officer changes a consignment that has departed, and it stays so" {
  (before, was) = (departed_state(), departed_for("fiji"))
  expect who_may_send(before, Consignment { ..was, buyer: "Suva Fresh" }, shipped_pallet())
    == [:officer]
  expect who_may_send(before, Consignment { ..was, reference: "C-2" }, shipped_pallet()) == []
  expect who_may_send(before, consignment_for("fiji"), loaded_pallet()) == []
}

test "a consignment is diverted whole, where it's cleared, and not after its arrival date" {
  (was, pallet) = (departed_for("fiji"), Pallet { ..shipped_pallet(), market_id: "china" })
  diverted = Consignment { ..was, market_id: "china", arrives_on: date("2027-03-09") }
  var before = departed_state()
  expect who_may_send(before, diverted, pallet) == []
  before.markets.put("china", market_waiting(4))
  expect who_may_send(before, diverted, pallet) == [:officer]
  expect who_may_send(before, diverted, shipped_pallet()) == []
  expect who_may_send(before, was, pallet) == []
  before.consignments.put("load", Consignment { ..was, arrives_on: date("2027-02-28") })
  expect who_may_send(before, diverted, pallet) == []
}

fn put_statement(edit db: State, number: Int, buyer: Name, role: Role) {
  db.statements.put(("load", number), Statement {
    reference: "C-1",
    market_id: "fiji",
    market: "Fiji",
    buyer,
    vessel: "Southern Star",
    issuer: "Pat",
    issued_at: now(),
    pallets: [],
    block_titles: Map(),
  })

  db.history.put(("load", "{number} {buyer}"), Entry { text: "Issued.", stamp: stamp_of(role) })
}

test "a statement is never changed or removed" {
  var before = departed_state()
  put_statement(edit before, 1, "Tokyo Fresh", :packer)
  expect who_may_from(before, (db, role) => put_statement(edit db, 1, "Suva Fresh", role)) == []
  expect who_may_from(before, (db, role) => {
    db.statements.remove(("load", 1))
    note(edit db, "load", role)
  }) == []
}

test "a statement has the next number, and is issued at departure or later by an officer" {
  expect who_may_from(departed_state(), (db, role) => put_statement(edit db, 1, "A", role))
    == [:officer]
  expect who_may_from(departed_state(), (db, role) => put_statement(edit db, 2, "A", role)) == []
  expect who_may_from(loaded_state(), (db, role) => put_statement(edit db, 1, "A", role)) == []
  expect who_may_from(loaded_state(), (db, role) => {
    put_consignment(edit db, "load", departed_for("fiji"), role)
    put_pallet(edit db, "held", shipped_pallet(), role)
    put_statement(edit db, 1, "A", role)
  }) == [:packer, :officer]
}
