// These tests break each of the rules on purpose.
import ./records { Remark }
import ./sprays { Mark }
import ./testing/trial_changes {
  backdated_stamp, copper_spray, put_spray, sample_state, stamp_of, who_may, who_may_from,
}
import ./testing/values { date }

fn remark_by(role: Role) -> Remark { Remark { reason: "A mistake.", stamp: stamp_of(role) } }

test "only a block's grower or an officer writes in its diary, and in their own name" {
  expect who_may((db, role) => put_spray(edit db, "own", copper_spray("new", role)))
    == [:grower, :officer]
  expect who_may((db, role) => put_spray(edit db, "other", copper_spray("new", role))) == [:officer]
  expect who_may((db, _) => put_spray(edit db, "own", copper_spray("new", :grower))) == [:grower]
  expect who_may((db, role) => {
    put_spray(edit db, "own", Spray { ..copper_spray("new", role), logged: backdated_stamp(role) })
  }) == []
}

test "a spray stands as logged until an officer strikes it out" {
  spray = copper_spray("old", :grower)
  expect who_may((db, _) => db.sprays.remove(("own", "old"))) == []
  backdated = Spray { ..spray, sprayed_on: date("2027-01-01") }
  expect who_may((db, _) => put_spray(edit db, "own", backdated)) == []
  struck_out = Spray { ..spray, standing: :struck_out(remark_by(:officer)) }
  expect who_may((db, _) => put_spray(edit db, "own", struck_out)) == [:officer]
}

fn standing_for(mark: Mark, remark: Remark) -> Standing {
  match mark {
    :logged => :logged
    :queried => :queried(remark)
    :upheld => :upheld(remark)
    :struck_out => :struck_out(remark)
  }
}

// Returns the roles that may take the old spray from one standing to another, with that remark.
fn who_may_mark(was: Mark, mark: Mark, remark_of: fn(Role) -> Remark) -> List<Role> {
  spray = copper_spray("old", :grower)
  earlier = Remark { ..remark_by(:officer), reason: "An earlier remark." }
  marked = spray.with_standing(standing_for(was, earlier))
  var before = sample_state()
  put_spray(edit before, "own", marked)
  who_may_from(before, (db, role) => {
    put_spray(edit db, "own", marked.with_standing(standing_for(mark, remark_of(role))))
  })
}

test "a grower can query a spray once, only an officer decides, and a strike-out is final" {
  (was, mark) = (each(Mark.all), each(Mark.all))
  allowed: List<Role> = match (was, mark) {
    (:logged, :logged) => Role.all  // Nothing changes.
    (:logged, :queried) => [:grower, :officer]
    (:queried, :upheld) | (:logged | :queried | :upheld, :struck_out) => [:officer]
    else => []
  }

  expect who_may_mark(was, mark, role => remark_by(role)) == allowed
}

test "a remark on a spray can't be put under another name, or backdated" {
  (was, mark) = (each(Mark.all), each(Mark.queried, Mark.upheld, Mark.struck_out))
  expect who_may_mark(was, mark, _ => remark_by(:packer)) == []
  expect who_may_mark(was, mark, role => Remark { ..remark_by(role), stamp: backdated_stamp(role) })
    == []
}

test "no remark on a spray is changed or removed, and none is slipped in" {
  (report, decision) = (Standing.queried(remark_by(:grower)), Standing.upheld(remark_by(:officer)))
  reworded = Standing.queried(Remark { ..remark_by(:grower), reason: "Other words." })
  upheld = copper_spray("old", :grower).with_standing(report).with_standing(decision)
  struck_out = upheld.with_standing(:struck_out(remark_by(:officer)))
  var before = sample_state()
  put_spray(edit before, "own", upheld)
  expect who_may_from(before, (db, _) => put_spray(edit db, "own", struck_out)) == [:officer]

  forgeries: List<List<Standing>> = [
    [],
    [decision],
    [decision, report],
    [reworded, decision],
    [report, decision, report],
  ]
  for earlier_remarks in forgeries {
    for spray in [copy upheld, copy struck_out] {
      forged = Spray { ..spray, earlier_remarks }
      expect who_may_from(before, (db, _) => put_spray(edit db, "own", forged)) == []
    }
  }

  expect who_may((db, role) => {
    put_spray(edit db, "own", Spray { ..copper_spray("new", role), earlier_remarks: [report] })
  }) == []
}

test "a spray can't be logged as already queried or decided" {
  mark = each(Mark.queried, Mark.upheld, Mark.struck_out)
  expect who_may((db, role) => {
    standing = standing_for(mark, remark_by(role))
    put_spray(edit db, "own", Spray { ..copper_spray("new", role), standing })
  }) == []
}

test "a spray is filed under its block and id, and its block and product exist" {
  spray = copper_spray("new", :officer)
  expect who_may((db, _) => put_spray(edit db, "own", spray)) == [:officer]
  expect who_may((db, _) => put_spray(edit db, "nowhere", spray)) == []
  expect who_may((db, _) => put_spray(edit db, "own", Spray { ..spray, product_id: "water" })) == []
  expect who_may((db, _) => db.sprays.put(("own", "another"), Private("own", spray))) == []
  expect who_may((db, _) => db.sprays.put(("own", "new"), Private("other", spray))) == []
}

test "a spray isn't dated in the future" {
  for (day, is_past) in [("2027-03-01", true), ("2027-03-02", false)] {
    spray = Spray { ..copper_spray("new", :officer), sprayed_on: date(day) }
    expect who_may((db, _) => put_spray(edit db, "own", spray)).has(:officer) == is_past
  }
}
