import ./records { Remark, Stamp }
import ./testing/values { date }

fn sprayed(product_id: Text, day: Str) -> Spray {
  logged = Stamp { user_id: "grower", at: Moment.epoch() }
  Spray { id: "{product_id} {day}", product_id, sprayed_on: date(day), note: "", logged }
}

// It has no wait for sulphur.
fn japan() -> Market {
  var market = Market { name: "Japan" }
  market.set_wait("copper", 14)
  market.set_wait("oil", 3)
  market.set_wait("seaweed", 0)
  market
}

test "a wait runs from the day of the spray, and allows picking on the day that it ends" {
  copper = sprayed("copper", "2027-02-01")
  expect is_too_soon(copper, japan(), date(each("2027-02-01", "2027-02-14")))
  expect not is_too_soon(copper, japan(), date(each("2027-01-31", "2027-02-15")))
  expect not is_too_soon(sprayed("seaweed", "2027-02-01"), japan(), date("2027-02-01"))
}

test "a wait counts a leap day, and runs over the new year" {
  expect end_of_wait(sprayed("copper", "2028-02-20"), japan()) == date("2028-03-05")
  expect end_of_wait(sprayed("copper", "2026-12-25"), japan()) == date("2027-01-08")
}

test "a wait that isn't set never runs out" {
  sulphur = sprayed("sulphur", "2027-02-01")
  expect is_too_soon(sulphur, japan(), date("9999-12-31"))
  expect not is_too_soon(sulphur, japan(), date("2027-01-31"))
  expect next_picking([sulphur], japan(), date("2027-03-01")) is none
}

test "the wait that ends last decides the next picking, even if it isn't the last spray's" {
  (copper, oil) = (sprayed("copper", "2027-02-20"), sprayed("oil", "2027-02-28"))
  diary = each([copy copper, copy oil], [oil, copper])
  expect next_picking(diary, japan(), date("2027-03-01")) == date("2027-03-06")
  expect next_picking(diary, japan(), date("2027-04-01")) == date("2027-04-01")
  expect next_picking([], japan(), date("2027-03-01")) == date("2027-03-01")
}

test "a spray counts while it's queried, but not once it's struck out" {
  copper = sprayed("copper", "2027-02-01")
  remark = Remark { reason: "Wrong block.", stamp: copper.logged }
  queried = Spray { ..copper, standing: :queried(remark) }
  struck_out = Spray { ..copper, standing: :struck_out(remark) }
  expect sprays_against([copy queried, struck_out], japan(), date("2027-02-02")) == [queried]
}

test "a spray's wait counts even if the clock has gone back to before it" {
  (oil, copper) = (sprayed("oil", "2027-02-28"), sprayed("copper", "2027-03-02"))
  expect next_picking([oil, copper], japan(), date("2027-03-01")) == date("2027-03-16")
}
