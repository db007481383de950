import ./lap { Lap, Row }

fn check_straights(ours: F64?, theirs: F64?) {
  check(Grid(straight(ours), straight(theirs), most_steps: 10), ["start", "finish"])
}

// The lap does 100 m in its first second, and `meters` in ten.
fn straight(meters: F64?) -> Lap {
  start = Row { time: 0, distance: 0.0, steering: 0.0, sideways: 0.0 }
  Lap([
    start,
    Row { ..start, time: 1000, distance: 100.0 },
    Row { ..start, time: 10_000, distance: meters },
  ])
}

test "the limit grows with the longer lap, whichever that is" {
  expect check_straights(20_000.0, 18_950.0) succeeds
  expect check_straights(18_950.0, 20_000.0) succeeds
  expect check_straights(20_000.0, 18_949.999) fails Uneven { .. }
  expect check_straights(18_949.999, 20_000.0) fails Uneven { .. }
}

test "a length that had to be estimated counts like any other" {
  expect check_straights(none, 900.0) succeeds
  expect check_straights(none, 899.0) fails Uneven { .. }
}
