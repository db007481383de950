fn rows_at(times: [lap.Millis]) -> List<Row> {
  times.map(time => Row { time, distance: F64(time), steering: 0.0, sideways: 0.0 })
}

fn has_gap(rows: [Row], entry: Int, exit: Int) -> Bool {
  logged = Lap(rows)
  any_between(logged, longest_step(logged), entry, exit)
}

test "an empty cell is a gap from the row before to the row after" {
  var rows = rows_at([0, 10, 20, 30, 40])
  expect not has_gap(rows, 0, 40)

  rows[2] = each(
    Row { ..rows[2], distance: none },
    Row { ..rows[2], steering: none },
    Row { ..rows[2], sideways: none },
  )
  expect has_gap(rows, 0, 10) and has_gap(rows, 12, 13) and has_gap(rows, 30, 40)
  expect not has_gap(rows, 0, 9) and not has_gap(rows, 31, 40)
}

test "the first and last rows count" {
  var rows = rows_at([0, 10, 20, 30])
  rows[0].steering = none
  rows[3].sideways = none
  expect has_gap(rows, 0, 0) and has_gap(rows, 30, 30) and not has_gap(rows, 11, 19)
}

test "a dropped row is a gap, but jitter and an extra row aren't" {
  dropped = rows_at([0, 10, 20, 40, 50])
  expect has_gap(dropped, 25, 26) and not has_gap(dropped, 0, 19)
  expect not has_gap(rows_at([0, 10, 25, 30, 40, 43, 50, 60, 70]), 0, 70)
}
