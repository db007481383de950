test "each run has its rows, its duration and the row after it" {
  readings: List<F64?> = [1.0, 1.0, 1.0, 2.0, none, none, 2.0]
  rows = List.filled_by(readings.size, at => {
    Row { time: 10 * at, distance: 0.0, steering: readings[at], sideways: 0.0 }
  })

  var found = List<(Int, Int, Int, Int?)>()
  walk(
    rows,
    row => row.steering,
    run => {
      found.push((run.start, run.rows.size, run.duration(), run.next.map(row => Int(row.time))))
    },
  )

  expect found == [(0, 3, 20, 30), (3, 1, 0, 40), (4, 2, 10, 60), (6, 1, 0, none)]
}
