import ./lap { Lap, Row }

fn point(steering: F64?, sideways: F64?) -> Sample {
  Sample { time: 0, distance: 0.0, steering, sideways }
}

// Makes a lap with one grid point for each reading.
fn steered(readings: [F64?]) -> Lap {
  Lap(List.filled_by(readings.size, i => {
    Row { time: 100 * i, distance: 0.25 * F64(i), steering: readings[i], sideways: 0.0 }
  }))
}

test "a degree, 0.02 g and a missing channel have their scores" {
  scorer = Scorer([point(10.0, 1.0), point(7.0, 1.0), point(12.0, 0.9), point(none, 1.02)])
  expect scorer.against(point(10.0, 1.0), 0, 4) == [0, 300, 700, 600]
  expect scorer.against(point(none, none), 1, 3) == [1000, 1000]
}

test "each method gets the mean of its own pairs' scores" {
  laps = Grid(steered([0.0, 8.0, 8.0, 8.0]), steered([0.0, 0.0, 7.0, 8.0]))
  expect mismatch_left(laps, [0, 2, 3, 3], [0, 1, 2, 3])
    == Mismatch { warped: 0.25, stretched: 2.25 }
}

test "a point that either method pairs with a gap counts for neither" {
  laps = Grid(steered([0.0, 0.0, 90.0, 90.0]), steered([2.0, 2.0, 2.0, 2.0, none, 90.0]))
  expect mismatch_left(laps, [0, 1, 4, 5], [0, 4, 4, 5]) == Mismatch { warped: 1.0, stretched: 1.0 }
  expect mismatch_left(laps, [0, 1, 2, 5], [0, 1, 4, 5])?.warped == 4.0 / 3.0
}

test "there's no score without readings" {
  expect mismatch_left(Grid(steered([0.0, 0.0]), steered([none, none])), [0, 1], [0, 1]) is none
}
