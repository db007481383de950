import ./lap { Lap, Row }

fn straight(meters: F64) -> Lap {
  Lap([
    Row { time: 0, distance: 0.0, steering: 0.0, sideways: 0.0 },
    Row { time: 1000, distance: meters, steering: 0.0, sideways: 0.0 },
  ])
}

test "the old method stretches one lap evenly over the other" {
  expect by_stretching(Grid(straight(1.0), straight(1.0))) == [0, 1, 2, 3, 4]
  expect by_stretching(Grid(straight(1.0), straight(3.0))) == [0, 3, 6, 9, 12]
  expect by_stretching(Grid(straight(1.5), straight(0.5))) == [0, 0, 1, 1, 1, 2, 2]
  expect by_stretching(Grid(straight(0.001), straight(1.0))) == [0, 4]
}

// Makes a lap of 60 points, with a flick of the wheel that's 5 points long.
fn flick(at: Int, line_at: Int? = none) -> Lap {
  Lap(List.filled_by(60, i => Row {
    time: 100 * i,
    distance: 0.25 * F64(i),
    steering: if at <= i < at + 5 { 200.0 } else { 0.0 },
    sideways: 0.0,
    line: if line_at == i { "S1" } else { none },
  }))
}

test "the new method follows the steering" {
  expect by_warping(Grid(flick(20), flick(30)))[20..25] == [30, 31, 32, 33, 34]
}

test "a timing line holds even if the steering says otherwise" {
  expect by_warping(Grid(flick(20, line_at: 22), flick(30, line_at: 10)))[22] == 10
}
