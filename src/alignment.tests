import ./lap { Lap, Row }

fn straight(meters: F64) -> Lap {
  Lap([
    Row { time: 0, distance: 0.0, steering: 0.0, sideways: 0.0 },
    Row { time: 1000, distance: meters, steering: 0.0, sideways: 0.0 },
  ])
}

test "the old method stretches one lap evenly over the other" {
  expect by_stretching(Grid(straight(1.0), straight(1.0))) == [0, 1, 2, 3, 4]
  expect by_stretching(Grid(straight(1.0), straight(3.0))) == [0, 3, 6, 9, 12]
  expect by_stretching(Grid(straight(1.5), straight(0.5))) == [0, 0, 1, 1, 1, 2, 2]
  expect by_stretching(Grid(straight(0.001), straight(1.0))) == [0, 4]
}
