import ./lap { Row }

fn row(time: Millis, distance: F64, steering: F64? = 0.0, line: Text? = none) -> Row {
  Row { time, distance, steering, sideways: 0.0, line }
}

fn points(rows: [Row]) -> List<Sample> { Grid(Lap(rows), Lap(rows)).reference }

test "points are a quarter of a meter apart, and are interpolated" {
  found = points([row(1000, 7.0, 0.0), row(1400, 8.0, 20.0)])
  expect found.map(point => point.distance) == [0.0, 0.25, 0.5, 0.75, 1.0]
  expect found.map(point => point.time) == [1000, 1100, 1200, 1300, 1400]
  expect found.map(point => point.steering) == [0.0, 5.0, 10.0, 15.0, 20.0]
}

test "a timing line is a point of its own, with its logged time" {
  grid = Grid(
    Lap([row(0, 0.0), row(301, 0.3, line: "S1"), row(701, 0.7)]),
    Lap([row(0, 0.0), row(602, 0.6, line: "S1"), row(802, 0.7)]),
  )
  expect grid.anchors.map(at => (Int(at.reference), Int(at.other))) == [(0, 0), (2, 3), (4, 4)]
  expect grid.reference.map(point => point.time) == [0, 251, 301, 551, 701]
  expect grid.other.map(point => point.time) == [0, 251, 502, 602, 802]
}

test "the time that a car stands still falls between two points" {
  found = points([row(0, 0.0), row(300, 0.3), row(9300, 0.3), row(9600, 0.6)])
  expect found.map(point => point.time) == [0, 250, 9500, 9600]
}

test "nothing is interpolated from a missing reading" {
  found = points([row(0, 0.0), row(100, 0.4), row(200, 0.8, none), row(300, 1.2)])
  expect found.map(point => point.steering) == [0.0, 0.0, none, none, none, 0.0]
}

test "no reading is made up where rows were dropped" {
  found = points([row(0, 0.0), row(100, 0.4), row(300, 0.8), row(400, 1.2)])
  expect found.map(point => point.steering) == [0.0, 0.0, none, none, 0.0, 0.0]
}

test "a very long lap has no more points than one of 10 km" {
  expect points([row(0, 0.0), row(1_000_000_000_000_000, each(1e4, 1e9))]).size == 40_001
}
