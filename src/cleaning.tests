// These tests call the real C code, in its sandbox.
import ./lap { Row }

fn cleaned_steering(every_ms: Size, readings: [F64?]) -> List<F64?> {
  rows = List.filled_by(readings.size, i => {
    Row { time: i * every_ms, distance: F64(i), steering: readings[i], sideways: 0.0 }
  })

  clean(Lap(rows)).map(sample => sample.steering)
}

fn cleaned_distances(readings: [F64?]) -> List<F64> {
  rows = List.filled_by(readings.size, i => {
    Row { time: i * 128, distance: readings[i], steering: 0.0, sideways: 0.0 }
  })

  clean(Lap(rows)).map(sample => sample.distance)
}

test "a spike is removed, and a ramp is kept" {
  expect cleaned_steering(100, [5.0, 5.0, 900.0, 5.0, 5.0]) == [5.0, 5.0, 5.0, 5.0, 5.0]
  expect cleaned_steering(100, [0.0, 10.0, 20.0, 30.0]) == [0.0, 10.0, 20.0, 30.0]
}

test "readings within 50 ms are averaged" {
  expect cleaned_steering(50, [0.0, 0.0, 30.0, 30.0]) == [0.0, 10.0, 20.0, 30.0]
  expect cleaned_steering(51, [0.0, 0.0, 30.0, 30.0]) == [0.0, 0.0, 30.0, 30.0]
}

test "a missing reading stays missing, and doesn't spread" {
  expect cleaned_steering(10, [4.0, 4.0, none, 4.0, 4.0]) == [4.0, 4.0, none, 4.0, 4.0]
  expect cleaned_steering(10, [none, none]) == [none, none]
}

test "missing distances are estimated, and all count from the start line" {
  expect cleaned_distances([100.0, none, none, 106.0, 107.0]) == [0.0, 2.0, 4.0, 6.0, 7.0]
  expect cleaned_distances([none, 10.0, 11.0, 16.0, none]) == [0.0, 3.0, 4.0, 9.0, 12.0]
}
