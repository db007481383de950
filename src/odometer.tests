import random
import ./models

// Each row is a time, a distance and a force.
fn distances(readings: [(lap.Millis, F64?, F64)]) -> List<F64?> {
  rows =
    readings.map(((time, distance, sideways)) => Row { time, distance, steering: 0.0, sideways })
  repaired(Lap(rows)).rows.map(row => row.distance)
}

test "a distance that stands still for over 100 ms while the car corners is missing" {
  expect distances([(0, 0.0, 0.0), (50, 0.0, each(0.25, -0.25)), (101, 0.0, 0.0), (150, 5.0, 0.0)])
    == [0.0, none, none, 5.0]
  expect distances([(0, 0.0, 0.0), (50, 5.0, 1.0), (151, 5.0, 1.0)]) == [0.0, 5.0, none]
}

test "so is one that then shows an average of 10 m/s, whatever the force or the decimals" {
  expect distances([(0, 0.0, 0.0), (101, 0.0, 0.0), (150, 5.0, 0.0)]) == [0.0, none, 5.0]

  tenths = each(0..50)
  (from, to) = (F64(tenths) / 10.0, F64(tenths + 7) / 10.0 + 1.0)
  expect distances([(0, from, 0.0), (101, from, 0.0), (170, to, 0.0)]) == [from, none, to]
}

test "a distance that's held for up to 100 ms is placed by time, in a corner or not" {
  g = each(0.0, 1.0)
  expect distances([(0, 2.0, g), (25, 2.0, g), (100, 2.0, g), (150, 8.0, g)])
    == [2.0, 3.0, 6.0, 8.0]
}

test "a held distance is kept if the next row has none, or there's no next row" {
  expect distances([
    (0, 0.0, 1.0),
    (50, 0.0, 1.0),
    (100, none, 1.0),
    (150, 5.0, 1.0),
    (200, 5.0, 1.0),
  ]) == [0.0, 0.0, none, 5.0, 5.0]
}

test "a car that's parked keeps its readings" {
  expect distances([(0, 0.0, 0.0), (101, 0.0, 0.0), (150, 1.499, 0.0)]) == [0.0, 0.0, 1.499]
  expect distances([(0, 0.0, 0.24), (9000, 0.0, 0.0), (9500, 5.0, 1.0)]) == [0.0, 0.0, 5.0]
}

test "a distance that doesn't catch up is raised, but not for the time that the car was parked" {
  expect distances([(0, 0.0, 1.0), (1000, 0.0, 1.0), (1100, 2.0, 1.0), (1200, 4.0, 1.0)])
    == [0.0, none, 10.0, 12.0]
  expect distances([(0, 0.0, 1.0), (1000, 0.0, 1.0), (60_000, 0.0, 0.0), (61_000, 2.0, 0.0)])
    == [0.0, none, none, 15.0]
}

test "each distance that sticks raises all the later ones" {
  readings: List<(lap.Millis, F64?, F64)> = [
    (0, 0.0, 1.0),
    (1000, 0.0, 1.0),
    (1100, 2.0, 1.0),
    (1600, 2.0, 1.0),
    (1700, 3.0, 1.0),
    (1750, 3.0, 1.0),
    (1800, 5.0, 1.0),
  ]
  expect distances(readings) == [0.0, none, 10.0, none, 15.0, 16.0, 17.0]
}

// Half of the rows repeat a distance, so a lap has many pauses of every kind.
test "the distances agree with a plain model, however often they pause" (seed: u64) {
  var rng = random.new(seed), times: List<Int> = [0], meters: List<Int?> = [-1], at = 0
  for row in 1..40 {
    times.push(times[row - 1] + [1, 20, 50, 100, 101, 700][rng.below(6)])
    meters.push(if row > 1 and rng.below(10) == 0 { none } else { at })
    at += [0, 0, 0, 1, 2, 30][rng.below(6)]
  }

  forces: List<Int?> = times.map(_ => if rng.below(10) == 0 { none } else { rng.below(3) - 1 })
  rows = List.filled_by(times.size, i => Row {
    time: times[i],
    distance: meters[i].map(distance => F64(distance)),
    steering: F64(i),
    sideways: forces[i].map(g => F64(g)),
  })

  kept = repaired(Lap(rows)).rows
  expect kept.map(row => Row { ..row, distance: none })
    == rows.map(row => Row { ..row, distance: none })

  found = kept.filter_map(row => (Int(row.time), try row.distance))
  expected = models.usable_distances(times, meters, forces)
  expect found.map(known => known.0) == expected.map(known => known.0)
  for k, known in found { expect (known.1 - expected[k].1).abs() <= 1e-9 }
}

fn leap_to(meters: F64) -> Size? {
  still = Row { time: 0, distance: 0.0, steering: 0.0, sideways: 0.0 }
  find_leap(Lap([still, Row { ..still, time: 999 }, Row { ..still, time: 1000, distance: meters }]))
}

test "a distance may catch up on all the time that it stood still" {
  expect leap_to(400.0) is none and leap_to(401.0) == 2
}
