import random
import ./alignment
import ./comparison
import ./direction
import ./lap { Lap, Row }
import ./models

fn point(steering: F64?, sideways: F64?) -> Sample {
  Sample { time: 0, distance: 0.0, steering, sideways }
}

// Makes a lap with one grid point for each reading.
fn steered(readings: [F64?]) -> Lap {
  Lap(List.filled_by(readings.size, i => {
    Row { time: 100 * i, distance: 0.25 * F64(i), steering: readings[i], sideways: 0.0 }
  }))
}

test "a degree, 0.02 g and a missing channel have their scores" {
  scorer = Scorer([point(10.0, 1.0), point(7.0, 1.0), point(12.0, 0.9), point(none, 1.02)])
  expect scorer.against(point(10.0, 1.0), 0, 4) == [0, 300, 700, 600]
  expect scorer.against(point(none, none), 1, 3) == [1000, 1000]
}

test "each method gets the mean of its own pairs' scores" {
  laps = Grid(steered([0.0, 8.0, 8.0, 8.0]), steered([0.0, 0.0, 7.0, 8.0]))
  expect mismatch_left(laps, [0, 2, 3, 3], [0, 1, 2, 3])
    == Mismatch { warped: 0.25, stretched: 2.25 }
}

test "a point that either method pairs with a gap counts for neither" {
  laps = Grid(steered([0.0, 0.0, 90.0, 90.0]), steered([2.0, 2.0, 2.0, 2.0, none, 90.0]))
  expect mismatch_left(laps, [0, 1, 4, 5], [0, 4, 4, 5]) == Mismatch { warped: 1.0, stretched: 1.0 }
  expect mismatch_left(laps, [0, 1, 2, 5], [0, 1, 4, 5])?.warped == 4.0 / 3.0
}

test "there's no score without readings" {
  expect mismatch_left(Grid(steered([0.0, 0.0]), steered([none, none])), [0, 1], [0, 1]) is none
}

// The model follows legacy/laptrace.h, and shares nothing with the C code. It doesn't round.
fn plain_score(one: Sample, another: Sample) -> F64 {
  degrees = distance_between(one.steering, another.steering)
  force = distance_between(one.sideways, another.sideways)
  (degrees else 5.0) + (force.map(g => g / 0.02) else 5.0)
}

fn distance_between(one: F64?, another: F64?) -> F64? { ((try one) - (try another)).abs() }

// A score is rounded to the nearest hundredth.
fn rounds_from(found: F64, exact: F64) -> Bool { (found - exact).abs() <= 0.005 + 1e-9 }

type Percent = Int where 0 <= it <= 100

fn random_reading(edit rng: random.Rng, limit: F64, missing: Percent) -> F64? {
  if rng.below(100) < missing { none } else { limit * (2.0 * rng.float() - 1.0) }
}

test "scores agree with a plain model" (missing: Percent, seed: u64) {
  var rng = random.new(seed)
  points = List.filled_by(9, _ => {
    point(random_reading(edit rng, 1440.0, missing), random_reading(edit rng, 20.0, missing))
  })

  from = rng.below(9)
  for at, score in Scorer(points).against(points[0], from, 9) {
    expect rounds_from(F64(score) / 100.0, plain_score(points[0], points[from + at]))
  }
}

test "the most unlike readings that a file can hold have their score" {
  expect Scorer([point(-1440.0, -20.0)]).against(point(1440.0, 20.0), 0, 1) == [488_000]
}

fn random_lap(edit rng: random.Rng, missing: Percent) -> Lap {
  Lap(List.filled_by(2 + rng.below(20), i => Row {
    time: 100 * i,
    distance: F64(i) + 0.9 * rng.float(),
    steering: random_reading(edit rng, 90.0, missing),
    sideways: random_reading(edit rng, 2.0, missing),
  }))
}

type Share = Percent where it <= 30

test "a comparison scores both methods alike, on the same points" (missing: Share, seed: u64) {
  var rng = random.new(seed)
  reference = random_lap(edit rng, missing)
  other = random_lap(edit rng, missing)
  laps = Grid(reference, other)
  warped = alignment.by_warping(laps)
  stretched = alignment.by_stretching(laps)

  var warped_total = 0.0, stretched_total = 0.0, count = 0
  for at, ours in laps.reference {
    three = [ours, laps.other[warped[at]], laps.other[stretched[at]]]
    if three.any(sample => sample.steering is none or sample.sideways is none) { continue }
    warped_total += plain_score(ours, three[1])
    stretched_total += plain_score(ours, three[2])
    count += 1
  }

  // Random readings may steer opposite ways by chance. Such laps are refused, but can be scored.
  found = if models.steer_opposite_ways(reference, other) {
    expect comparison.compare(reference, other) fails direction.Opposite {}
    mismatch_left(laps, warped, stretched)
  } else {
    comparison.compare(reference, other).mismatch
  }

  expect (found is none) == (count == 0)
  if found is some(mismatch) {
    expect rounds_from(mismatch.warped, warped_total / F64(count))
    expect rounds_from(mismatch.stretched, stretched_total / F64(count))
  }
}
