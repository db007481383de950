// These tests call the real C code, in its sandbox.
import random
import ./lap { Row }

fn cleaned_steering(every_ms: Size, readings: [F64?]) -> List<F64?> {
  rows = List.filled_by(readings.size, i => {
    Row { time: i * every_ms, distance: F64(i), steering: readings[i], sideways: 0.0 }
  })

  clean(Lap(rows)).map(sample => sample.steering)
}

fn cleaned_distances(readings: [F64?]) -> List<F64> {
  rows = List.filled_by(readings.size, i => {
    Row { time: i * 128, distance: readings[i], steering: 0.0, sideways: 0.0 }
  })

  clean(Lap(rows)).map(sample => sample.distance)
}

test "a spike is removed, and a ramp is kept" {
  expect cleaned_steering(100, [5.0, 5.0, 900.0, 5.0, 5.0]) == [5.0, 5.0, 5.0, 5.0, 5.0]
  expect cleaned_steering(100, [0.0, 10.0, 20.0, 30.0]) == [0.0, 10.0, 20.0, 30.0]
}

test "readings within 50 ms are averaged" {
  expect cleaned_steering(50, [0.0, 0.0, 30.0, 30.0]) == [0.0, 10.0, 20.0, 30.0]
  expect cleaned_steering(51, [0.0, 0.0, 30.0, 30.0]) == [0.0, 0.0, 30.0, 30.0]
}

test "a missing reading stays missing, and doesn't spread" {
  expect cleaned_steering(10, [4.0, 4.0, none, 4.0, 4.0]) == [4.0, 4.0, none, 4.0, 4.0]
  expect cleaned_steering(10, [none, none]) == [none, none]
}

test "missing distances are estimated, and all count from the start line" {
  expect cleaned_distances([100.0, none, none, 106.0, 107.0]) == [0.0, 2.0, 4.0, 6.0, 7.0]
  expect cleaned_distances([none, 10.0, 11.0, 16.0, none]) == [0.0, 3.0, 4.0, 9.0, 12.0]
}

// The models below follow NOTES.md and legacy/laptrace.h, and share nothing with the C code.

fn plain_despike(readings: [F64?]) -> List<F64?> {
  List.filled_by(readings.size, i => {
    three = readings[max(i - 1, 0)..min(i + 2, readings.size)].filter_map(reading => reading)
    if three.size == 3 { three.sorted_by(reading => reading)[1] } else { readings[i] }
  })
}

fn plain_smooth(times: [Int], readings: [F64?]) -> List<F64?> {
  List.filled_by(times.size, i => {
    if readings[i] is none { return none }
    var total = 0.0, count = 0
    for k, reading in readings {
      if reading is some(value) and (times[k] - times[i]).abs() <= 50 {
        total += value
        count += 1
      }
    }

    total / F64(count)
  })
}

// A missing distance is on the line through its known neighbors, or else through the outermost two.
fn plain_distance(rows: [Row], row: Row) -> F64 {
  if row.distance is some(meters) { return meters }
  known = rows.filter_map(other => (Int(other.time), try other.distance))
  before = known.last_where(((time, _)) => time < row.time)
  after = known.first_where(((time, _)) => time > row.time)
  (from, to) = if before is some(a) and after is some(b) {
    (a, b)
  } else {
    (known[0], known[known.size - 1])
  }

  from.1 + (to.1 - from.1) * F64(row.time - from.0) / F64(to.0 - from.0)
}

// The models round differently, and that's all that this allows for.
fn is_close(found: F64?, expected: F64?) -> Bool {
  value = expected else return found is none
  found is some(number) and (number - value).abs() <= 1e-9 * max(1.0, value.abs())
}

type RowCount = Int where 2 <= it <= 60
type Percent = Int where 0 <= it <= 100

// The steps add up to just under, at and just over the 50 ms of smoothing. Two rows, which may be
// anywhere, are sure to have a distance.
fn random_rows(size: RowCount, missing: Percent, seed: u64) -> List<Row> {
  var rng = random.new(seed), rows = List<Row>()
  var time = [0, 999_999_000_000_000][rng.below(2)], distance = 1000.0 * (rng.float() - 0.5)
  known = rng.below(size - 1)
  for at in 0..size {
    time += [1, 10, 24, 25, 26, 50, 51, 5000][rng.below(8)]
    if at == known + 1 or rng.below(4) > 0 { distance += 0.01 + 5.0 * rng.float() }
    rows.push(Row {
      time,
      distance: if known <= at <= known + 1 or rng.below(100) >= missing { distance } else { none },
      steering: if rng.below(100) >= missing { 2880.0 * (rng.float() - 0.5) } else { none },
      sideways: if rng.below(100) >= missing { 40.0 * (rng.float() - 0.5) } else { none },
    })
  }

  rows
}

test "cleaning agrees with a plain model" (size: RowCount, missing: Percent, seed: u64) {
  rows = random_rows(size, missing, seed)
  times = rows.map(row => Int(row.time))
  steering = plain_smooth(times, plain_despike(rows.map(row => row.steering)))
  sideways = plain_smooth(times, plain_despike(rows.map(row => row.sideways)))
  for at, sample in clean(Lap(rows)) {
    expect is_close(sample.steering, steering[at]) and is_close(sample.sideways, sideways[at])
  }
}

test "filled distances agree with a plain model, and never fall" (
  size: RowCount,
  missing: Percent,
  seed: u64,
) {
  rows = random_rows(size, missing, seed)
  samples = clean(Lap(rows))
  start = plain_distance(rows, rows[0])
  for at, sample in samples {
    expect is_close(sample.distance, plain_distance(rows, rows[at]) - start)
    expect at == 0 or samples[at - 1].distance <= sample.distance
  }
}
