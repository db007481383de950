import ./cleaning
import ./corners
import ./driving { Drive }
import ./headers { map_csv }
import ./lap { Row }
import ./models
import ./track_map { TrackMap }

fn gains(found: Comparison) -> List<Int> { found.splits.map(split => split.span.gain()) }

test "a lap gains nothing on itself" {
  driven = Drive { noise_seed: 1 }.lap()
  found = compare(driven, driven)
  expect found.splits.map(split => split.shape)
    == [:straight, :left, :straight, :right, :straight, :left, :straight]
  expect gains(found) == [0, 0, 0, 0, 0, 0, 0]
  expect found.mismatch == Mismatch { warped: 0.0, stretched: 0.0 }
}

// The largest error in any section, given that all of `total` belongs to one bend.
fn worst_error(found: [Int], bend: Size, total: Int) -> Int {
  errors =
    List.filled_by(found.size, at => (found[at] - if at == 2 * bend + 1 { total } else { 0 }).abs())
  errors.max() else panic("a lap has a section")
}

test "time lost lands in the right corner, wherever either car's wheels spin" {
  set_time_limit(120s)
  slow_bend = Size(each(0..3))
  spin_bend = Size(each(0..3))
  (our_spin, their_spin) = each((0.0, 15.0), (15.0, 0.0))
  reference = Drive { spin_bend, spin: our_spin, noise_seed: 1 }.lap()
  other = Drive {
    slow_bend,
    slowdown: 0.2,
    spin_bend,
    spin: their_spin,
    tire_error: 0.004,
    noise_seed: 2,
  }.lap()

  total = reference.duration() - other.duration()
  expect total < -400

  // 40 ms is about a meter at these speeds.
  found = compare(reference, other)
  expect found.splits.size == 7 and gains(found).sum() == total
  expect worst_error(gains(found), slow_bend, total) <= 40
  expect worst_error(found.splits.map(split => split.span.stretched_gain()), slow_bend, total) > 100
  expect found.mismatch is some(mismatch) and mismatch.warped < mismatch.stretched
}

fn reference_times(split: Split) -> (Int, Int) {
  (split.span.start.reference, split.span.end.reference)
}

test "a force sensor that's off center doesn't move the corners" {
  set_time_limit(120s)
  level = Drive {}.lap()
  tilted = Drive { force_error: each(0.2, -0.2) }.lap()
  expect compare(tilted, level).splits.map(reference_times)
    == compare(level, level).splits.map(reference_times)
}

test "loggers may run at different rates" {
  reference = Drive { every_ms: 5 }.lap()
  other = Drive { every_ms: 100, slow_bend: 1, slowdown: 0.2, spin: 8.0 }.lap()
  expect worst_error(gains(compare(reference, other)), 1, reference.duration() - other.duration())
    <= 40
}

type Outage = steering | sideways | both | distance | whole_rows

// Loses readings from `from` to `to` meters.
fn with_outage(drive: Drive, outage: Outage, from: F64, to: F64) -> Lap {
  Lap(drive.rows().filter_map(row => {
    if not (row.distance is some(at) and from <= at <= to) { return row }
    match outage {
      :steering => Row { ..row, steering: none }
      :sideways => Row { ..row, sideways: none }
      :both => Row { ..row, steering: none, sideways: none }
      :distance => Row { ..row, distance: none }
      :whole_rows => none
    }
  }))
}

fn uncertain_sections(found: Comparison) -> List<Int> {
  List.filled_by(found.splits.size, at => Int(at)).filter(at => found.splits[at].is_uncertain)
}

test "a gap in either lap marks its own section, and no other" {
  set_time_limit(120s)
  whole = Drive { noise_seed: 1 }.lap()
  patchy = with_outage(Drive { spin: 8.0, noise_seed: 2 }, each(Outage.all), 355.0, 375.0)
  found = if each(true, false) { compare(whole, patchy) } else { compare(patchy, whole) }
  expect uncertain_sections(found) == [3]
}

test "a corner that one lap lost is still listed, and the others are still right" {
  set_time_limit(120s)
  whole = Drive { noise_seed: 1 }.lap()
  slow = Drive { slow_bend: 2, slowdown: 0.2, spin: 8.0, noise_seed: 2 }
  patchy = with_outage(slow, each(Outage.all), 300.0, 430.0)
  found = if each(true, false) { compare(whole, patchy) } else { compare(patchy, whole) }
  expect found.splits.size == 7 and uncertain_sections(found) == [2, 3, 4]

  certain = found.splits.map(split => if split.is_uncertain { 0 } else { split.span.gain() })
  expect worst_error(certain, 2, gains(found).sum()) <= 40
}

test "a corner that the reference lost keeps its ends, wherever either force sensor has its zero" {
  set_time_limit(120s)
  (our_error, their_error) = each((0.0, 0.2), (0.0, -0.2), (0.2, 0.0), (-0.1, 0.2))
  patchy = with_outage(Drive { force_error: our_error }, :sideways, 300.0, 430.0)
  found = compare(patchy, Drive { force_error: their_error, spin: 8.0 }.lap()).splits
  level = Drive {}.lap()
  expected = compare(level, level).splits
  expect found.map(split => split.shape) == expected.map(split => split.shape)

  // The wheel spin puts the other lap's points between the reference's, so an end may move by one.
  for at, split in found { expect (split.to - expected[at].to).abs() <= 0.25 + 1e-3 }
}

test "a lap that loses four rows in five for most of its length is marked from there on" {
  set_time_limit(120s)
  whole = Drive { noise_seed: 1 }.lap()
  rows = Drive { noise_seed: 2 }.rows()
  finish = rows[rows.size - 1].time
  thinned = Lap(rows.filter(row => row.time <= 3000 or row.time % 100 == 0 or row.time == finish))
  found = if each(true, false) { compare(whole, thinned) } else { compare(thinned, whole) }
  expect uncertain_sections(found) == [1, 2, 3, 4, 5, 6]
}

test "a lap that kept only a row every few seconds is marked throughout" {
  set_time_limit(120s)
  rows = Drive { noise_seed: 2 }.rows()
  finish = rows[rows.size - 1].time
  every_ms = each(3000, 60_000)
  sparse = Lap(rows.filter(row => row.time % every_ms == 0 or row.time == finish))
  expect uncertain_sections(compare(Drive { noise_seed: 1 }.lap(), sparse)) == [0, 1, 2, 3, 4, 5, 6]
}

// Odd laps: a car that stands still or leaps ahead, a clock that stalls for years, and many gaps.
table Wait | ms: Int {
  short    | 1
  usual    | 100
  years    | 100_000_000_000
}

table Travel | meters: F64 {
  still      | 0.0
  creep      | 0.01
  step       | 0.25
  leap       | 7.0
}

table Turn | g: F64? {
  left     | 20.0
  right    | -1.0
  level    | 0.0
  missing  | none
}

data Step { wait: Wait, travel: Travel, turn: Turn, has_distance: Bool, is_line: Bool }
type Steps = List<Step> where it.size <= 16

// The nth timing line of one lap matches the other's nth. Only the last two rows are sure to move.
fn odd_lap(steps: Steps) -> Lap {
  var rows = List<Row>(), time = 0, distance = 0.0, lines = 0
  for at, step in steps {
    is_line = step.is_line and at > 0
    lines += Int(is_line)
    rows.push(Row {
      time,
      distance: if step.has_distance { distance } else { none },
      steering: step.turn.g.map(g => 72.0 * g),
      sideways: step.turn.g,
      line: if is_line { "S{lines}" } else { none },
    })

    time += step.wait.ms
    distance += step.travel.meters
  }

  rows.push(Row { time, distance, steering: 0.0, sideways: 0.0 })
  rows.push(Row { time: time + 100, distance: distance + 0.1, steering: 0.0, sideways: 0.0 })
  Lap(rows)
}

fn is_missing_during(logged: Lap, from: Int, to: Int) -> Bool {
  logged.rows.any(row => {
    from <= row.time <= to and (row.distance is none or row.steering is none)
  })
}

test "the rules hold on odd laps" (ours: Steps, theirs: Steps) {
  set_time_limit(120s)
  reference = odd_lap(ours)
  other = odd_lap(theirs)

  // A distance that's estimated over years is huge, and a full grid is too large for a test.
  most_steps = 300
  laps = Grid(reference, other, most_steps)
  partners = alignment.by_warping(laps)
  pairs =
    List.filled_by(partners.size, at => (laps.reference[at].time, laps.other[partners[at]].time))
  expect pairs.map(pair => pair.0).is_sorted() and pairs.map(pair => pair.1).is_sorted()
  for name, row in reference.lines {
    other_row = other.lines.get(name) else continue
    expect pairs.has((reference.rows[row].time, other.rows[other_row].time))
  }

  if models.differ_in_length(reference, other) {
    expect compare(reference, other, most_steps) fails lengths.Uneven { .. }
    return
  }

  found = compare(reference, other, most_steps)
  expect gains(found).sum() == reference.duration() - other.duration()
  for split in found.splits {
    Span { start, end } = split.span
    if is_missing_during(reference, start.reference, end.reference)
        or is_missing_during(other, start.other, end.other) {
      expect split.is_uncertain
    }
  }
}

// The map has the lap's lines, a meter further apart. A corner begins at each, and ends at the
// next.
fn odd_map(logged: Lap, has_every_line: Bool) -> TrackMap {
  meters = cleaning.distances(logged)
  var map = map_csv(""), from = 0.0
  for k, (name, row) in logged.lines.map((name, row) => (name, row))
      + [("finish", meters.size - 1)] {
    to = meters[row] + F64(k + 1)
    if has_every_line or name != "S1" { map.add("{name},,,,{to}\n") }
    (brake, turn_in, exit) = [(0.0, 0.0, 0.5), (0.2, 0.4, 1.0), (0.0, 0.7, 0.9)][k % 3]
    marks = [brake, turn_in, exit].map(share => "{min(to, from + share * (to - from))}")
    map.add("T{k},{marks.join(",")},\n")
    from = to
  }

  track_map.parse(map)
}

fn marks_of(cost: corners.Cost) -> List<Passing> {
  [cost.times.brake, cost.times.turn_in, cost.times.exit, cost.times.end]
}

test "the map's rules hold on odd laps" (ours: Steps, theirs: Steps, has_every_line: Bool) {
  set_time_limit(120s)
  reference = odd_lap(ours)
  track = odd_map(reference, has_every_line)
  itself = corners.compare(track, reference, reference, most_steps: 300).costs
  for cost in itself {
    for mark in marks_of(cost) {
      expect mark.other == mark.reference and mark.stretched == mark.reference
    }
  }

  other = odd_lap(theirs)
  if models.differ_in_length(reference, other) { return }
  costs = corners.compare(track, reference, other, most_steps: 300).costs
  expect costs.map(cost => cost.span().reference_ms())
    == itself.map(cost => cost.span().reference_ms())
  expect costs.sum(cost => cost.span().gain()) == reference.duration() - other.duration()

  marks = costs.flat_map(marks_of)
  expect marks.map(mark => mark.other).is_sorted() and marks.map(mark => mark.stretched).is_sorted()
}
