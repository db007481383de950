import random
import ./driving { Drive }
import ./lap { Lap, Row }

fn straight(meters: F64) -> Lap {
  Lap([
    Row { time: 0, distance: 0.0, steering: 0.0, sideways: 0.0 },
    Row { time: 1000, distance: meters, steering: 0.0, sideways: 0.0 },
  ])
}

test "the old method stretches one lap evenly over the other" {
  expect by_stretching(Grid(straight(1.0), straight(1.0))) == [0, 1, 2, 3, 4]
  expect by_stretching(Grid(straight(1.0), straight(3.0))) == [0, 3, 6, 9, 12]
  expect by_stretching(Grid(straight(1.5), straight(0.5))) == [0, 0, 1, 1, 1, 2, 2]
  expect by_stretching(Grid(straight(0.001), straight(1.0))) == [0, 4]
}

// Makes a lap of 60 points, with a flick of the wheel that's 5 points long.
fn flick(at: Int, line_at: Int? = none) -> Lap {
  Lap(List.filled_by(60, i => Row {
    time: 100 * i,
    distance: 0.25 * F64(i),
    steering: if at <= i < at + 5 { 200.0 } else { 0.0 },
    sideways: 0.0,
    line: if line_at == i { "S1" } else { none },
  }))
}

test "the new method follows the steering" {
  expect by_warping(Grid(flick(20), flick(30)))[20..25] == [30, 31, 32, 33, 34]
}

test "a timing line holds even if the steering says otherwise" {
  expect by_warping(Grid(flick(20, line_at: 22), flick(30, line_at: 10)))[22] == 10
}

// Makes a straight lap that's `length` meters long, but for a 60 m corner at `turn_in`.
fn one_corner(turn_in: Int, length: Int) -> Lap {
  Lap(List.filled_by(length + 1, at => {
    turn = if turn_in <= at <= turn_in + 60 { 1.0 } else { 0.0 }
    Row { time: 50 * at, distance: F64(at), steering: 60.0 * turn, sideways: 1.2 * turn }
  }))
}

test "drift that comes back is followed for 100 m, either way, on top of any that stays" {
  set_time_limit(120s)
  (drift, stays) = each((100, 0), (-100, 0), (140, 40), (-100, 40), (100, -40), (-140, -40))
  partners = by_warping(Grid(one_corner(160, 400), one_corner(160 + drift, 400 + stays)))
  for at in 4 * 160..=4 * 220 { expect partners[at] == at + 4 * drift }
}

test "where either sensor has its zero makes no difference to the alignment" {
  set_time_limit(120s)
  var rng = random.new(u64(each(0..4)))
  reference = Drive { noise_seed: 1 }.lap()
  other = Drive { spin_bend: rng.below(3), spin: 15.0 * rng.float(), noise_seed: 2 }
  miscalibrated = Drive {
    ..other,
    steering_error: 60.0 * (rng.float() - 0.5),
    force_error: 0.4 * (rng.float() - 0.5),
  }

  // Nothing pins the alignment on a straight, so only the ends of the bends are looked at.
  laps = Grid(reference, other.lap())
  expected = by_warping(laps)
  found = by_warping(Grid(reference, miscalibrated.lap()))
  for at, point in laps.reference {
    if point.sideways is some(g) and 0.25 <= g.abs() <= 0.5 {
      expect (found[at] - expected[at]).abs() <= 1
    }
  }
}

// A step of 0 is a car that stands still between two timing lines.
type Quarters = Int where 0 <= it <= 12
type Steps = List<Quarters> where it.size <= 30

// Returns the distance of each point. One more step, at `moves_at`, keeps the lap from being empty.
fn distances(steps: Steps, moves_at: u8) -> List<F64> {
  var all = copy steps[..], found: List<F64> = [0.0]
  all.insert(Int(moves_at) % (steps.size + 1), 1)
  for at, step in all { found.push(found[at] + 0.25 * F64(step)) }
  found
}

test "the old stretch pairs each point with the nearest to the same share of the other lap" (
  ours: Steps,
  theirs: Steps,
  moves_at: u8,
) {
  reference = distances(ours, moves_at)
  other = distances(theirs, moves_at)
  partners = Legacy.stretch(reference, other)
  expect partners.size == reference.size and partners.is_sorted()
  expect partners.first() == 0 and partners.last() == other.size - 1

  scale = other[other.size - 1] / reference[reference.size - 1]
  for at in 1..reference.size - 1 {
    misses = other.map(meters => (meters - reference[at] * scale).abs())
    expect misses.all(miss => misses[partners[at]] <= miss + 1e-9)
  }
}
