// Finds how near each corner's gain is to the truth, with a map of the track in driving.tests.
// README.md quotes these limits.
import random
import ./corners { Cost }
import ./driving { Drive, Lock, Stall, tidy, true_time }
import ./headers { map_csv, map_header }
import ./track_map

// Each turn-in is 5 m into its bend. The last braking point is before the timing line.
const map = """
  {map_header}
  T1,20,105,190,
  T2,225,325,400,
  T3,440,525,640,
  S1,,,,460
  finish,,,,760
  """

const row_ends = [0.0, 20.0, 225.0, 440.0, 760.0]

fn costs(reference: Drive, other: Drive) -> List<Cost> {
  corners.compare(track_map.parse(map), reference.lap(), other.lap()).costs
}

// Checks each row's gain, less what was really gained between its places on the map.
fn expect_errors(reference: Drive, other: Drive, expected: [Int]) {
  (ours, theirs) = (reference.positions(), other.positions())
  for k, cost in costs(reference, other) {
    (from, to) = (row_ends[k], row_ends[k + 1])
    truth = true_time(ours, from, to) - true_time(theirs, from, to)
    expect (cost.span().gain() - truth - expected[k]).abs() <= 40
  }
}

test "time lost braking early or leaving slowly lands on that corner, wherever the wheels spin" {
  set_time_limit(120s)
  slow_bend = Size(each(0..3))
  (early_braking, slow_exit) = each((0.3, 0.0), (0.0, 0.3))
  drive = Drive { ..tidy, slow_bend, early_braking, slow_exit, noise_seed: 2 }
  lost = drive.positions().size - tidy.positions().size
  expect lost > 250

  for k, cost in costs(tidy, Drive { ..drive, spin_bend: Size(each(0..3)), spin: 15.0 }) {
    expect (cost.span().gain() + if k == slow_bend + 1 { lost } else { 0 }).abs() <= 40
  }
}

fn random_drive(edit rng: random.Rng) -> Drive {
  Drive {
    ..tidy,
    slow_bend: rng.below(3),
    early_braking: 0.3 * rng.float(),
    slow_exit: 0.3 * rng.float(),
    paces: [1.0 - 0.3 * rng.float(), 1.0 - 0.3 * rng.float(), 1.0 - 0.3 * rng.float()],
    spin_bend: rng.below(3),
    spin: 15.0 * rng.float(),
    tire_error: 0.004 * rng.float(),
    noise_seed: u64(2 + rng.below(1000)),
  }
}

test "the corners' gains are right at any pace, with up to 15 m of wheel spin" {
  set_time_limit(120s)
  var rng = random.new(u64(each(0..12)))
  expect_errors(tidy, random_drive(edit rng), [0, 0, 0, 0])
}

// The wheels have stopped spinning 20 m after a bend. A row may end at its exit, or further on.
test "wheel spin moves no time across an exit, wherever it is out on the straight" {
  set_time_limit(120s)
  var rng = random.new(u64(each(0..12)))
  var spread = map_csv("S1,,,,460\nfinish,,,,760\n"), brake = 20.0
  for bend in tidy.bends() {
    exit = bend.to + 20.0 + 60.0 * rng.float()
    spread.add("T{bend.from},{brake},{bend.from + 5.0},{exit},\n")
    brake = exit + [0.0, 20.0][rng.below(2)]
  }

  other = Drive { ..random_drive(edit rng), spin: 15.0, tire_error: 0.0 }
  (ours, theirs) = (tidy.positions(), other.positions())
  for cost in corners.compare(track_map.parse(spread), tidy.lap(), other.lap()).costs {
    times = cost.times
    [braked, turned, left, ended] = [times.brake, times.turn_in, times.exit, times.end].map(
      mark => { mark.other - true_time(theirs, 0.0, ours[mark.reference]) }
    ) else panic("there are four marks")

    expect [left - turned, ended - left, ended - braked].all(error => error.abs() <= 40)
  }
}

// Tries either of the two as the reference.
fn expect_right_or_marked(edit rng: random.Rng, damaged: Drive) {
  (reference, other) = if rng.below(2) == 0 { (tidy, damaged) } else { (damaged, tidy) }
  (ours, theirs) = (reference.positions(), other.positions())
  for cost in costs(reference, other) {
    (from, to) = (ours[cost.times.brake.reference], ours[cost.times.end.reference])
    expect cost.is_uncertain or (cost.span().other_ms() - true_time(theirs, from, to)).abs() <= 40
  }
}

test "wherever the distance sticks across a braking point, each row is either right or marked" {
  set_time_limit(120s)
  var rng = random.new(u64(each(0..12)))
  brake = row_ends[1 + rng.below(3)]
  stall = Stall { from: brake - 19.0 * rng.float(), to: brake + 70.0 * rng.float() }
  expect_right_or_marked(edit rng, Drive { ..tidy, stall, noise_seed: 2 })
}

test "wherever the distance sticks across a turn-in, each row is either right or marked" {
  set_time_limit(120s)
  var rng = random.new(u64(each(0..12)))
  turn_in = tidy.bends()[rng.below(3)].from
  stall = Stall { from: turn_in - 70.0 * rng.float(), to: turn_in + 10.0 + 70.0 * rng.float() }
  expect_right_or_marked(edit rng, Drive { ..tidy, stall, noise_seed: 2 })
}

// The rest are known limits.

test "a lock-up charges its corner for the meters missed, unless an anchor comes first" {
  set_time_limit(120s)
  bend = each(0..3)
  (brake, turn_in) = (row_ends[bend + 1], tidy.bends()[bend].from)
  lock = Lock { from: turn_in - 30.0, to: turn_in - 10.0, slip: 0.5 }
  moved = if bend == 2 { 0 } else { true_time(tidy.positions(), brake - 10.0, brake) }

  var expected = [0; 4]
  expected[bend] = moved
  expected[bend + 1] = -moved
  expect_errors(tidy, Drive { ..tidy, lock, noise_seed: 2 }, expected)
}

test "a late turn-in moves the braking point with it, unless an anchor comes first" {
  set_time_limit(120s)
  late_turn_in = each(2.0, 5.0)
  moved = [20.0, 225.0].map(brake => true_time(tidy.positions(), brake, brake + late_turn_in))
  drive = Drive { ..tidy, late_turn_in, noise_seed: 2 }
  expect_errors(tidy, drive, [-moved[0], moved[0] - moved[1], moved[1], 0])
}

test "15 m of wheel spin in the reference moves the marks by less, and in both laps alike" {
  set_time_limit(120s)
  reference = Drive { ..tidy, spin_bend: Size(each(0..3)), spin: 15.0 }
  other = Drive { ..tidy, slow_bend: 1, early_braking: 0.3, noise_seed: 2 }
  (ours, theirs) = (reference.positions(), other.positions())
  for k, cost in costs(reference, other) {
    (from, to) = (ours[cost.times.brake.reference], ours[cost.times.end.reference])
    expect (to - row_ends[k + 1]).abs() <= 8.0
    expect (cost.span().other_ms() - true_time(theirs, from, to)).abs() <= 40
  }
}
