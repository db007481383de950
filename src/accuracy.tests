// Finds how near the gains are to the truth when two laps aren't driven or measured alike.
// README.md quotes these limits.
import random
import ./comparison { Split }
import ./driving { Drive, Lock, Stall, Updates, tidy, true_time }
import ./lengths { Uneven }
import ./models

fn errors(reference: Drive, other: Drive) -> List<Int> {
  found = comparison.compare(reference.lap(), other.lap())
  expect found.splits.size == 7
  errors_in(found.splits, reference, other)
}

// Returns each section's gain, less what was really gained between the same places on the track.
fn errors_in(splits: [Split], reference: Drive, other: Drive) -> List<Int> {
  ours = reference.positions()
  theirs = other.positions()
  splits.map(split => {
    their_ms = true_time(theirs, ours[split.span.start.reference], ours[split.span.end.reference])
    split.span.gain() - (split.span.reference_ms() - their_ms)
  })
}

fn worst(found: [Int]) -> Int {
  found.map(error => error.abs()).max() else panic("a lap has a section")
}

const slow = Drive { ..tidy, slow_bend: 1, slowdown: 0.1, noise_seed: 2 }
const spinning = Drive { ..slow, spin: 15.0, tire_error: 0.004 }

// Tries each of the two as the reference.
fn errors_against_tidy(drive: Drive) -> List<Int> {
  if each(true, false) { errors(tidy, drive) } else { errors(drive, tidy) }
}

test "a corner that's taken slowly from turn-in to exit keeps all the time that it lost" {
  set_time_limit(120s)
  drive = Drive { ..tidy, paces: [1.0, 1.0, each(0.8, 0.6)], noise_seed: 2 }
  expect worst(errors_against_tidy(drive)) <= 40
}

fn random_pace(edit rng: random.Rng) -> F64 { 1.0 - 0.3 * rng.float() }

// Each lap has its own pace in every bend, and its own wheel spin.
fn random_drive(edit rng: random.Rng, track: Drive) -> Drive {
  Drive {
    ..track,
    paces: [random_pace(edit rng), random_pace(edit rng), random_pace(edit rng)],
    spin_bend: rng.below(3),
    spin: 15.0 * rng.float(),
    noise_seed: u64(rng.below(1000)),
  }
}

test "the gains are right at whatever pace either lap takes each corner" {
  set_time_limit(120s)
  var rng = random.new(u64(each(0..16)))
  track = Drive {
    hairpin_radius: 18.0 + 30.0 * rng.float(),
    sweeper_radius: 50.0 + 100.0 * rng.float(),
  }

  reference = random_drive(edit rng, track)
  expect worst(errors(reference, random_drive(edit rng, track))) <= 40
}

// The distance's updates needn't be on the rows' beat.
fn with_held_distance(edit rng: random.Rng, drive: Drive) -> Drive {
  every_ms = [100, 100, 100, 50][rng.below(4)]
  Drive {
    ..drive,
    every_ms: [5, 10, 20, 20, 40, 50][rng.below(6)],
    updates: Updates { every_ms, age_ms: rng.below(every_ms) },
  }
}

test "the gains are right, and unmarked, if the distance is updated ten times a second or more" {
  set_time_limit(120s)
  var rng = random.new(u64(each(0..16)))
  ours = random_drive(edit rng, tidy)
  theirs = random_drive(edit rng, tidy)
  kind = rng.below(4)
  reference = if kind == 0 { ours } else { with_held_distance(edit rng, ours) }
  other = if kind == 1 { theirs } else { with_held_distance(edit rng, theirs) }

  splits = comparison.compare(reference.lap(), other.lap()).splits
  expect splits.size == 7 and not splits.any(split => split.is_uncertain)
  expect worst(errors_in(splits, reference, other)) <= 40
}

test "wheels that lock under braking don't move time, even if spin makes up the distance" {
  set_time_limit(120s)
  bend = Size(each(0..3))
  turn_in = tidy.bends()[bend].from
  spin = each(0.0, 10.0)
  lock = each(
    Lock { from: turn_in - 30.0, to: turn_in - 10.0, slip: 1.0 },
    Lock { from: turn_in - 10.0, to: turn_in + 10.0, slip: 0.5 },
  )
  expect worst(errors_against_tidy(Drive { ..slow, lock, spin_bend: bend, spin })) <= 40
}

test "wheels that stop dead across turn-in don't move time" {
  set_time_limit(120s)
  sliding = Drive { ..slow, lock: Lock { from: 317.0, to: 327.0, slip: 1.0 } }
  expect worst(errors_against_tidy(sliding)) <= 40
}

test "wherever the distance stands still, each section is either right or marked" {
  set_time_limit(120s)
  var rng = random.new(u64(each(0..20)))
  from = 10.0 + 600.0 * rng.float()
  to = from + 10.0 + 120.0 * rng.float()
  stuck = if rng.below(2) == 0 {
    Drive { ..slow, stall: Stall { from, to } }
  } else {
    Drive { ..slow, lock: Lock { from, to, slip: 1.0 } }
  }

  (reference, other) = if rng.below(2) == 0 { (tidy, stuck) } else { (stuck, tidy) }
  (ours, theirs) = (reference.lap(), other.lap())

  // Wheels that lock for long enough leave the lap too short to compare.
  if models.differ_in_length(ours, theirs) {
    expect comparison.compare(ours, theirs) fails Uneven { .. }
    return
  }

  splits = comparison.compare(ours, theirs).splits
  for at, error in errors_in(splits, reference, other) {
    expect splits[at].is_uncertain or error.abs() <= 40
  }
}

test "wherever a sensor freezes on the way into or out of a bend, each section is right or marked" {
  set_time_limit(120s)
  var rng = random.new(u64(each(0..16)))
  bend = tidy.bends()[rng.below(3)]
  easing = if rng.below(2) == 0 { bend.from } else { bend.to - 20.0 }
  freeze = Stall { from: easing - 40.0 * rng.float(), to: easing + 20.0 + 40.0 * rng.float() }
  kind = rng.below(3)
  frozen = Drive {
    ..slow,
    frozen_steering: if kind == 0 { none } else { freeze },
    frozen_force: if kind == 1 { none } else { freeze },
  }

  (reference, other) = if rng.below(2) == 0 { (tidy, frozen) } else { (frozen, tidy) }
  splits = comparison.compare(reference.lap(), other.lap()).splits
  for at, error in errors_in(splits, reference, other) {
    expect splits[at].is_uncertain or error.abs() <= 40
  }
}

test "small differences in driving and in the sensors don't move time" {
  set_time_limit(120s)
  base = each(slow, spinning)
  drive = each(
    Drive { ..base, late_turn_in: 0.5 },
    Drive { ..base, extra_steering: 0.1 },
    Drive { ..base, steering_error: 2.0 },
    Drive { ..base, force_error: 0.05 },
  )
  expect worst(errors_against_tidy(drive)) <= 40
}

// This is a known limit, which README.md gives. The 40 ms only holds for the two together.
test "a late turn-in only moves time between a corner and the straight before it" {
  set_time_limit(120s)
  late_turn_in = each(2.0, 5.0)
  drive = Drive { ..each(slow, spinning), late_turn_in }
  found = errors_against_tidy(drive)
  for number, bend in drive.bends() {
    (straight, corner) = (found[2 * number], found[2 * number + 1])
    delay = true_time(drive.positions(), bend.from, bend.from + late_turn_in)
    expect corner.abs() <= delay + 40 and (straight + corner).abs() <= 40
  }
}

test "a steering sensor that's off center doesn't move time" {
  set_time_limit(120s)
  drive = Drive { ..each(slow, spinning), steering_error: each(10.0, -30.0) }
  expect worst(errors_against_tidy(drive)) <= 40
}

test "a force sensor that's off center doesn't move time" {
  set_time_limit(120s)
  drive = Drive { ..each(slow, spinning), force_error: each(0.2, -0.2) }
  expect worst(errors_against_tidy(drive)) <= 40
}

// This is a known limit. The force alone has to do, against steering that's no help.
test "a steering sensor that gives only noise moves little time at a like pace" {
  set_time_limit(120s)
  expect worst(errors_against_tidy(Drive { ..spinning, extra_steering: -1.0 })) <= 200
}

test "a driver who catches the wheel spin with opposite lock doesn't move time" {
  set_time_limit(120s)
  expect worst(errors_against_tidy(Drive { ..spinning, countersteer: 120.0 })) <= 70
}

test "the gains are right whatever the correction, in any corner" {
  set_time_limit(120s)
  var rng = random.new(u64(each(0..12)))
  drive = Drive { ..random_drive(edit rng, tidy), countersteer: 200.0 * rng.float() }
  (reference, other) = if rng.below(4) > 0 { (tidy, drive) } else { (drive, tidy) }
  expect worst(errors(reference, other)) <= 70
}
