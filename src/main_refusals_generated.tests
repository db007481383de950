// Runs the command on generated laps, to check that each refusal comes just when it should.
import random
import server/scenarios { CommandResult }
import ./command { opposite_directions, refused, refused_as_uneven, run_on, with_tool }
import ./headers { lap_csv, map_csv }

// Writes a straight lap whose stretches have these lengths, in centimeters. Its odometer doesn't
// start at 0, and partway along its first stretch is a line that the other lap didn't cross.
fn straight_lap(edit rng: random.Rng, stretches: [Int], own_line: Str) -> Text {
  var at = rng.below(100_000_000)
  var rows = "0,{F64(at) / 100.0},0,0,\n"
  rows.add("500,{F64(at + rng.below(stretches[0])) / 100.0},0,0,{own_line}\n")
  for k, length in stretches {
    at += length
    line = if k + 1 < stretches.size { "S{k + 1}" } else { "" }
    rows.add("{1000 * (k + 1)},{F64(at) / 100.0},0,0,{line}\n")
  }

  lap_csv(rows)
}

test "laps are refused just when a stretch differs by over 50 m plus 5%" (seed: u64)
    with scenarios {
  set_time_limit(120s)
  var rng = random.new(seed), ours = List<Int>(), theirs = List<Int>()
  var refusals = List<CommandResult>()
  names = ["start", "S1", "S2"][..1 + rng.below(3)] + ["finish"]
  for k in 1..names.size {
    longer = 6000 + 20 * rng.below(400)
    limit = 5000 + longer / 20
    difference = [0, limit - 1, limit, limit, limit + 1, longer - 1][rng.below(6)]
    shorter = longer - difference
    (our, their) = if rng.below(2) == 0 { (longer, shorter) } else { (shorter, longer) }
    ours.push(our)
    theirs.push(their)
    if difference > limit {
      refusals.push(refused_as_uneven(names[k - 1], names[k], F64(our) / 100.0, F64(their) / 100.0))
    }
  }

  reference = straight_lap(edit rng, ours, "A")
  other = straight_lap(edit rng, theirs, "B")
  with_tool(() => {
    ran = run_on(reference, other)
    if refusals.first() is some(refusal) {
      expect ran == refusal
    } else {
      expect ran.exit_code == 0
    }
  })
}

const end_names = ["start", "Start", "START", "finish", "Finish", "fINISH"]
const other_names = ["", "", "S1", "S2", "restart", "finish 2", "Start/Finish"]

// Writes a short lap with any of those lines on any row, and of any length and direction. Also
// returns the first of `end_names` that it crosses between its first and last rows.
fn lined_lap(edit rng: random.Rng) -> (Text, Text?) {
  var names = other_names.map(name => "{name}"), rows = "", partway: Text? = none
  for name in end_names {
    if rng.below(3) == 0 { names.push(name) }
  }

  rng.shuffle(edit names)
  (meters, degrees) = ([5, 5, 40][rng.below(3)], [60, 60, -60][rng.below(3)])
  for row, name in names[..5] {
    rows.add("{100 * row},{meters * row},{degrees},1,{name}\n")
    if 0 < row < 4 and end_names.has(name) and partway is none { partway = name }
  }

  (lap_csv(rows), partway)
}

test "a log that crosses its start or finish partway round is refused for that first" (
  has_map: Bool,
  seed: u64,
) with scenarios {
  set_time_limit(120s)
  var rng = random.new(seed)
  (reference, ours) = lined_lap(edit rng)
  (other, theirs) = lined_lap(edit rng)
  map = map_csv("T1,0,5,10,\nfinish,,,,20")
  with_tool(() => {
    ran = run_on(reference, other, if has_map { map } else { none })
    if ours is some(line) {
      expect ran == refused("the reference crosses {line} partway round")
    } else if theirs is some(line) {
      expect ran == refused("the lap crosses {line} partway round")
    } else {
      expect not ran.stderr.contains(" crosses ")
    }
  })
}

// Writes 60 m with two corners, which are to either side. The sensors are noisy and off center, the
// driver may use opposite lock on one cornering row in five, and a few cells are empty.
fn winding_lap(edit rng: random.Rng, steering_sign: F64, force_sign: F64) -> Text {
  (center, tilt) = (200.0 * (rng.float() - 0.5), 0.3 * (rng.float() - 0.5))
  sides = [[1.0, -1.0][rng.below(2)], [1.0, -1.0][rng.below(2)]]
  (degrees, g) = (10.0 + 200.0 * rng.float(), 0.8 + 2.0 * rng.float())
  catches_slides = rng.below(2) == 0
  var rows = ""
  for row in 0..60 {
    turn = if row % 30 >= 10 { sides[row / 30] } else { 0.0 }
    wheel = if catches_slides and row % 5 == 0 { -turn } else { turn }
    steering = steering_sign * (center + wheel * degrees + 4.0 * (rng.float() - 0.5))
    force = force_sign * (tilt + turn * g + 0.1 * (rng.float() - 0.5))
    cells = if row == 11 {
      ",{force}"
    } else if row == 12 {
      "{steering},"
    } else {
      "{steering},{force}"
    }

    rows.add("{100 * row},{row},{cells},\n")
  }

  lap_csv(rows)
}

test "laps are refused just when one file's steering or force is counted the other way" (
  reversed: [Bool; 4],
  seed: u64,
) with scenarios {
  set_time_limit(120s)
  var rng = random.new(seed)
  signs = reversed.map(is_reversed => if is_reversed { -1.0 } else { 1.0 })
  reference = winding_lap(edit rng, signs[0], signs[1])
  other = winding_lap(edit rng, signs[2], signs[3])
  with_tool(() => {
    ran = run_on(reference, other)
    if signs[0] * signs[1] == signs[2] * signs[3] {
      expect ran.exit_code == 0
    } else {
      expect ran == refused(opposite_directions)
    }
  })
}
