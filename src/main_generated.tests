// Runs the command on generated files, and checks the printed report against what was put in them.
import random
import server/scenarios { CommandResult }
import ./command { refused_as_uneven, run_on, with_tool }
import ./printed { Line, Report, column_sums, read_report }
import ./random_laps { Damage, Logged, anchor_names, random_lap }
import ./random_maps { Mapped, random_map }

fn first_uneven_stretch(reference: Logged, other: Logged) -> CommandResult? {
  names = anchor_names(reference, other)
  for k in 1..names.size {
    (from, to) = (names[k - 1], names[k])
    ours = (reference.meters[to] - reference.meters[from]).round_to(6)
    theirs = (other.meters[to] - other.meters[from]).round_to(6)
    if ((ours - theirs).abs() - 0.05 * max(ours, theirs)).round_to(8) > 50.0 {
      return refused_as_uneven(from, to, ours, theirs)
    }
  }

  none
}

fn check_sections(report: Report, reference: Logged, other: Logged) {
  gain = reference.duration - other.duration
  verdict = if gain == 0 {
    "a tie"
  } else {
    "{gain.abs()} ms {if gain > 0 { "faster" } else { "slower" }}"
  }

  expect report.headline.ends_with(": {verdict}")

  in_both = reference.crossings.keys().filter(name => other.crossings.has(name))
  expect report.anchors.lines()[0] == "Anchored at: {anchor_names(reference, other).join(", ")}"

  totals = [reference.duration, other.duration, gain, gain]
  expect report.total.figures() == totals and not report.total.is_marked
  expect column_sums(report.rows, 4) == totals

  var ours = 0, theirs = 0
  for row in report.rows {
    expect row.reference >= 0 and row.other >= 0 and row.gain == row.reference - row.other
    expect row.is_marked
      == (reference.has_gap(ours, row.reference) or other.has_gap(theirs, row.other))

    ours += row.reference
    theirs += row.other
    for name in in_both {
      expect (ours - reference.crossings[name]).sign() * (theirs - other.crossings[name]).sign()
        >= 0
    }
  }
}

test "the printed gains add up, and just the sections with gaps are marked" (
  damage: Damage,
  seed: u64,
) with scenarios {
  set_time_limit(120s)
  var rng = random.new(seed)
  reference = random_lap(edit rng, damage)
  other = random_lap(edit rng, damage)
  with_tool(() => {
    ran = run_on(reference.csv, other.csv)
    if first_uneven_stretch(reference, other) is some(refusal) {
      expect ran == refusal
    } else {
      expect ran.exit_code == 0 and ran.stderr == ""
      check_sections(read_report(ran.stdout), reference, other)
    }
  })
}

// Whether a gap touches a corner's entry, up to any anchor that comes before its turn-in. `brake`
// and `turn_in` have the time in each lap.
fn has_gap_in_entry(
  reference: Logged,
  other: Logged,
  brake: (Int, Int),
  turn_in: (Int, Int),
) -> Bool {
  anchors =
    anchor_names(reference, other).map(name => (reference.pin_time(name), other.pin_time(name)))
  end = anchors.filter(anchor => brake.0 <= anchor.0 < turn_in.0).first() else turn_in
  reference.has_gap(brake.0, end.0 - brake.0) or other.has_gap(brake.1, end.1 - brake.1)
}

// `plain` is the report without the map.
fn check_corners(report: Report, plain: Report, mapped: Mapped, reference: Logged, other: Logged) {
  expect report.headline == plain.headline and report.mismatch == plain.mismatch
  expect report.anchors
    == "{plain.anchors}\nMap pinned at: {mapped.pins.map(pin => pin.0).join(", ")}"

  (rows, total) = (report.rows, report.total)
  expect rows.map(row => row.name) == mapped.corners.map(corner => corner.0)
  expect total.meters.is_empty() and total.figures() == column_sums(rows, 7)
  gain = reference.duration - other.duration
  expect total.reference == reference.duration and total.other == other.duration
  expect total.gain == gain and total.old_gain == gain

  var ours = 0, theirs = 0, losses = List<(Int, Int, Text)>()
  for k, (name, begins) in mapped.corners {
    row = rows[k]
    ends = mapped.corners.get(k + 1)?.1 else mapped.pins[mapped.pins.size - 1].1
    expect row.meters == [(begins + 2) / 4, (ends + 2) / 4]
    expect row.reference >= 0 and row.other >= 0
    expect row.gain == row.reference - row.other and row.gain == row.phases.sum()
    if name == "start" { expect row.phases[..2] == [0, 0] }

    if row.gain < 0 and name != "start" {
      mark = if row.is_marked { " (uncertain)" } else { "" }
      losses.push((row.gain, k, "{name} {-row.gain} ms{mark}"))
    }

    has_gap = reference.has_gap(ours, row.reference) or other.has_gap(theirs, row.other)
    ours += row.reference
    theirs += row.other
    if mapped.corners.get(k + 1) is some((next, _)) and not has_gap {
      expect mapped.times_at(reference, mapped.turn_ins[next]).any(time => {
        turn_in = (time, theirs + (time - ours) - rows[k + 1].phases[0])
        row.is_marked == has_gap_in_entry(reference, other, (ours, theirs), turn_in)
      })
    } else {
      expect row.is_marked == has_gap
    }

    expect mapped.times_at(reference, ends).has(ours)
    for crossed, time in reference.crossings {
      their_time = other.crossings.get(crossed) else continue
      expect (ours - time).sign() * (theirs - their_time).sign() >= 0
      if ours == time { expect theirs == their_time }
    }
  }

  losses.sort_by(loss => (loss.0, loss.1))
  worst = losses.first_items(3).map(loss => loss.2).join(", ")
  expect report.most_lost == "Most lost: {if worst.is_empty() { "none" } else { worst }}"
}

test "with a map, the printed rows are where it says, add up, and are 0 for the same lap" (
  damage: Damage,
  seed: u64,
) with scenarios {
  set_time_limit(120s)
  var rng = random.new(seed)

  // A distance that's estimated over a long step may be kilometers, and a test can't keep all the
  // calls that warp so long a lap onto itself. comparison.tests does that on a coarser grid.
  var reference = random_lap(edit rng, damage)
  while reference.meters["finish"] > 1000.0 { reference = random_lap(edit rng, damage) }
  other = random_lap(edit rng, damage)
  mapped = random_map(edit rng, reference)
  with_tool(() => {
    plain = run_on(reference.csv, other.csv)
    itself = run_on(reference.csv, reference.csv, mapped.csv)
    expect itself.exit_code == 0
    tied = read_report(itself.stdout)
    expect (tied.rows + [tied.total]).all(row => row.gains() == [0, 0, 0, 0, 0])

    ran = run_on(reference.csv, other.csv, mapped.csv)
    if plain.exit_code != 0 {
      expect ran == plain
    } else {
      expect ran.exit_code == 0 and ran.stderr == ""
      report = read_report(ran.stdout)
      check_corners(report, read_report(plain.stdout), mapped, reference, other)
      expect report.rows.map(row => row.reference) == tied.rows.map(row => row.reference)
      expect report.total.reference == tied.total.reference
    }
  })
}

// Checks the report for `--at-least ms` against the full one.
fn check_shortened(report: Report, full: Report, ms: Int) {
  expect report.headline == full.headline and report.headings == full.headings
  expect report.total == full.total
  expect report.anchors == full.anchors and report.mismatch == full.mismatch

  var expected = List<Text>(), left_out = List<Line>()
  for row in full.rows {
    if row.gain >= ms or row.gain <= -ms or row.is_marked {
      expected.push(row.cells)
    } else {
      left_out.push(row)
    }
  }

  if left_out.sum(row => row.gain) != 0 {
    others = column_sums(left_out, full.total.figures().size)
    gains = others[2..].map(gain => if gain > 0 { "+{gain}" } else { "{gain}" })
    expected.push("Others {others[0]} {others[1]} {gains.join(" ")}")
  }

  expect report.rows.map(row => row.cells) == expected
  expect report.rows.sum(row => row.gain) == full.total.gain

  if full.most_lost is some(listed) {
    losses = listed.trim_prefix("Most lost: ").split_text(", ").list()
    worst = losses.filter(loss => loss.words().any(word => word.to_int() is some(n) and n >= ms))
    expect report.most_lost
      == "Most lost: {if worst.is_empty() { "none" } else { worst.join(", ") }}"
  }
}

test "--at-least keeps just the large or uncertain rows, as they were, and they still add up" (
  damage: Damage,
  has_map: Bool,
  seed: u64,
) with scenarios {
  set_time_limit(120s)
  var rng = random.new(seed)
  reference = random_lap(edit rng, damage)
  other = random_lap(edit rng, damage)
  mapped = random_map(edit rng, reference)
  map: Str? = if has_map { mapped.csv } else { none }
  with_tool(() => {
    full = run_on(reference.csv, other.csv, map)
    expect run_on(reference.csv, other.csv, map, "--at-least 0") == full
    if full.exit_code != 0 {
      expect run_on(reference.csv, other.csv, map, "--at-least 50") == full
      return
    }

    // MS is just at one row's gain, and then just over it.
    whole = read_report(full.stdout)
    rows = whole.rows + [whole.total]
    gain = rows[rng.below(rows.size)].gain.abs()
    for ms in [gain, gain + 1] {
      ran = run_on(reference.csv, other.csv, map, "--at-least {ms}")
      expect ran.exit_code == 0 and ran.stderr == ""
      check_shortened(read_report(ran.stdout), whole, ms)
    }
  })
}
