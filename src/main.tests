// These tests run the real main on a simulated machine.
import random
import server/scenarios { CommandResult, run_command, start_command, write_file }
import ./command { refused, refused_as_uneven, run_on, run_on_sketches, with_tool }
import ./headers { lap_csv, map_csv }
import ./printed { read_report }
import ./sketch { sketched }

// Both laps take the same left turn. The second's wheels spin for 10 m before it, and the car
// takes 300 ms longer through it. Then the steering's sensor drops out. The readings waver a
// little, as they'd otherwise be frozen.
const steady = """
  0,0,0,0,
  1000,20,1e-6,1e-6,
  2000,40,0,0,
  3000,60,50,1,
  4000,80,50.000001,1.000001,
  5000,100,0,0,
  6000,120,0,0,S1
  7000,140,0,0,S2
  8000,160,0,0,
  """

const spinning = """
  60000,0,0,0,
  61000,30,1e-6,1e-6,
  62000,50,0,0,
  63000,70,50,1,
  64300,90,50.000001,1.000001,
  65300,110,0,0,
  66300,130,0,0,S1
  67300,150,,0,
  68300,170,0,0,
  """

test "the report shows each section's gain by both methods" with scenarios {
  with_tool(() => {
    expect run_on(lap_csv(steady), lap_csv(spinning)) == CommandResult {
      stdout: """
        Lap 0:08.300 against reference 0:08.000: 300 ms slower

        Section   From m  To m  Ref ms  Lap ms  Gain ms  Old gain ms
        straight       0    45    2250    2250        0         +362
        T1 left       45    95    2500    2800     -300         -462
        straight      95   160    3250    3250        0         -200  uncertain
        Total                     8000    8300     -300         -300

        Anchored at: start, S1, finish
        Not used, as only one lap has it: S2

        Mismatch left: 0.00 by warping, 8.80 by the old even stretch

        """,
    }
  })
}

test "a faster lap, a tie, and laps without readings" with scenarios {
  with_tool(() => {
    reference = lap_csv("0,0,,,\n61005,5,,,")
    faster = run_on(reference, lap_csv("0,0,,,\n60000,5,,,")).stdout
    expect faster.starts_with("Lap 1:00.000 against reference 1:01.005: 1005 ms faster\n")
    expect faster.contains("+1005  uncertain\n")
    expect faster.ends_with("Mismatch left: unknown, as too many readings are missing\n")
    expect run_on(reference, reference).stdout
      .starts_with("Lap 1:01.005 against reference 1:01.005: a tie\n")
  })
}

test "a corner in which the distance sticks is still listed, and is marked" with scenarios {
  with_tool(() => {
    stuck = steady.replace(",60,", ",40,").replace(",80,", ",40,").replace(",100,", ",40,")
    rows = read_report(run_on(lap_csv(stuck), lap_csv(steady)).stdout).rows
    corners = rows.filter(row => row.name.starts_with("T1"))
    expect corners.size == 1 and corners[0].is_marked
  })
}

test "timing lines that can't coincide are refused" with scenarios {
  with_tool(() => {
    reference = lap_csv("0,0,0,0,\n1,1,0,0,S1\n2,2,0,0,S2\n3,3,0,0,")
    other = lap_csv("0,0,0,0,\n1,1,0,0,S2\n2,2,0,0,S1\n3,3,0,0,")
    expect run_on(reference, other)
      == refused("timing line S2 comes in a different order in the two laps")
  })
}

const into_second_turn = """
  0,0,0,0,
  20 to 4000,100,0,0,
  2 to 4400,110,60,1.2,
  8 to 6000,150,60,1.2,
  2 to 6400,160,0,0,
  28 to 12000,300,0,0,S1
  20 to 16000,400,0,0,
  2 to 16400,410,-60,-1.2,
  """

const two_turns = """
  {into_second_turn}
  8 to 18000,450,-60,-1.2,
  2 to 18400,460,0,0,
  28 to 24000,600,0,0,
  """

test "a log that stops early is refused" with scenarios {
  with_tool(() => {
    expect run_on_sketches(two_turns, "{into_second_turn}\n7 to 17800,445,-60,-1.2,")
      == refused("from S1 to finish the reference is 300 m long, but the lap is 145 m")
  })
}

test "laps whose lengths differ by just the limit are compared" with scenarios {
  with_tool(() => {
    reference = sketched("0,0,0,0,\n40 to 16000,400,0,0,")
    expect run_on(reference, sketched("0,0,0,0,\n33 to 16500,330,0,0,")) == CommandResult {
      stdout: """
        Lap 0:16.500 against reference 0:16.000: 500 ms slower

        Section   From m  To m  Ref ms  Lap ms  Gain ms  Old gain ms
        straight       0   400   16000   16500     -500         -500
        Total                    16000   16500     -500         -500

        Anchored at: start, finish

        Mismatch left: 0.00 by warping, 0.00 by the old even stretch

        """,
    }
  })
}

test "laps of the same length are refused at the first stretch that differs" with scenarios {
  with_tool(() => {
    reference = "0,0,0,0,\n40 to 16000,400,0,0,S1\n32 to 28800,720,0,0,\n1 to 29160,729,0,0,"
    other = """
      0,0,0,0,
      1 to 400,9,0,0,
      32 to 13200,329,0,0,S1
      39 to 28800,719,0,0,
      1 to 29160,729,0,0,
      """
    expect run_on_sketches(reference, other)
      == refused("from start to S1 the reference is 400 m long, but the lap is 329 m")
  })
}

// This is two_turns with 10 m of wheel spin, and its steering counted the other way from 30.
const steered_the_other_way = """
  0,0,30,0,
  20 to 4000,100,30,0,
  2 to 4400,110,-30,1.2,
  8 to 6000,150,-30,1.2,
  2 to 6400,160,30,0,
  28 to 12000,300,30,0,S1
  8 to 13600,340,30,0,
  1 to 13800,347,30,0,
  1 to 14000,355,30,0,
  1 to 14200,362,30,0,
  1 to 14400,370,30,0,
  8 to 16000,410,30,0,
  2 to 16400,420,90,-1.2,
  8 to 18000,460,90,-1.2,
  2 to 18400,470,30,0,
  28 to 24000,610,30,0,
  """

const opposite = "the two files count steering_deg or lateral_g in opposite directions"

test "laps whose steering is counted in opposite directions are refused" with scenarios {
  with_tool(() => {
    expect run_on_sketches(two_turns, steered_the_other_way) == refused(opposite)
  })
}

test "timing lines are checked first, then lengths, and then directions" with scenarios {
  with_tool(() => {
    reference = lap_csv("0,0,90,1,\n1000,10,90,1,S1\n2000,20,90,1,")
    expect run_on(reference, lap_csv("0,0,-90,1,\n2000,200,-90,1,S1"))
      == refused("timing line S1 is at an end of one lap, but partway round the other")
    expect run_on(reference, lap_csv("0,0,-90,1,A\n2000,200,-90,1,B"))
      == refused("from start to finish the reference is 20 m long, but the lap is 200 m")
    expect run_on(reference, lap_csv("0,0,-90,1,\n2000,20,-90,1,")) == refused(opposite)
  })
}

const one_turn = """
  0,0,0,0,
  62 to 1240,62,0,0,
  10 to 1440,72,60,1.2,
  51 to 2460,123,60,1.2,
  10 to 2660,133,0,0,
  67 to 4000,200,0,0,
  """

// Repeats each distance on the next four rows.
fn updated_every_fifth(csv: Str) -> Text {
  cells = csv.lines()[1..].map(row => row.split(',').list())
  var held = ""
  for at, row in cells {
    held.add("{row[0]},{cells[at - at % 5][1]},{row[2..].join(",")}\n")
  }

  lap_csv(held)
}

test "a distance that's updated every 100 ms moves no time" with scenarios {
  with_tool(() => {
    expect run_on(sketched(one_turn), updated_every_fifth(sketched(one_turn))) == CommandResult {
      stdout: """
        Lap 0:04.000 against reference 0:04.000: a tie

        Section   From m  To m  Ref ms  Lap ms  Gain ms  Old gain ms
        straight       0    64    1285    1285        0            0
        T1 left       64   131    1330    1330        0            0
        straight     131   200    1385    1385        0            0
        Total                     4000    4000        0            0

        Anchored at: start, finish

        Mismatch left: 0.00 by warping, 0.00 by the old even stretch

        """,
    }
  })
}

test "a distance that sticks twice is marked twice, and moves no time" with scenarios {
  with_tool(() => {
    reference = """
      0,0,0,0,
      25 to 2500,50,0,0,
      5 to 3000,60,60,1.2,
      30 to 6000,120,60,1.2,
      5 to 6500,130,0,0,
      35 to 10000,200,0,0,
      5 to 10500,210,-60,-1.2,
      30 to 13500,270,-60,-1.2,
      5 to 14000,280,0,0,
      35 to 17500,350,0,0,
      """
    other = """
      0,0,0,0,
      25 to 2500,50,0,0,
      5 to 3000,60,60,1.2,
      5 to 3500,70,60,1.2,
      20 to 5500,70,60,1.2,
      5 to 6000,80,60,1.2,
      5 to 6500,90,0,0,
      35 to 10000,160,0,0,
      5 to 10500,170,-60,-1.2,
      10 to 11500,190,-60,-1.2,
      5 to 12000,190,-60,-1.2,
      15 to 13500,220,-60,-1.2,
      5 to 14000,230,0,0,
      35 to 17500,300,0,0,
      """
    expect run_on_sketches(reference, other) == CommandResult {
      stdout: """
        Lap 0:17.500 against reference 0:17.500: a tie

        Section   From m  To m  Ref ms  Lap ms  Gain ms  Old gain ms
        straight       0    52    2613    2613        0         +213
        T1 left       52   128    3775    3775        0         -788  uncertain
        straight     128   202    3725    3725        0         +313
        T2 right     202   278    3775    3775        0          -38  uncertain
        straight     278   350    3612    3612        0         +300
        Total                    17500   17500        0            0

        Anchored at: start, finish

        Mismatch left: 0.96 by warping, 10.24 by the old even stretch

        """,
    }
  })
}

test "45 m of drift that comes back moves no time" with scenarios {
  with_tool(() => {
    reference = """
      0,0,0,0,
      25 to 2500,50,0,0,
      5 to 3000,60,60,1.2,
      20 to 5000,100,60,1.2,
      5 to 5500,110,0,0,
      45 to 10000,200,0,0,
      5 to 10500,210,-60,-1.2,
      15 to 12000,240,-60,-1.2,
      5 to 12500,250,0,0,
      45 to 17000,340,0,0,
      5 to 17500,350,60,1.2,
      20 to 19500,390,60,1.2,
      5 to 20000,400,0,0,
      25 to 22500,450,0,0,
      """
    other = """
      0,0,0,0,
      25 to 2500,50,0,0,
      5 to 3000,60,60,1.2,
      20 to 5000,100,60,1.2,
      5 to 5500,110,0,0,
      5 to 6000,120,0,0,
      30 to 9000,225,0,0,
      10 to 10000,245,0,0,
      5 to 10500,255,-60,-1.2,
      2 to 10700,259,-60,-1.2,
      10 to 11900,279,-60,-1.2,
      3 to 12200,285,-60,-1.2,
      5 to 12700,295,0,0,
      5 to 13200,305,0,0,
      30 to 16200,320,0,0,
      10 to 17200,340,0,0,
      5 to 17700,350,60,1.2,
      20 to 19700,390,60,1.2,
      5 to 20200,400,0,0,
      25 to 22700,450,0,0,
      """
    expect run_on_sketches(reference, other) == CommandResult {
      stdout: """
        Lap 0:22.700 against reference 0:22.500: 200 ms slower

        Section   From m  To m  Ref ms  Lap ms  Gain ms  Old gain ms
        straight       0    52    2613    2613        0            0
        T1 left       52   108    2775    2775        0            0
        straight     108   202    4725    4725        0        +1763
        T2 right     202   248    2275    2475     -200         +487
        straight     248   342    4725    4725        0        -2450
        T3 left      342   398    2775    2775        0            0
        straight     398   450    2612    2612        0            0
        Total                    22500   22700     -200         -200

        Anchored at: start, finish

        Mismatch left: 0.00 by warping, 20.99 by the old even stretch

        """,
    }
  })
}

test "a corner's ends aren't moved by the off-center force that fills its gap" with scenarios {
  with_tool(() => {
    reference = """
      0,0,0,0,
      25 to 2500,50,0,0,
      5 to 3000,60,60,1.2,
      20 to 5000,100,60,1.2,
      5 to 5500,110,0,0,
      34 to 8900,178,0,0,
      1 to 9000,180,0,,
      10 to 10000,200,0,,
      5 to 10500,210,-60,,
      20 to 12500,250,-60,,
      5 to 13000,260,0,,
      10 to 14000,280,0,,
      1 to 14100,282,0,0,
      19 to 16000,320,0,0,
      """
    other = """
      0,0,0,0.2,
      25 to 2500,50,0,0.2,
      5 to 3000,60,60,1.4,
      20 to 5000,100,60,1.4,
      5 to 5500,110,0,0.2,
      45 to 10000,200,0,0.2,
      5 to 10500,210,-60,-1,
      20 to 12500,250,-60,-1,
      5 to 13000,260,0,0.2,
      30 to 16000,320,0,0.2,
      """
    expect run_on_sketches(reference, other) == CommandResult {
      stdout: """
        Lap 0:16.000 against reference 0:16.000: a tie

        Section   From m  To m  Ref ms  Lap ms  Gain ms  Old gain ms
        straight       0    52    2613    2613        0            0
        T1 left       52   108    2775    2775        0            0
        straight     108   202    4725    4725        0            0  uncertain
        T2 right     202   258    2775    2775        0            0  uncertain
        straight     258   320    3112    3112        0            0  uncertain
        Total                    16000   16000        0            0

        Anchored at: start, finish

        Mismatch left: 10.00 by warping, 10.00 by the old even stretch

        """,
    }
  })
}

test "a timing line's name can't forge a line of the report" with scenarios {
  with_tool(() => {
    forged = lap_csv("0,0,0,0,\n1,1,0,0,\"S1\u{1b}[2J\nTotal\"\n2,2,0,0,")
    stdout = run_on(forged, forged).stdout
    expect stdout.lines().count(line => line.starts_with("Total")) == 1 and not stdout.has(0x1b)
  })
}

test "a timing line's name can't forge a line of a refusal" with scenarios {
  with_tool(() => {
    start = lap_csv("0,0,0,0,\n1000,1,0,0,\"S1\u{1b}[2J\nTotal\"")
    stderr = run_on("{start}\n2000,2,0,0,", "{start}\n2000,99,0,0,").stderr
    expect stderr.starts_with("lapalign: from S1") and stderr.count("\n") == 1
    expect not stderr.has(0x1b)
  })
}

test "a file that's missing or isn't a lap is named" with scenarios {
  with_tool(() => {
    expect run_on(lap_csv("0,0,0,0,\n1000,50,0,0,"), lap_csv("0,0,0,0,"))
      == refused("lap.csv: a lap needs at least two rows")
    expect run_command("x reference.csv")
      == CommandResult { exit_code: 2, stderr: "lapalign: x: no such file or folder\n" }
    expect run_command("reference.csv").exit_code == 2
  })
}

test "a report that can't be written ends with 3" with scenarios {
  with_tool(() => {
    write_file("lap.csv", lap_csv("0,0,0,0,\n1000,5,0,0,"))
    process = start_command("lap.csv lap.csv")
    process.close_output()
    expect process.wait_for_exit(1m) == 3
  })
}

// Writes a straight lap whose stretches have these lengths, in centimeters. Its odometer doesn't
// start at 0, and partway along its first stretch is a line that the other lap didn't cross.
fn straight_lap(edit rng: random.Rng, stretches: [Int], own_line: Str) -> Text {
  var at = rng.below(100_000_000)
  var rows = "0,{F64(at) / 100.0},0,0,\n"
  rows.add("500,{F64(at + rng.below(stretches[0])) / 100.0},0,0,{own_line}\n")
  for k, length in stretches {
    at += length
    line = if k + 1 < stretches.size { "S{k + 1}" } else { "" }
    rows.add("{1000 * (k + 1)},{F64(at) / 100.0},0,0,{line}\n")
  }

  lap_csv(rows)
}

test "laps are refused just when a stretch differs by over 50 m plus 5%" (seed: u64)
    with scenarios {
  set_time_limit(120s)
  var rng = random.new(seed), ours = List<Int>(), theirs = List<Int>()
  var refusals = List<CommandResult>()
  names = ["start", "S1", "S2"][..1 + rng.below(3)] + ["finish"]
  for k in 1..names.size {
    longer = 6000 + 20 * rng.below(400)
    limit = 5000 + longer / 20
    difference = [0, limit - 1, limit, limit, limit + 1, longer - 1][rng.below(6)]
    shorter = longer - difference
    (our, their) = if rng.below(2) == 0 { (longer, shorter) } else { (shorter, longer) }
    ours.push(our)
    theirs.push(their)
    if difference > limit {
      refusals.push(refused_as_uneven(names[k - 1], names[k], F64(our) / 100.0, F64(their) / 100.0))
    }
  }

  reference = straight_lap(edit rng, ours, "A")
  other = straight_lap(edit rng, theirs, "B")
  with_tool(() => {
    ran = run_on(reference, other)
    if refusals.first() is some(refusal) {
      expect ran == refusal
    } else {
      expect ran.exit_code == 0
    }
  })
}

const end_names = ["start", "Start", "START", "finish", "Finish", "fINISH"]
const other_names = ["", "", "S1", "S2", "restart", "finish 2", "Start/Finish"]

// Writes a short lap with any of those lines on any row, and of any length and direction. Also
// returns the first of `end_names` that it crosses between its first and last rows.
fn lined_lap(edit rng: random.Rng) -> (Text, Text?) {
  var names = other_names.map(name => "{name}"), rows = "", partway: Text? = none
  for name in end_names {
    if rng.below(3) == 0 { names.push(name) }
  }

  rng.shuffle(edit names)
  (meters, degrees) = ([5, 5, 40][rng.below(3)], [60, 60, -60][rng.below(3)])
  for row, name in names[..5] {
    rows.add("{100 * row},{meters * row},{degrees},1,{name}\n")
    if 0 < row < 4 and end_names.has(name) and partway is none { partway = name }
  }

  (lap_csv(rows), partway)
}

test "a log that crosses its start or finish partway round is refused for that first" (
  has_map: Bool,
  seed: u64,
) with scenarios {
  set_time_limit(120s)
  var rng = random.new(seed)
  (reference, ours) = lined_lap(edit rng)
  (other, theirs) = lined_lap(edit rng)
  map = map_csv("T1,0,5,10,\nfinish,,,,20")
  with_tool(() => {
    ran = run_on(reference, other, if has_map { map } else { none })
    if ours is some(line) {
      expect ran == refused("the reference crosses {line} partway round")
    } else if theirs is some(line) {
      expect ran == refused("the lap crosses {line} partway round")
    } else {
      expect not ran.stderr.contains(" crosses ")
    }
  })
}

// Writes 60 m with two corners, which are to either side. The sensors are noisy and off center, the
// driver may use opposite lock on one cornering row in five, and a few cells are empty.
fn winding_lap(edit rng: random.Rng, steering_sign: F64, force_sign: F64) -> Text {
  (center, tilt) = (200.0 * (rng.float() - 0.5), 0.3 * (rng.float() - 0.5))
  sides = [[1.0, -1.0][rng.below(2)], [1.0, -1.0][rng.below(2)]]
  (degrees, g) = (10.0 + 200.0 * rng.float(), 0.8 + 2.0 * rng.float())
  catches_slides = rng.below(2) == 0
  var rows = ""
  for row in 0..60 {
    turn = if row % 30 >= 10 { sides[row / 30] } else { 0.0 }
    wheel = if catches_slides and row % 5 == 0 { -turn } else { turn }
    steering = steering_sign * (center + wheel * degrees + 4.0 * (rng.float() - 0.5))
    force = force_sign * (tilt + turn * g + 0.1 * (rng.float() - 0.5))
    cells = if row == 11 {
      ",{force}"
    } else if row == 12 {
      "{steering},"
    } else {
      "{steering},{force}"
    }

    rows.add("{100 * row},{row},{cells},\n")
  }

  lap_csv(rows)
}

test "laps are refused just when one file's steering or force is counted the other way" (
  reversed: [Bool; 4],
  seed: u64,
) with scenarios {
  set_time_limit(120s)
  var rng = random.new(seed)
  signs = reversed.map(is_reversed => if is_reversed { -1.0 } else { 1.0 })
  reference = winding_lap(edit rng, signs[0], signs[1])
  other = winding_lap(edit rng, signs[2], signs[3])
  with_tool(() => {
    ran = run_on(reference, other)
    if signs[0] * signs[1] == signs[2] * signs[3] {
      expect ran.exit_code == 0
    } else {
      expect ran == refused(opposite)
    }
  })
}
