// Runs the command on laps whose readings are held, stuck, frozen or missing.
import server/scenarios { CommandResult }
import ./command { run_on, run_on_sketches, with_tool }
import ./example_files { Column, clean, example_map, filled, wheelspin }
import ./headers { lap_csv }
import ./printed { read_report }
import ./sample_laps { steady, three_turns }
import ./sketch { sketched }

const fast_turn = """
  0,0,0,0,
  62 to 1240,62,0,0,
  10 to 1440,72,60,1.2,
  51 to 2460,123,60,1.2,
  10 to 2660,133,0,0,
  67 to 4000,200,0,0,
  """

// Repeats each distance on the next four rows.
fn updated_every_fifth(csv: Str) -> Text {
  cells = csv.lines()[1..].map(row => row.split(',').list())
  var held = ""
  for at, row in cells {
    held.add("{row[0]},{cells[at - at % 5][1]},{row[2..].join(",")}\n")
  }

  lap_csv(held)
}

test "a distance that's updated every 100 ms moves no time" with scenarios {
  with_tool(() => {
    expect run_on(sketched(fast_turn), updated_every_fifth(sketched(fast_turn))) == CommandResult {
      stdout: """
        Lap 0:04.000 against reference 0:04.000: a tie

        Section   From m  To m  Ref ms  Lap ms  Gain ms  Old gain ms
        straight       0    64    1285    1285        0            0
        T1 left       64   131    1330    1330        0            0
        straight     131   200    1385    1385        0            0
        Total                     4000    4000        0            0

        Anchored at: start, finish

        Mismatch left: 0.00 by warping, 0.00 by the old even stretch

        """,
    }
  })
}

test "a corner in which the distance sticks is still listed, and is marked" with scenarios {
  with_tool(() => {
    stuck = steady.replace(",60,", ",40,").replace(",80,", ",40,").replace(",100,", ",40,")
    rows = read_report(run_on(lap_csv(stuck), lap_csv(steady)).stdout).rows
    corners = rows.filter(row => row.name.starts_with("T1"))
    expect corners.size == 1 and corners[0].is_marked
  })
}

test "a distance that sticks twice is marked twice, and moves no time" with scenarios {
  with_tool(() => {
    reference = """
      0,0,0,0,
      25 to 2500,50,0,0,
      5 to 3000,60,60,1.2,
      30 to 6000,120,60,1.2,
      5 to 6500,130,0,0,
      35 to 10000,200,0,0,
      5 to 10500,210,-60,-1.2,
      30 to 13500,270,-60,-1.2,
      5 to 14000,280,0,0,
      35 to 17500,350,0,0,
      """
    other = """
      0,0,0,0,
      25 to 2500,50,0,0,
      5 to 3000,60,60,1.2,
      5 to 3500,70,60,1.2,
      20 to 5500,70,60,1.2,
      5 to 6000,80,60,1.2,
      5 to 6500,90,0,0,
      35 to 10000,160,0,0,
      5 to 10500,170,-60,-1.2,
      10 to 11500,190,-60,-1.2,
      5 to 12000,190,-60,-1.2,
      15 to 13500,220,-60,-1.2,
      5 to 14000,230,0,0,
      35 to 17500,300,0,0,
      """
    expect run_on_sketches(reference, other) == CommandResult {
      stdout: """
        Lap 0:17.500 against reference 0:17.500: a tie

        Section   From m  To m  Ref ms  Lap ms  Gain ms  Old gain ms
        straight       0    52    2613    2613        0         +213
        T1 left       52   128    3775    3775        0         -788  uncertain
        straight     128   202    3725    3725        0         +313
        T2 right     202   278    3775    3775        0          -38  uncertain
        straight     278   350    3612    3612        0         +300
        Total                    17500   17500        0            0

        Anchored at: start, finish

        Mismatch left: 0.96 by warping, 10.24 by the old even stretch

        """,
    }
  })
}

test "a distance that's held, sticks in a corner and then catches up on a straight" with scenarios {
  with_tool(() => {
    other = """
      0,0,0,0,
      1 to 100,0,0,0,
      1 to 200,4,0,0,
      1 to 300,4,0,0,
      1 to 400,8,0,0,
      1 to 500,8,0,0,
      1 to 600,12,0,0,
      1 to 700,12,0,0,
      1 to 800,16,0,0,
      1 to 900,16,0,0,
      1 to 1000,20,0,0,
      1 to 1100,20,0,0,
      1 to 1200,24,0,0,
      1 to 1300,24,0,0,
      1 to 1400,28,0,0,
      1 to 1500,28,0,0,
      1 to 1600,32,0,0,
      1 to 1700,32,0,0,
      1 to 1800,36,0,0,
      1 to 1900,36,0,0,
      1 to 2000,40,0,0,
      10 to 3000,60,0,0,
      5 to 3500,70,60,1.2,
      5 to 4000,80,60,1.2,
      8 to 4800,80,60,1.2,
      7 to 5500,94,60,1.2,
      5 to 6000,104,0,0,
      15 to 7500,134,0,0,S1
      15 to 9000,164,0,0,
      5 to 9500,174,-60,-1.2,
      20 to 11500,214,-60,-1.2,
      5 to 12000,224,0,0,
      10 to 13000,244,0,0,
      8 to 13800,244,0,0,
      1 to 13900,262,0,0,
      11 to 15000,284,0,0,
      5 to 15500,294,60,1.2,
      5 to 16000,304,60,1.2,
      10 to 17100,324,60,1.2,
      5 to 17600,334,60,1.2,
      5 to 18100,344,0,0,
      30 to 21100,404,0,0,
      """
    expect run_on_sketches(three_turns, other) == CommandResult {
      stdout: """
        Lap 0:21.100 against reference 0:21.000: 100 ms slower

        Section   From m  To m  Ref ms  Lap ms  Gain ms  Old gain ms
        straight       0    62    3113    3113        0          +75
        T1 left       62   118    2775    2775        0         -437  uncertain
        straight     118   182    3225    3225        0          +75
        T2 right     182   238    2775    2775        0          +75
        straight     238   302    3225    3225        0          +75  uncertain
        T3 left      302   358    2775    2875     -100          -38
        straight     358   420    3112    3112        0          +75
        Total                    21000   21100     -100         -100

        Anchored at: start, S1, finish

        Mismatch left: 0.22 by warping, 6.75 by the old even stretch

        """,
    }
  })
}

// The car stands still for a second at 1,600.5 m, and then carries on as before.
fn with_a_stop(csv: Str) -> Text {
  var altered = ""
  for line in csv.lines() {
    (first, some(rest)) = line.cut(',') else panic("a row has five cells")
    time = first.to_int() else 0
    altered.add(if time > 36_900 { "{time + 1000},{rest}\n" } else { "{line}\n" })
    if time == 36_900 {
      for row in 1..=10 {
        altered.add("{time + 100 * row},1600.5,{["0.2,0.01", "-0.2,-0.01"][row % 2]},\n")
      }
    }
  }

  altered
}

test "a distance that sticks on a straight is marked and moves no time, but a stop is believed"
    with scenarios {
  set_time_limit(120s)
  stuck = filled(clean, :distance, 11_700, 13_000, ["504.75"])
  with_tool(() => {
    expect run_on(clean, with_a_stop(stuck), example_map) == CommandResult {
      stdout: """
        Lap 0:48.106 against reference 0:47.106: 1000 ms slower

        Corner     From m  To m  Ref ms  Lap ms  Entry  Turn  Exit  Gain ms  Old gain ms
        start           0    50     930     930      0     0     0        0            0
        Paddock        50   530   11107   11100      0     0    +7       +7           +7  uncertain
        Quarry        530  1030   12897   12904     -7     0     0       -7           -7  uncertain
        Mill Bend    1030  1530   10802   10802      0     0     0        0            0
        Chapel       1530  2000   11370   12370  -1000     0     0    -1000        -1000
        Total                     47106   48106  -1007     0    +7    -1000        -1000

        Most lost: Chapel 1000 ms, Quarry 7 ms (uncertain)

        Anchored at: start, S1, finish
        Map pinned at: start, S1, finish

        Mismatch left: 0.01 by warping, 0.01 by the old even stretch

        """,
    }
  })
}

test "steering and force that freeze across a turn-in are marked, and move no time" with scenarios {
  set_time_limit(120s)
  frozen =
    filled(filled(clean, :steering, 16_500, 18_600, ["0.0"]), :force, 16_500, 18_600, ["-0.007"])
  with_tool(() => {
    expect run_on(clean, frozen) == CommandResult {
      stdout: """
        Lap 0:47.106 against reference 0:47.106: a tie

        Section   From m  To m  Ref ms  Lap ms  Gain ms  Old gain ms
        straight       0   255    5116    5116        0            0
        T1 left      255   365    3425    3425        0            0
        straight     365   755    8340    8340        0            0  uncertain
        T2 left      755   865    4227    4227        0            0  uncertain
        straight     865  1255    8162    8162        0            0
        T3 right    1255  1366    3141    3141        0            0
        straight    1366  1754    7907    7907        0            0
        T4 left     1754  1865    3705    3705        0            0
        straight    1865  2000    3083    3083        0            0
        Total                    47106   47106        0            0

        Anchored at: start, S1, finish

        Mismatch left: 0.00 by warping, 0.00 by the old even stretch

        """,
    }
  })
}

test "a reference whose steering reads 0 throughout is lined up by its force" with scenarios {
  set_time_limit(120s)
  with_tool(() => {
    expect run_on(filled(clean, :steering, 0, 47_106, ["0"]), wheelspin) == CommandResult {
      stdout: """
        Lap 0:47.578 against reference 0:47.106: 472 ms slower

        Section   From m  To m  Ref ms  Lap ms  Gain ms  Old gain ms
        straight       0   255    5116    5124       -8          -44  uncertain
        T1 left      255   365    3425    3421       +4          +51  uncertain
        straight     365   755    8340    8328      +12         +239  uncertain
        T2 left      755   865    4227    4715     -488         -483  uncertain
        straight     865  1255    8162    8154       +8         -117  uncertain
        T3 right    1255  1366    3141    3141        0          -18  uncertain
        straight    1366  1754    7907    7915       -8          -55  uncertain
        T4 left     1754  1865    3705    3704       +1          -22  uncertain
        straight    1865  2000    3083    3076       +7          -23  uncertain
        Total                    47106   47578     -472         -472

        Anchored at: start, S1, finish

        Mismatch left: unknown, as too many readings are missing

        """,
    }
  })
}

// Adds 0.1 degrees and 0.001 g to every second row, so that no reading repeats.
fn wavering(csv: Str) -> Text {
  var altered = ""
  for at, line in csv.lines()[1..] {
    var row = line.split(',').map(cell => "{cell}")
    for (column, noise) in [(Column.steering, 0.1), (:force, 0.001)] {
      reading = row[Int(column)].to_float() else panic("a reading is missing")
      row[Int(column)] = (reading + noise * F64(at % 2)).to_fixed(3)
    }

    altered.add("{row.join(",")}\n")
  }

  lap_csv(altered)
}

test "a force that freezes across a turn-in is marked, though the steering doesn't" with scenarios {
  with_tool(() => {
    other = """
      {three_turns.lines()[..12].join("\n")}
      5 to 16000,320,60,1.2,
      10 to 17100,340,60,1.2,
      5 to 17600,350,60,1.2,
      5 to 18100,360,0,0,
      30 to 21100,420,0,0,
      """
    frozen = filled(wavering(sketched(other)), :force, 8500, 10_000, ["0.002"])
    expect run_on(wavering(sketched(three_turns)), frozen) == CommandResult {
      stdout: """
        Lap 0:21.100 against reference 0:21.000: 100 ms slower

        Section   From m  To m  Ref ms  Lap ms  Gain ms  Old gain ms
        straight       0    62    3113    3113        0            0
        T1 left       62   118    2775    2775        0            0
        straight     118   182    3225    3225        0            0  uncertain
        T2 right     182   238    2775    2775        0            0  uncertain
        straight     238   302    3225    3225        0            0
        T3 left      302   358    2775    2875     -100         -100
        straight     358   420    3112    3112        0            0
        Total                    21000   21100     -100         -100

        Anchored at: start, S1, finish

        Mismatch left: 0.00 by warping, 0.00 by the old even stretch

        """,
    }
  })
}

test "a reading is only frozen after over 500 ms, and with a change of 0.5 g" with scenarios {
  set_time_limit(120s)

  // This is just 500 ms, on the way into T1.
  var held = filled(clean, :steering, 4900, 5300, ["-0.2"])

  // In T3, the force changes by just 0.5 g, if the next row counts.
  held = filled(held, :steering, 30_600, 31_200, ["-29.2"])
  held = filled(held, :force, 30_600, 31_300, [
    "-1.5", "-1.49", "-1.51", "-1.5", "-1.52", "-1.48", "-1.5", "-1.02",
  ])

  // On the straight after it, the force changes by 0.499 g.
  held = filled(held, :steering, 36_100, 36_700, ["0.3"])
  held = filled(held, :force, 36_100, 36_800, [
    "0.01", "-0.02", "0.02", "-0.249", "0.25", "0", "0.03", "-0.01",
  ])
  with_tool(() => {
    expect run_on(held, held) == CommandResult {
      stdout: """
        Lap 0:47.106 against reference 0:47.106: a tie

        Section   From m  To m  Ref ms  Lap ms  Gain ms  Old gain ms
        straight       0   255    5116    5116        0            0
        T1 left      255   365    3425    3425        0            0
        straight     365   755    8340    8340        0            0
        T2 left      755   865    4227    4227        0            0
        straight     865  1255    8162    8162        0            0
        T3 right    1255  1366    3141    3141        0            0  uncertain
        straight    1366  1754    7907    7907        0            0
        T4 left     1754  1865    3705    3705        0            0
        straight    1865  2000    3083    3083        0            0
        Total                    47106   47106        0            0

        Anchored at: start, S1, finish

        Mismatch left: 0.00 by warping, 0.00 by the old even stretch

        """,
    }
  })
}

test "a corner's ends aren't moved by the off-center force that fills its gap" with scenarios {
  with_tool(() => {
    reference = """
      0,0,0,0,
      25 to 2500,50,0,0,
      5 to 3000,60,60,1.2,
      20 to 5000,100,60,1.2,
      5 to 5500,110,0,0,
      34 to 8900,178,0,0,
      1 to 9000,180,0,,
      10 to 10000,200,0,,
      5 to 10500,210,-60,,
      20 to 12500,250,-60,,
      5 to 13000,260,0,,
      10 to 14000,280,0,,
      1 to 14100,282,0,0,
      19 to 16000,320,0,0,
      """
    other = """
      0,0,0,0.2,
      25 to 2500,50,0,0.2,
      5 to 3000,60,60,1.4,
      20 to 5000,100,60,1.4,
      5 to 5500,110,0,0.2,
      45 to 10000,200,0,0.2,
      5 to 10500,210,-60,-1,
      20 to 12500,250,-60,-1,
      5 to 13000,260,0,0.2,
      30 to 16000,320,0,0.2,
      """
    expect run_on_sketches(reference, other) == CommandResult {
      stdout: """
        Lap 0:16.000 against reference 0:16.000: a tie

        Section   From m  To m  Ref ms  Lap ms  Gain ms  Old gain ms
        straight       0    52    2613    2613        0            0
        T1 left       52   108    2775    2775        0            0
        straight     108   202    4725    4725        0            0  uncertain
        T2 right     202   258    2775    2775        0            0  uncertain
        straight     258   320    3112    3112        0            0  uncertain
        Total                    16000   16000        0            0

        Anchored at: start, finish

        Mismatch left: 10.00 by warping, 10.00 by the old even stretch

        """,
    }
  })
}
