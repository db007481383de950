// These tests run the real main on the example laps and map, altered.
import server/scenarios { CommandResult }
import ./command { refused, run_on, with_tool }
import ./printed { read_report }

const clean: Str = embed "../examples/reference.csv"
const wheelspin: Str = embed "../examples/wheelspin.csv"
const map: Str = embed "../examples/map.csv"

type Column = time | distance | steering | force | line

// Fills a column with `cells`, over and over, on the rows from `from` to `to` ms.
fn filled(csv: Str, column: Column, from: Int, to: Int, cells: [Str]) -> Text {
  var altered = "", count = 0
  for line in csv.lines() {
    var row = line.split(',').list()
    if row[0].to_int() is some(time) and from <= time <= to {
      row[Int(column)] = cells[count % cells.size]
      count += 1
    }

    altered.add("{row.join(",")}\n")
  }

  altered
}

test "steering and force that freeze across a turn-in are marked, and move no time" with scenarios {
  set_time_limit(120s)
  frozen =
    filled(filled(clean, :steering, 16_500, 18_600, ["0.0"]), :force, 16_500, 18_600, ["-0.007"])
  with_tool(() => {
    expect run_on(clean, frozen) == CommandResult {
      stdout: """
        Lap 0:47.106 against reference 0:47.106: a tie

        Section   From m  To m  Ref ms  Lap ms  Gain ms  Old gain ms
        straight       0   255    5116    5116        0            0
        T1 left      255   365    3425    3425        0            0
        straight     365   755    8340    8340        0            0  uncertain
        T2 left      755   865    4227    4227        0            0  uncertain
        straight     865  1255    8162    8162        0            0
        T3 right    1255  1366    3141    3141        0            0
        straight    1366  1754    7907    7907        0            0
        T4 left     1754  1865    3705    3705        0            0
        straight    1865  2000    3083    3083        0            0
        Total                    47106   47106        0            0

        Anchored at: start, S1, finish

        Mismatch left: 0.00 by warping, 0.00 by the old even stretch

        """,
    }
  })
}

test "a reference whose steering reads 0 throughout is lined up by its force" with scenarios {
  set_time_limit(120s)
  with_tool(() => {
    expect run_on(filled(clean, :steering, 0, 47_106, ["0"]), wheelspin) == CommandResult {
      stdout: """
        Lap 0:47.578 against reference 0:47.106: 472 ms slower

        Section   From m  To m  Ref ms  Lap ms  Gain ms  Old gain ms
        straight       0   255    5116    5124       -8          -44  uncertain
        T1 left      255   365    3425    3421       +4          +51  uncertain
        straight     365   755    8340    8328      +12         +239  uncertain
        T2 left      755   865    4227    4715     -488         -483  uncertain
        straight     865  1255    8162    8154       +8         -117  uncertain
        T3 right    1255  1366    3141    3141        0          -18  uncertain
        straight    1366  1754    7907    7915       -8          -55  uncertain
        T4 left     1754  1865    3705    3704       +1          -22  uncertain
        straight    1865  2000    3083    3076       +7          -23  uncertain
        Total                    47106   47578     -472         -472

        Anchored at: start, S1, finish

        Mismatch left: unknown, as too many readings are missing

        """,
    }
  })
}

test "a reading is only frozen after over 500 ms, and with a change of 0.5 g" with scenarios {
  set_time_limit(120s)

  // This is just 500 ms, on the way into T1.
  var held = filled(clean, :steering, 4900, 5300, ["-0.2"])

  // In T3, the force changes by just 0.5 g, if the next row counts.
  held = filled(held, :steering, 30_600, 31_200, ["-29.2"])
  held = filled(held, :force, 30_600, 31_300, [
    "-1.5", "-1.49", "-1.51", "-1.5", "-1.52", "-1.48", "-1.5", "-1.02",
  ])

  // On the straight after it, the force changes by 0.499 g.
  held = filled(held, :steering, 36_100, 36_700, ["0.3"])
  held = filled(held, :force, 36_100, 36_800, [
    "0.01", "-0.02", "0.02", "-0.249", "0.25", "0", "0.03", "-0.01",
  ])
  with_tool(() => {
    expect run_on(held, held) == CommandResult {
      stdout: """
        Lap 0:47.106 against reference 0:47.106: a tie

        Section   From m  To m  Ref ms  Lap ms  Gain ms  Old gain ms
        straight       0   255    5116    5116        0            0
        T1 left      255   365    3425    3425        0            0
        straight     365   755    8340    8340        0            0
        T2 left      755   865    4227    4227        0            0
        straight     865  1255    8162    8162        0            0
        T3 right    1255  1366    3141    3141        0            0  uncertain
        straight    1366  1754    7907    7907        0            0
        T4 left     1754  1865    3705    3705        0            0
        straight    1865  2000    3083    3083        0            0
        Total                    47106   47106        0            0

        Anchored at: start, S1, finish

        Mismatch left: 0.00 by warping, 0.00 by the old even stretch

        """,
    }
  })
}

test "a lap that runs on past the finish is refused" with scenarios {
  var running_on = filled(clean, :line, 47_106, 47_106, ["Finish"])
  for row in 1..=10 {
    running_on.add("{47_106 + 100 * row},{2000 + 5 * row}.02,0.3,0.01,\n")
  }

  with_tool(() => {
    expect run_on(clean, running_on, each(none, map))
      == refused("the lap crosses Finish partway round")
  })
}

test "a reference that begins before the start is refused" with scenarios {
  // These are cut short, as the whole of two such uneven laps is too much for a test to warp.
  lines = clean.lines()
  early = filled(lines[..230].join("\n"), :line, 1600, 1600, ["start"])
  from_the_line = "{lines[0]}\n{lines[17..230].join("\n")}"
  with_tool(() => {
    expect run_on(early, from_the_line, each(none, map))
      == refused("the reference crosses start partway round")
  })
}

// The car stands still for a second at 1,600.5 m, and then carries on as before.
fn with_a_stop(csv: Str) -> Text {
  var altered = ""
  for line in csv.lines() {
    (first, some(rest)) = line.cut(',') else panic("a row has five cells")
    time = first.to_int() else 0
    altered.add(if time > 36_900 { "{time + 1000},{rest}\n" } else { "{line}\n" })
    if time == 36_900 {
      for row in 1..=10 {
        altered.add("{time + 100 * row},1600.5,{["0.2,0.01", "-0.2,-0.01"][row % 2]},\n")
      }
    }
  }

  altered
}

test "a distance that sticks on a straight is marked and moves no time, but a stop is believed"
    with scenarios {
  set_time_limit(120s)
  stuck = filled(clean, :distance, 11_700, 13_000, ["504.75"])
  with_tool(() => {
    expect run_on(clean, with_a_stop(stuck), map) == CommandResult {
      stdout: """
        Lap 0:48.106 against reference 0:47.106: 1000 ms slower

        Corner     From m  To m  Ref ms  Lap ms  Entry  Turn  Exit  Gain ms  Old gain ms
        start           0    50     930     930      0     0     0        0            0
        Paddock        50   530   11107   11100      0     0    +7       +7           +7  uncertain
        Quarry        530  1030   12897   12904     -7     0     0       -7           -7  uncertain
        Mill Bend    1030  1530   10802   10802      0     0     0        0            0
        Chapel       1530  2000   11370   12370  -1000     0     0    -1000        -1000
        Total                     47106   48106  -1007     0    +7    -1000        -1000

        Most lost: Chapel 1000 ms, Quarry 7 ms (uncertain)

        Anchored at: start, S1, finish
        Map pinned at: start, S1, finish

        Mismatch left: 0.01 by warping, 0.01 by the old even stretch

        """,
    }
  })
}

test "a gap in a corner's entry marks the row before it too" with scenarios {
  set_time_limit(120s)
  blank = filled(clean, :distance, 13_300, 19_300, [""])
  with_tool(() => {
    expect run_on(blank, clean, map, "--at-least 50") == CommandResult {
      stdout: """
        Lap 0:47.106 against reference 0:47.106: a tie

        Corner   From m  To m  Ref ms  Lap ms  Entry  Turn  Exit  Gain ms  Old gain ms
        Paddock      50   530   11107   11413      0     0  -306     -306            0  uncertain
        Quarry      530  1030   12897   12591   +307    -1     0     +306            0  uncertain
        Total                   47106   47106   +307    -1  -306        0            0

        Most lost: Paddock 306 ms (uncertain)

        Anchored at: start, S1, finish
        Map pinned at: start, S1, finish

        Mismatch left: 0.02 by warping, 1.67 by the old even stretch

        """,
    }
  })
}

test "a gap in a corner's entry doesn't mark the row before it from beyond an anchor"
    with scenarios {
  set_time_limit(120s)
  blank = filled(clean, :distance, 26_200, 26_600, [""])
  with_tool(() => {
    expect run_on(clean, blank, map.replace("1030", "950")) == CommandResult {
      stdout: """
        Lap 0:47.106 against reference 0:47.106: a tie

        Corner     From m  To m  Ref ms  Lap ms  Entry  Turn  Exit  Gain ms  Old gain ms
        start           0    50     930     930      0     0     0        0            0
        Paddock        50   530   11107   11107      0     0     0        0            0
        Quarry        530   950   11325   11325      0     0     0        0            0
        Mill Bend     950  1530   12374   12374      0     0     0        0            0  uncertain
        Chapel       1530  2000   11370   11370      0     0     0        0            0
        Total                     47106   47106      0     0     0        0            0

        Most lost: none

        Anchored at: start, S1, finish
        Map pinned at: start, S1, finish

        Mismatch left: 0.00 by warping, 0.00 by the old even stretch

        """,
    }
  })
}

test "wheel spin moves no time across an exit and a braking point out on the straight"
    with scenarios {
  set_time_limit(120s)
  joined = map.replace("255,370", "255,420").replace("Quarry,530", "Quarry,420")
  with_tool(() => {
    expect run_on(clean, wheelspin, joined) == CommandResult {
      stdout: """
        Lap 0:47.578 against reference 0:47.106: 472 ms slower

        Corner     From m  To m  Ref ms  Lap ms  Entry  Turn  Exit  Gain ms  Old gain ms
        start           0    50     930     930      0     0     0        0           -5
        Paddock        50   420    8990    8984      0    +6     0       +6         +222
        Quarry        420  1030   15014   15492     +2  -480     0     -478         -586
        Mill Bend    1030  1530   10802   10802      0     0     0        0          -58
        Chapel       1530  2000   11370   11370      0     0     0        0          -45  uncertain
        Total                     47106   47578     +2  -474     0     -472         -472

        Most lost: Quarry 478 ms

        Anchored at: start, S1, finish
        Map pinned at: start, S1, finish

        Mismatch left: 2.34 by warping, 3.87 by the old even stretch

        """,
    }
  })
}

test "wheel spin moves no time between Turn and Exit, with an exit out on the straight"
    with scenarios {
  set_time_limit(120s)
  with_tool(() => {
    stdout = run_on(clean, wheelspin, map.replace("255,370", "255,400")).stdout
    paddock =
      read_report(stdout).rows.first_where(row => row.name == "Paddock") else panic("it's missing")
    [entry, turn, exit] = paddock.phases else panic("a row lacks a number")
    expect entry == 0 and turn.abs() <= 10 and exit.abs() <= 10
    expect paddock.gain == 5 and paddock.old_gain == 154
  })
}
