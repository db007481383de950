// Runs the command with a map.
import server/scenarios { CommandResult }
import ./command { run_on, run_on_sketches, with_tool }
import ./example_files { clean, example_map, filled, wheelspin }
import ./headers { map_header }
import ./printed { read_report }
import ./sample_laps { hairpin_lap, hairpin_map }

const hairpin_and_mill_bend = """
  0,0,0,0,
  40 to 3200,80,0,0,
  5 to 3600,90,60,1.2,
  20 to 5200,130,60,1.2,
  5 to 5600,140,0,0,
  30 to 8000,200,0,0,S1
  40 to 11200,280,0,0,
  5 to 11600,290,-60,-1.2,
  20 to 13200,330,-60,-1.2,
  5 to 13600,340,0,0,
  30 to 16000,400,0,0,
  """

test "each corner has its entry, its turn and its exit, up to the next braking point"
    with scenarios {
  with_tool(() => {
    map = """
      line_m,name,exit_m,brake_m,turn_in_m
      400,finish,,,
      ,Mill Bend,330,240,290
      200,S1,,,
      ,Hairpin,130,40,90
      """
    other = """
      0,0,0,0,
      5 to 400,10,0,0,
      5 to 780,20,0,0,
      15 to 1980,50,0,0,
      15 to 3480,80,0,0,
      5 to 3880,90,60,1.2,
      5 to 4280,100,60,1.2,
      10 to 5100,120,60,1.2,
      5 to 5500,130,60,1.2,
      5 to 5900,140,0,0,
      30 to 8300,200,0,0,S1
      40 to 11500,280,0,0,
      5 to 11900,290,-60,-1.2,
      5 to 12300,300,-60,-1.2,
      10 to 13070,320,-60,-1.2,
      5 to 13470,330,-60,-1.2,
      5 to 13870,340,0,0,
      20 to 15590,380,0,0,
      10 to 16390,400,0,0,
      """
    expect run_on_sketches(hairpin_and_mill_bend, other, map) == CommandResult {
      stdout: """
        Lap 0:16.390 against reference 0:16.000: 390 ms slower

        Corner     From m  To m  Ref ms  Lap ms  Entry  Turn  Exit  Gain ms  Old gain ms
        start           0    40    1600    1580      0     0   +20      +20          +20
        Hairpin        40   240    8000    8320   -300   -20     0     -320         -320
        Mill Bend     240   400    6400    6490      0   +30  -120      -90          -90
        Total                     16000   16390   -300   +10  -100     -390         -390

        Most lost: Hairpin 320 ms, Mill Bend 90 ms

        Anchored at: start, S1, finish
        Map pinned at: start, S1, finish

        Mismatch left: 0.00 by warping, 0.00 by the old even stretch

        """,
    }
  })
}

test "braking early lands on its corner, though the wheels spun on the straight before it"
    with scenarios {
  with_tool(() => {
    map = """
      {map_header}
      Hairpin,40,90,130,
      Mill Bend,240,290,330,
      finish,,,,400
      """
    other = """
      0,0,0,0,
      40 to 3200,80,0,0,
      5 to 3600,90,60,1.2,
      20 to 5200,130,60,1.2,
      5 to 5600,140,0,0,
      10 to 6400,170,0,0,
      45 to 10000,260,0,0,
      10 to 10920,280,0,0,
      5 to 11320,290,0,0,
      5 to 11720,300,-60,-1.2,
      20 to 13320,340,-60,-1.2,
      5 to 13720,350,0,0,
      30 to 16120,410,0,0,
      """
    expect run_on_sketches(hairpin_and_mill_bend.replace("S1", ""), other, map) == CommandResult {
      stdout: """
        Lap 0:16.120 against reference 0:16.000: 120 ms slower

        Corner     From m  To m  Ref ms  Lap ms  Entry  Turn  Exit  Gain ms  Old gain ms
        start           0    40    1600    1600      0     0     0        0          -40
        Hairpin        40   240    8000    8000      0     0     0        0         +200
        Mill Bend     240   400    6400    6520   -120     0     0     -120         -280
        Total                     16000   16120   -120     0     0     -120         -120

        Most lost: Mill Bend 120 ms

        Anchored at: start, finish
        Map pinned at: start, finish

        Mismatch left: 0.00 by warping, 2.92 by the old even stretch

        """,
    }
  })
}

test "the map is scaled between the lines that the reference crossed" with scenarios {
  with_tool(() => {
    map = """
      {map_header}
      Hairpin,0,108,156,
      Mill Bend,272,312,344,
      S1,,,,240
      S2,,,,300
      finish,,,,400
      """
    other = """
      0,0,0,0,
      20 to 1560,40,0,0,
      20 to 3160,80,0,0,
      5 to 3560,90,60,1.2,
      20 to 5160,130,60,1.2,
      5 to 5560,140,0,0,
      40 to 8760,220,0,0,
      20 to 10260,260,0,0,
      10 to 11060,280,0,0,
      5 to 11460,290,-60,-1.2,
      20 to 13060,330,-60,-1.2,
      5 to 13460,340,0,0,
      30 to 15860,400,0,0,
      """
    expect run_on_sketches(hairpin_and_mill_bend, other, map) == CommandResult {
      stdout: """
        Lap 0:15.860 against reference 0:16.000: 140 ms faster

        Corner     From m  To m  Ref ms  Lap ms  Entry  Turn  Exit  Gain ms  Old gain ms
        Hairpin         0   272    9600    9510    +40     0   +50      +90          +90
        Mill Bend     272   400    6400    6350    +50     0     0      +50          +50
        Total                     16000   15860    +90     0   +50     +140         +140

        Most lost: none

        Anchored at: start, finish
        Not used, as only one lap has it: S1
        Map pinned at: start, S1, finish

        Mismatch left: 0.00 by warping, 0.00 by the old even stretch

        """,
    }
  })
}

test "the three corners that lost most are listed, with ties in track order" with scenarios {
  with_tool(() => {
    map = """
      {map_header}
      T1,20,50,70,
      T2,100,130,150,
      T3,180,210,230,
      T4,260,290,310,
      finish,,,,360
      """
    reference = """
      0,0,0,0,
      20 to 1600,40,0,0,
      5 to 2000,50,60,1.2,
      10 to 2800,70,60,1.2,
      5 to 3200,80,0,0,
      20 to 4800,120,0,0,
      5 to 5200,130,-60,-1.2,
      10 to 6000,150,-60,-1.2,
      5 to 6400,160,0,0,
      20 to 8000,200,0,0,
      5 to 8400,210,60,1.2,
      10 to 9200,230,60,1.2,
      5 to 9600,240,0,0,
      20 to 11200,280,0,0,
      5 to 11600,290,-60,-1.2,
      10 to 12400,310,-60,-1.2,
      5 to 12800,320,0,0,
      20 to 14400,360,0,0,
      """
    other = """
      0,0,0,0,
      10 to 1100,20,0,0,
      10 to 1900,40,0,0,
      5 to 2300,50,60,1.2,
      2 to 2460,54,60,1.2,
      5 to 2910,64,60,1.2,
      3 to 3150,70,60,1.2,
      5 to 3550,80,0,0,
      13 to 4590,106,0,0,
      5 to 5090,116,0,0,
      2 to 5250,120,0,0,
      5 to 5650,130,-60,-1.2,
      10 to 6450,150,-60,-1.2,
      5 to 6850,160,0,0,
      20 to 8450,200,0,0,
      5 to 8850,210,60,1.2,
      10 to 9650,230,60,1.2,
      3 to 9890,236,24,0.48,
      2 to 10090,240,0,0,
      2 to 10290,244,0,0,
      1 to 10390,246,,0,
      3 to 10630,252,0,0,
      14 to 11750,280,0,0,
      5 to 12150,290,-60,-1.2,
      2 to 12310,294,-60,-1.2,
      5 to 12860,304,-60,-1.2,
      3 to 13100,310,-60,-1.2,
      5 to 13500,320,0,0,
      20 to 15100,360,0,0,
      """
    expect run_on_sketches(reference, other, map) == CommandResult {
      stdout: """
        Lap 0:15.100 against reference 0:14.400: 700 ms slower

        Corner  From m  To m  Ref ms  Lap ms  Entry  Turn  Exit  Gain ms  Old gain ms
        start        0    20     800    1100      0     0  -300     -300         -300
        T1          20   100    3200    3250      0   -50     0      -50          -50
        T2         100   180    3200    3300   -100     0     0     -100         -100
        T3         180   260    3200    3300      0     0  -100     -100         -100  uncertain
        T4         260   360    4000    4150      0  -150     0     -150         -150
        Total                  14400   15100   -100  -200  -400     -700         -700

        Most lost: T4 150 ms, T2 100 ms, T3 100 ms (uncertain)

        Anchored at: start, finish
        Map pinned at: start, finish

        Mismatch left: 0.00 by warping, 0.00 by the old even stretch

        """,
    }
  })
}

// This is a known limit, which README.md gives.
test "a lock-up under braking moves time to the corner before" with scenarios {
  with_tool(() => {
    map = """
      {map_header}
      T1,40,90,130,
      T2,140,190,230,
      T3,280,330,370,
      S1,,,,300
      finish,,,,400
      """
    reference = """
      0,0,0,0,
      40 to 3200,80,0,0,
      5 to 3600,90,60,1.2,
      20 to 5200,130,60,1.2,
      5 to 5600,140,0,0,
      20 to 7200,180,0,0,
      5 to 7600,190,-60,-1.2,
      20 to 9200,230,-60,-1.2,
      5 to 9600,240,0,0,
      30 to 12000,300,0,0,S1
      10 to 12800,320,0,0,
      5 to 13200,330,60,1.2,
      20 to 14800,370,60,1.2,
      5 to 15200,380,0,0,
      10 to 16000,400,0,0,
      """
    other = """
      0,0,0,0,
      40 to 3200,80,0,0,
      5 to 3600,90,60,1.2,
      20 to 5200,130,60,1.2,
      5 to 5600,140,0,0,
      2 to 5760,144,0,0,
      16 to 7040,160,0,0,
      2 to 7200,164,0,0,
      5 to 7600,174,-60,-1.2,
      20 to 9200,214,-60,-1.2,
      5 to 9600,224,0,0,
      30 to 12000,284,0,0,S1
      1 to 12080,286,0,0,
      8 to 12720,308,0,0,
      1 to 12800,310,0,0,
      5 to 13200,320,60,1.2,
      20 to 14800,360,60,1.2,
      5 to 15200,370,0,0,
      10 to 16000,390,0,0,
      """
    expect run_on_sketches(reference, other, map) == CommandResult {
      stdout: """
        Lap 0:16.000 against reference 0:16.000: a tie

        Corner  From m  To m  Ref ms  Lap ms  Entry  Turn  Exit  Gain ms  Old gain ms
        start        0    40    1600    1600      0     0     0        0          +40
        T1          40   140    4000    3600      0     0  +400     +400         +100
        T2         140   280    5600    6000   -400     0     0     -400         -500
        T3         280   400    4800    4800      0     0     0        0         +360
        Total                  16000   16000   -400     0  +400        0            0

        Most lost: T2 400 ms

        Anchored at: start, S1, finish
        Map pinned at: start, S1, finish

        Mismatch left: 0.00 by warping, 9.07 by the old even stretch

        """,
    }
  })
}

test "a gap in a corner's entry marks the row before it too" with scenarios {
  set_time_limit(120s)
  blank = filled(clean, :distance, 13_300, 19_300, [""])
  with_tool(() => {
    expect run_on(blank, clean, example_map, "--at-least 50") == CommandResult {
      stdout: """
        Lap 0:47.106 against reference 0:47.106: a tie

        Corner   From m  To m  Ref ms  Lap ms  Entry  Turn  Exit  Gain ms  Old gain ms
        Paddock      50   530   11107   11413      0     0  -306     -306            0  uncertain
        Quarry      530  1030   12897   12591   +307    -1     0     +306            0  uncertain
        Total                   47106   47106   +307    -1  -306        0            0

        Most lost: Paddock 306 ms (uncertain)

        Anchored at: start, S1, finish
        Map pinned at: start, S1, finish

        Mismatch left: 0.02 by warping, 1.67 by the old even stretch

        """,
    }
  })
}

test "a gap in a corner's entry doesn't mark the row before it from beyond an anchor"
    with scenarios {
  set_time_limit(120s)
  blank = filled(clean, :distance, 26_200, 26_600, [""])
  with_tool(() => {
    expect run_on(clean, blank, example_map.replace("1030", "950")) == CommandResult {
      stdout: """
        Lap 0:47.106 against reference 0:47.106: a tie

        Corner     From m  To m  Ref ms  Lap ms  Entry  Turn  Exit  Gain ms  Old gain ms
        start           0    50     930     930      0     0     0        0            0
        Paddock        50   530   11107   11107      0     0     0        0            0
        Quarry        530   950   11325   11325      0     0     0        0            0
        Mill Bend     950  1530   12374   12374      0     0     0        0            0  uncertain
        Chapel       1530  2000   11370   11370      0     0     0        0            0
        Total                     47106   47106      0     0     0        0            0

        Most lost: none

        Anchored at: start, S1, finish
        Map pinned at: start, S1, finish

        Mismatch left: 0.00 by warping, 0.00 by the old even stretch

        """,
    }
  })
}

test "wheel spin moves no time across an exit and a braking point out on the straight"
    with scenarios {
  set_time_limit(120s)
  joined = example_map.replace("255,370", "255,420").replace("Quarry,530", "Quarry,420")
  with_tool(() => {
    expect run_on(clean, wheelspin, joined) == CommandResult {
      stdout: """
        Lap 0:47.578 against reference 0:47.106: 472 ms slower

        Corner     From m  To m  Ref ms  Lap ms  Entry  Turn  Exit  Gain ms  Old gain ms
        start           0    50     930     930      0     0     0        0           -5
        Paddock        50   420    8990    8984      0    +6     0       +6         +222
        Quarry        420  1030   15014   15492     +2  -480     0     -478         -586
        Mill Bend    1030  1530   10802   10802      0     0     0        0          -58
        Chapel       1530  2000   11370   11370      0     0     0        0          -45  uncertain
        Total                     47106   47578     +2  -474     0     -472         -472

        Most lost: Quarry 478 ms

        Anchored at: start, S1, finish
        Map pinned at: start, S1, finish

        Mismatch left: 2.34 by warping, 3.87 by the old even stretch

        """,
    }
  })
}

test "wheel spin moves no time between Turn and Exit, with an exit out on the straight"
    with scenarios {
  set_time_limit(120s)
  with_tool(() => {
    stdout = run_on(clean, wheelspin, example_map.replace("255,370", "255,400")).stdout
    paddock =
      read_report(stdout).rows.first_where(row => row.name == "Paddock") else panic("it's missing")
    [entry, turn, exit] = paddock.phases else panic("a row lacks a number")
    expect entry == 0 and turn.abs() <= 10 and exit.abs() <= 10
    expect paddock.gain == 5 and paddock.old_gain == 154
  })
}

test "a corner's name can't forge a line of the report or of a refusal" with scenarios {
  with_tool(() => {
    map = "{hairpin_map}finish,,,,200\n\"Kink\u{1b}[2J\nTotal\",140,150,"
    stdout = run_on_sketches(hairpin_lap, hairpin_lap.replace("8000,", "8100,"), "{map}170,").stdout
    expect stdout.contains("Most lost: Kink") and not stdout.has(0x1b)
    expect stdout.lines().count(line => line.starts_with("Total")) == 1

    stderr = run_on_sketches(hairpin_lap, hairpin_lap, "{map}201,").stderr
    expect stderr.count("\n") == 1 and not stderr.has(0x1b)
  })
}
