// Runs the command with --at-least.
import server/scenarios { CommandResult, run_command }
import ./command { run_on_sketches, with_tool }
import ./headers { map_header }
import ./sample_laps { three_turns, three_turns_map }

test "a corner keeps its number, and the columns fit the rows that stay" with scenarios {
  with_tool(() => {
    other = """
      0,0,0,0,
      30 to 3000,60,0,0,
      5 to 3500,70,60,1.2,
      20 to 5500,110,60,1.2,
      5 to 6000,120,0,0,
      15 to 7500,150,0,0,S1
      15 to 9000,180,0,0,
      5 to 9500,190,-60,-1.2,
      20 to 11500,230,-60,-1.2,
      5 to 12000,240,0,0,
      30 to 15000,300,0,0,
      5 to 15500,310,60,1.2,
      4 to 15900,318,60,1.2,
      10 to 17200,338,60,1.2,
      6 to 17800,350,60,1.2,
      5 to 18300,360,0,0,
      30 to 21300,420,0,0,
      """
    expect run_on_sketches(three_turns, other, options: "--at-least 50") == CommandResult {
      stdout: """
        Lap 0:21.300 against reference 0:21.000: 300 ms slower

        Section  From m  To m  Ref ms  Lap ms  Gain ms  Old gain ms
        T3 left     302   358    2775    3075     -300         -300
        Total                   21000   21300     -300         -300

        Anchored at: start, S1, finish

        Mismatch left: 0.00 by warping, 0.00 by the old even stretch

        """,
    }

    // No whole number is too large.
    expect run_on_sketches(three_turns, other, options: "--at-least 99999999999999999999")
      == run_on_sketches(three_turns, other, options: "--at-least 301")
  })
}

test "a gain or a loss of exactly MS stays" with scenarios {
  with_tool(() => {
    other = """
      0,0,0,0,
      9 to 900,18,0,0,
      10 to 1880,38,0,0,
      11 to 2980,60,0,0,
      5 to 3480,70,60,1.2,
      4 to 3880,78,60,1.2,
      10 to 4980,98,60,1.2,
      6 to 5580,110,60,1.2,
      5 to 6080,120,0,0,
      15 to 7580,150,0,0,S1
      15 to 9080,180,0,0,
      5 to 9580,190,-60,-1.2,
      4 to 9980,198,-60,-1.2,
      10 to 10830,218,-60,-1.2,
      6 to 11430,230,-60,-1.2,
      5 to 11930,240,0,0,
      9 to 12830,258,0,0,
      10 to 13850,278,0,0,
      11 to 14950,300,0,0,
      5 to 15450,310,60,1.2,
      4 to 15850,318,60,1.2,
      10 to 17050,338,60,1.2,
      1 to 17150,340,,1.2,
      1 to 17250,342,60,1.2,
      4 to 17650,350,60,1.2,
      5 to 18150,360,0,0,
      30 to 21150,420,0,0,
      """
    expect run_on_sketches(three_turns, other, options: "--at-least 100") == CommandResult {
      stdout: """
        Lap 0:21.150 against reference 0:21.000: 150 ms slower

        Section   From m  To m  Ref ms  Lap ms  Gain ms  Old gain ms
        T1 left       62   118    2775    2875     -100         -100
        T2 right     182   238    2775    2625     +150         +150
        T3 left      302   358    2775    2975     -200         -200  uncertain
        Total                    21000   21150     -150         -150

        Anchored at: start, S1, finish

        Mismatch left: 0.00 by warping, 0.00 by the old even stretch

        """,
    }
  })
}

test "with a map, start and a corner's small loss are left out" with scenarios {
  with_tool(() => {
    other = """
      0,0,0,0,
      2 to 200,4,0,0,
      10 to 1170,24,0,0,
      18 to 2970,60,0,0,
      5 to 3470,70,60,1.2,
      20 to 5470,110,60,1.2,
      5 to 5970,120,0,0,
      1 to 6070,122,0,0,
      10 to 7100,142,0,0,
      4 to 7500,150,0,0,S1
      4 to 7900,158,0,0,
      10 to 9020,178,0,0,
      1 to 9120,180,0,0,
      5 to 9620,190,-60,-1.2,
      20 to 11620,230,-60,-1.2,
      5 to 12120,240,0,0,
      30 to 15120,300,0,0,
      5 to 15620,310,60,1.2,
      4 to 16020,318,60,1.2,
      10 to 16960,338,60,1.2,
      6 to 17560,350,60,1.2,
      5 to 18060,360,0,0,
      30 to 21060,420,0,0,
      """
    expect run_on_sketches(three_turns, other, three_turns_map, "--at-least 50") == CommandResult {
      stdout: """
        Lap 0:21.060 against reference 0:21.000: 60 ms slower

        Corner  From m  To m  Ref ms  Lap ms  Entry  Turn  Exit  Gain ms  Old gain ms
        Quarry     156   270    5700    5820   -120     0     0     -120         -120
        Chapel     270   420    7500    7440      0   +60     0      +60          +60
        Total                  21000   21060   -120   +60     0      -60          -60

        Most lost: Quarry 120 ms

        Anchored at: start, S1, finish
        Map pinned at: start, S1, finish

        Mismatch left: 0.00 by warping, 0.00 by the old even stretch

        """,
    }
  })
}

test "the headings and the totals are printed though no row stays" with scenarios {
  with_tool(() => {
    other = """
      0,0,0,0,
      30 to 3000,60,0,0,
      5 to 3500,70,60,1.2,
      4 to 3900,78,60,1.2,
      10 to 4940,98,60,1.2,
      6 to 5540,110,60,1.2,
      5 to 6040,120,0,0,
      15 to 7540,150,0,0,S1
      15 to 9040,180,0,0,
      5 to 9540,190,-60,-1.2,
      20 to 11540,230,-60,-1.2,
      5 to 12040,240,0,0,
      30 to 15040,300,0,0,
      5 to 15540,310,60,1.2,
      4 to 15940,318,60,1.2,
      10 to 16900,338,60,1.2,
      6 to 17500,350,60,1.2,
      5 to 18000,360,0,0,
      30 to 21000,420,0,0,
      """
    expect run_on_sketches(three_turns, other, three_turns_map, "--at-least 41") == CommandResult {
      stdout: """
        Lap 0:21.000 against reference 0:21.000: a tie

        Corner  From m  To m  Ref ms  Lap ms  Entry  Turn  Exit  Gain ms  Old gain ms
        Total                  21000   21000      0     0     0        0            0

        Most lost: none

        Anchored at: start, S1, finish
        Map pinned at: start, S1, finish

        Mismatch left: 0.00 by warping, 0.00 by the old even stretch

        """,
    }

    expect run_on_sketches(three_turns, other, three_turns_map, "--at-least 40").stdout
      .contains("Most lost: Old Station Hairpin 40 ms\n")
  })
}

test "--at-least 0 leaves nothing out" with scenarios {
  with_tool(() => {
    other = """
      0,0,0,0,
      30 to 3000,60,0,0,
      5 to 3500,70,60,1.2,
      4 to 3900,78,60,1.2,
      10 to 4910,98,60,1.2,
      6 to 5510,110,60,1.2,
      5 to 6010,120,0,0,
      15 to 7510,150,0,0,S1
      15 to 9010,180,0,0,
      5 to 9510,190,-60,-1.2,
      4 to 9910,198,-60,-1.2,
      10 to 10760,218,-60,-1.2,
      6 to 11360,230,-60,-1.2,
      5 to 11860,240,0,0,
      30 to 14860,300,0,0,
      5 to 15360,310,60,1.2,
      20 to 17360,350,60,1.2,
      5 to 17860,360,0,0,
      30 to 20860,420,0,0,
      """
    expect run_on_sketches(three_turns, other, three_turns_map, "--at-least 0") == CommandResult {
      stdout: """
        Lap 0:20.860 against reference 0:21.000: 140 ms faster

        Corner               From m  To m  Ref ms  Lap ms  Entry  Turn  Exit  Gain ms  Old gain ms
        start                     0    30    1500    1500      0     0     0        0            0
        Old Station Hairpin      30   156    6300    6310      0   -10     0      -10          -10
        Quarry                  156   270    5700    5550      0  +150     0     +150         +150
        Chapel                  270   420    7500    7500      0     0     0        0            0
        Total                               21000   20860      0  +140     0     +140         +140

        Most lost: Old Station Hairpin 10 ms

        Anchored at: start, S1, finish
        Map pinned at: start, S1, finish

        Mismatch left: 0.00 by warping, 0.00 by the old even stretch

        """,
    }
  })
}

// This loses 30 ms in the first turn, where a reading is missing, and 10 ms in the second. It loses
// 100 ms on the way into the third, and gains 95 ms in it.
const small_losses = """
  0,0,0,0,
  30 to 3000,60,0,0,
  5 to 3500,70,60,1.2,
  10 to 4530,90,60,1.2,
  1 to 4630,92,,1.2,
  1 to 4730,94,60,1.2,
  8 to 5530,110,60,1.2,
  5 to 6030,120,0,0,
  15 to 7530,150,0,0,S1
  15 to 9030,180,0,0,
  5 to 9530,190,-60,-1.2,
  20 to 11540,230,-60,-1.2,
  5 to 12040,240,0,0,
  20 to 14040,280,0,0,
  10 to 15140,300,0,0,
  5 to 15640,310,60,1.2,
  20 to 17545,350,60,1.2,
  5 to 18045,360,0,0,
  30 to 21045,420,0,0,
  """

test "an uncertain row stays, and rows that don't cancel are summed" with scenarios {
  with_tool(() => {
    expect run_on_sketches(three_turns, small_losses, options: "--at-least 50") == CommandResult {
      stdout: """
        Lap 0:21.045 against reference 0:21.000: 45 ms slower

        Section   From m  To m  Ref ms  Lap ms  Gain ms  Old gain ms
        T1 left       62   118    2775    2805      -30          -30  uncertain
        straight     238   302    3225    3325     -100         -100
        T3 left      302   358    2775    2680      +95          +95
        Others                   12225   12235      -10          -10
        Total                    21000   21045      -45          -45

        Anchored at: start, S1, finish

        Mismatch left: 0.00 by warping, 0.00 by the old even stretch

        """,
    }
  })
}

test "a large entry or turn keeps no row, and a small uncertain loss isn't among the most lost"
    with scenarios {
  with_tool(() => {
    expect run_on_sketches(three_turns, small_losses, three_turns_map, "--at-least 50")
      == CommandResult {
        stdout: """
          Lap 0:21.045 against reference 0:21.000: 45 ms slower

          Corner               From m  To m  Ref ms  Lap ms  Entry  Turn  Exit  Gain ms  Old gain ms
          Old Station Hairpin      30   156    6300    6330      0   -30     0      -30          -30  uncertain
          Others                              14700   14715   -100   +85     0      -15          -15
          Total                               21000   21045   -100   +55     0      -45          -45

          Most lost: none

          Anchored at: start, S1, finish
          Map pinned at: start, S1, finish

          Mismatch left: 0.00 by warping, 0.00 by the old even stretch

          """,
      }
  })
}

test "a small gain on a straight and a small loss in a corner are summed" with scenarios {
  with_tool(() => {
    other = """
      0,0,0,0,
      30 to 3000,60,0,0,
      5 to 3500,70,60,1.2,
      5 to 4000,80,60,1.2,
      4 to 4408,88,60,1.2,
      1 to 4510,90,,1.2,
      1 to 4612,92,60,1.2,
      4 to 5020,100,60,1.2,
      5 to 5520,110,60,1.2,
      5 to 6020,120,0,0,
      15 to 7520,150,0,0,S1
      15 to 9020,180,0,0,
      5 to 9520,190,-60,-1.2,
      5 to 10020,200,-60,-1.2,
      10 to 11050,220,-60,-1.2,
      5 to 11550,230,-60,-1.2,
      5 to 12050,240,0,0,
      30 to 15050,300,0,0,
      5 to 15550,310,60,1.2,
      5 to 16050,320,60,1.2,
      10 to 17200,340,60,1.2,
      5 to 17700,350,60,1.2,
      5 to 18200,360,0,0,
      10 to 19200,380,0,0,
      10 to 20190,400,0,0,
      10 to 21190,420,0,0,
      """
    ran = run_on_sketches(three_turns, other, options: "--at-least 50")
    expect ran == CommandResult {
      stdout: """
        Lap 0:21.190 against reference 0:21.000: 190 ms slower

        Section  From m  To m  Ref ms  Lap ms  Gain ms  Old gain ms
        T1 left      62   118    2775    2795      -20          -20  uncertain
        T3 left     302   358    2775    2925     -150         -150
        Others                  15450   15470      -20          -20
        Total                   21000   21190     -190         -190

        Anchored at: start, S1, finish

        Mismatch left: 0.00 by warping, 0.00 by the old even stretch

        """,
    }
  })
}

test "a corner named Start can be among the most lost, but the run to it can't" with scenarios {
  with_tool(() => {
    map = """
      {map_header}
      Start,30,70,110,
      Quarry,160,190,230,
      Chapel,270,310,350,
      S1,,,,150
      finish,,,,420
      """
    other = """
      0,0,0,0,
      2 to 200,4,0,0,
      10 to 1500,24,0,0,
      18 to 3300,60,0,0,
      5 to 3800,70,60,1.2,
      5 to 4300,80,60,1.2,
      10 to 5380,100,60,1.2,
      5 to 5880,110,60,1.2,
      5 to 6380,120,0,0,
      15 to 7880,150,0,0,S1
      15 to 9380,180,0,0,
      5 to 9880,190,-60,-1.2,
      5 to 10380,200,-60,-1.2,
      10 to 11410,220,-60,-1.2,
      5 to 11910,230,-60,-1.2,
      5 to 12410,240,0,0,
      18 to 14210,276,0,0,
      10 to 15330,296,0,0,
      2 to 15530,300,0,0,
      5 to 16030,310,60,1.2,
      20 to 18030,350,60,1.2,
      5 to 18530,360,0,0,
      30 to 21530,420,0,0,
      """
    expect run_on_sketches(three_turns, other, map, "--at-least 50") == CommandResult {
      stdout: """
        Lap 0:21.530 against reference 0:21.000: 530 ms slower

        Corner  From m  To m  Ref ms  Lap ms  Entry  Turn  Exit  Gain ms  Old gain ms
        start        0    30    1500    1800      0     0  -300     -300         -300
        Start       30   160    6500    6580      0   -80     0      -80          -80
        Chapel     270   420    7500    7620   -120     0     0     -120         -120
        Others                  5500    5530      0   -30     0      -30          -30
        Total                  21000   21530   -120  -110  -300     -530         -530

        Most lost: Chapel 120 ms, Start 80 ms

        Anchored at: start, S1, finish
        Map pinned at: start, S1, finish

        Mismatch left: 0.00 by warping, 0.00 by the old even stretch

        """,
    }
  })
}

test "MS has to be a whole number, 0 or more" with scenarios {
  with_tool(() => {
    stderr = "lapalign: --at-least has to be a whole number, 0 or more (see --help)\n"
    for ms in [" 0.5", " -1", " 1e3", " 50ms", " NaN", "="] {
      expect run_on_sketches(three_turns, three_turns, options: "--at-least{ms}")
        == CommandResult { exit_code: 2, stderr }
    }

    expect run_command("--help").stdout.contains("--at-least MS  leave out the rows")
  })
}
