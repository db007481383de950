// Runs the command with no options, and on files that can't be read or written. The other topics
// are in main_*.tests, and command.tests has the helpers that they share.
import server/scenarios { CommandResult, run_command, start_command, write_file }
import ./command { refused, run_on, run_on_sketches, with_tool }
import ./headers { lap_csv }
import ./sample_laps { steady }
import ./sketch { sketched }

// This takes the same turn as `steady`. Its wheels spin for 10 m before it, and the car takes
// 300 ms longer through it. Then the steering's sensor drops out.
const spinning = """
  60000,0,0,0,
  61000,30,1e-6,1e-6,
  62000,50,0,0,
  63000,70,50,1,
  64300,90,50.000001,1.000001,
  65300,110,0,0,
  66300,130,0,0,S1
  67300,150,,0,
  68300,170,0,0,
  """

test "the report shows each section's gain by both methods" with scenarios {
  with_tool(() => {
    expect run_on(lap_csv(steady), lap_csv(spinning)) == CommandResult {
      stdout: """
        Lap 0:08.300 against reference 0:08.000: 300 ms slower

        Section   From m  To m  Ref ms  Lap ms  Gain ms  Old gain ms
        straight       0    45    2250    2250        0         +362
        T1 left       45    95    2500    2800     -300         -462
        straight      95   160    3250    3250        0         -200  uncertain
        Total                     8000    8300     -300         -300

        Anchored at: start, S1, finish
        Not used, as only one lap has it: S2

        Mismatch left: 0.00 by warping, 8.80 by the old even stretch

        """,
    }
  })
}

test "a faster lap, a tie, and laps without readings" with scenarios {
  with_tool(() => {
    reference = lap_csv("0,0,,,\n61005,5,,,")
    faster = run_on(reference, lap_csv("0,0,,,\n60000,5,,,")).stdout
    expect faster.starts_with("Lap 1:00.000 against reference 1:01.005: 1005 ms faster\n")
    expect faster.contains("+1005  uncertain\n")
    expect faster.ends_with("Mismatch left: unknown, as too many readings are missing\n")
    expect run_on(reference, reference).stdout
      .starts_with("Lap 1:01.005 against reference 1:01.005: a tie\n")
  })
}

test "45 m of drift that comes back moves no time" with scenarios {
  with_tool(() => {
    reference = """
      0,0,0,0,
      25 to 2500,50,0,0,
      5 to 3000,60,60,1.2,
      20 to 5000,100,60,1.2,
      5 to 5500,110,0,0,
      45 to 10000,200,0,0,
      5 to 10500,210,-60,-1.2,
      15 to 12000,240,-60,-1.2,
      5 to 12500,250,0,0,
      45 to 17000,340,0,0,
      5 to 17500,350,60,1.2,
      20 to 19500,390,60,1.2,
      5 to 20000,400,0,0,
      25 to 22500,450,0,0,
      """
    other = """
      0,0,0,0,
      25 to 2500,50,0,0,
      5 to 3000,60,60,1.2,
      20 to 5000,100,60,1.2,
      5 to 5500,110,0,0,
      5 to 6000,120,0,0,
      30 to 9000,225,0,0,
      10 to 10000,245,0,0,
      5 to 10500,255,-60,-1.2,
      2 to 10700,259,-60,-1.2,
      10 to 11900,279,-60,-1.2,
      3 to 12200,285,-60,-1.2,
      5 to 12700,295,0,0,
      5 to 13200,305,0,0,
      30 to 16200,320,0,0,
      10 to 17200,340,0,0,
      5 to 17700,350,60,1.2,
      20 to 19700,390,60,1.2,
      5 to 20200,400,0,0,
      25 to 22700,450,0,0,
      """
    expect run_on_sketches(reference, other) == CommandResult {
      stdout: """
        Lap 0:22.700 against reference 0:22.500: 200 ms slower

        Section   From m  To m  Ref ms  Lap ms  Gain ms  Old gain ms
        straight       0    52    2613    2613        0            0
        T1 left       52   108    2775    2775        0            0
        straight     108   202    4725    4725        0        +1763
        T2 right     202   248    2275    2475     -200         +487
        straight     248   342    4725    4725        0        -2450
        T3 left      342   398    2775    2775        0            0
        straight     398   450    2612    2612        0            0
        Total                    22500   22700     -200         -200

        Anchored at: start, finish

        Mismatch left: 0.00 by warping, 20.99 by the old even stretch

        """,
    }
  })
}

// Writes a file as another logger might, with its columns in reverse after one that isn't used.
fn from_another_logger(csv: Str) -> Text {
  var altered = ""
  for at, line in csv.lines() {
    altered.add(
      "{if at == 0 { "rpm" } else { "9000" }},{line.split(',').list().reversed().join(",")}\n"
    )
  }

  altered
}

test "a chicane and a double apex, against a logger that has other columns and loses readings"
    with scenarios {
  with_tool(() => {
    reference = """
      0,0,0,0,
      20 to 2000,40,0,0,
      5 to 2500,50,60,1.2,
      10 to 3500,70,60,1.2,
      10 to 4500,90,-60,-1.2,
      10 to 5500,110,-60,-1.2,
      5 to 6000,120,0,0,
      15 to 7500,150,0,0,S1
      15 to 9000,180,0,0,
      5 to 9500,190,60,1.2,
      10 to 10500,210,60,1.2,
      5 to 11000,220,0,0,
      3 to 11300,226,0,0,
      5 to 11800,236,60,1.2,
      10 to 12800,256,60,1.2,
      5 to 13300,266,0,0,
      27 to 16000,320,0,0,
      5 to 16500,330,-60,-1.2,
      15 to 18000,360,-60,-1.2,
      5 to 18500,370,0,0,
      25 to 21000,420,0,0,
      """
    other = """
      500000,7000,0,0,
      9 to 500900,7018,0,0,
      1 to 501000,7020,0,NaN,
      1 to 501100,7022,0,0,
      9 to 502000,7040,0,0,
      5 to 502500,7050,60,1.2,
      10 to 503500,7070,60,1.2,
      10 to 504500,7090,-60,-1.2,
      1 to 504600,7092,-60,-1.2,
      8 to 505480,7108,-60,-1.2,
      1 to 505580,7110,-60,-1.2,
      5 to 506080,7120,0,0,
      15 to 507580,7150,0,0,S1
      15 to 509080,7180,0,0,
      5 to 509580,7190,60,1.2,
      1 to 509680,7192,60,1.2,
      8 to 510640,7208,60,1.2,
      1 to 510740,7210,60,1.2,
      5 to 511240,7220,0,0,
      3 to 511540,7226,0,0,
      5 to 512040,7236,60,1.2,
      10 to 513040,7256,60,1.2,
      5 to 513540,7266,0,0,
      12 to 514740,7290,0,0,
      1 to 515140,7298,0,0,
      11 to 516240,7320,0,0,
      5 to 516740,7330,-60,-1.2,
      15 to 518240,7360,-60,-1.2,
      5 to 518740,7370,0,0,
      12 to 519940,7394,0,0,
      1 to 520040,7396,-9999,0,
      1 to 520140,7398,0,0,
      11 to 521240,7420,0,0,
      """
    expect run_on(sketched(reference), from_another_logger(sketched(other))) == CommandResult {
      stdout: """
        Lap 0:21.240 against reference 0:21.000: 240 ms slower

        Section   From m  To m  Ref ms  Lap ms  Gain ms  Old gain ms
        straight       0    42    2113    2113        0            0  uncertain
        T1 left       42    78    1775    1775        0            0
        T2 right      78   118    2000    2080      -80          -80
        straight     118   182    3225    3225        0            0
        T3 left      182   264    4075    4235     -160         -160
        straight     264   322    2925    2925        0            0  uncertain
        T4 right     322   368    2275    2275        0            0
        straight     368   420    2612    2612        0            0  uncertain
        Total                    21000   21240     -240         -240

        Anchored at: start, S1, finish

        Mismatch left: 0.00 by warping, 0.00 by the old even stretch

        """,
    }
  })
}

test "a timing line's name can't forge a line of the report" with scenarios {
  with_tool(() => {
    forged = lap_csv("0,0,0,0,\n1,1,0,0,\"S1\u{1b}[2J\nTotal\"\n2,2,0,0,")
    stdout = run_on(forged, forged).stdout
    expect stdout.lines().count(line => line.starts_with("Total")) == 1 and not stdout.has(0x1b)
  })
}

test "a file that's missing or isn't a lap is named" with scenarios {
  with_tool(() => {
    expect run_on(lap_csv("0,0,0,0,\n1000,50,0,0,"), lap_csv("0,0,0,0,"))
      == refused("lap.csv: a lap needs at least two rows")
    expect run_command("x reference.csv")
      == CommandResult { exit_code: 2, stderr: "lapalign: x: no such file or folder\n" }
    expect run_command("reference.csv").exit_code == 2
  })
}

test "a report that can't be written ends with 3" with scenarios {
  with_tool(() => {
    write_file("lap.csv", lap_csv("0,0,0,0,\n1000,5,0,0,"))
    process = start_command("lap.csv lap.csv")
    process.close_output()
    expect process.wait_for_exit(1m) == 3
  })
}
