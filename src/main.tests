// These tests run the real main on a simulated machine.
import server/scenarios { CommandResult, run_command, start_command, write_file }

fn with_tool(scene: fn()) { scenarios.run(main, autostart: false, scene) }

fn write_lap(name: Str, rows: Str) {
  write_file(name, "time_ms,distance_m,steering_deg,lateral_g,timing_line\n{rows}")
}

// Both laps take the same left turn. The second's wheels spin for 10 m before it, and the car
// takes 300 ms longer through it. Then the steering's sensor drops out.
const steady = """
  0,0,0,0,
  1000,20,0,0,
  2000,40,0,0,
  3000,60,50,1,
  4000,80,50,1,
  5000,100,0,0,
  6000,120,0,0,S1
  7000,140,0,0,S2
  8000,160,0,0,
  """

const spinning = """
  60000,0,0,0,
  61000,30,0,0,
  62000,50,0,0,
  63000,70,50,1,
  64300,90,50,1,
  65300,110,0,0,
  66300,130,0,0,S1
  67300,150,,0,
  68300,170,0,0,
  """

test "the report shows each section's gain by both methods" with scenarios {
  with_tool(() => {
    write_lap("steady", steady)
    write_lap("spinning", spinning)
    expect run_command("steady spinning") == CommandResult {
      stdout: """
        Lap 0:08.300 against reference 0:08.000: 300 ms slower

        Section   From m  To m  Ref ms  Lap ms  Gain ms  Old gain ms
        straight       0    45    2250    2250        0         +362
        T1 left       45    95    2500    2800     -300         -462
        straight      95   160    3250    3250        0         -200  uncertain
        Total                     8000    8300     -300         -300

        Anchored at: start, S1, finish
        Not used, as only one lap has it: S2

        Mismatch left: 0.00 by warping, 8.80 by the old even stretch

        """,
    }
  })
}

test "a faster lap, a tie, and laps without readings" with scenarios {
  with_tool(() => {
    write_lap("a", "0,0,,,\n61005,5,,,")
    write_lap("b", "0,0,,,\n60000,5,,,")
    faster = run_command("a b").stdout
    expect faster.starts_with("Lap 1:00.000 against reference 1:01.005: 1005 ms faster\n")
    expect faster.contains("+1005  uncertain\n")
    expect faster.ends_with("Mismatch left: unknown, as too many readings are missing\n")
    expect run_command("a a").stdout.starts_with("Lap 1:01.005 against reference 1:01.005: a tie\n")
  })
}

test "timing lines that can't coincide are refused" with scenarios {
  with_tool(() => {
    write_lap("a", "0,0,0,0,\n1,1,0,0,S1\n2,2,0,0,S2\n3,3,0,0,")
    write_lap("b", "0,0,0,0,\n1,1,0,0,S2\n2,2,0,0,S1\n3,3,0,0,")
    stderr = "lapalign: timing line S2 comes in a different order in the two laps\n"
    expect run_command("a b") == CommandResult { exit_code: 1, stderr }
  })
}

test "a timing line's name can't forge a line of the report" with scenarios {
  with_tool(() => {
    write_lap("a", "0,0,0,0,\n1,1,0,0,\"S1\u{1b}[2J\nTotal\"\n2,2,0,0,")
    stdout = run_command("a a").stdout
    expect stdout.lines().count(line => line.starts_with("Total")) == 1 and not stdout.has(0x1b)
  })
}

test "a file that's missing or isn't a lap is named" with scenarios {
  with_tool(() => {
    write_lap("a", "0,0,0,0,\n1000,50,0,0,")
    write_lap("short", "0,0,0,0,")
    expect run_command("a short")
      == CommandResult { exit_code: 1, stderr: "lapalign: short: a lap needs at least two rows\n" }
    expect run_command("x a")
      == CommandResult { exit_code: 2, stderr: "lapalign: x: no such file or folder\n" }
    expect run_command("a").exit_code == 2
  })
}

test "a report that can't be written ends with 3" with scenarios {
  with_tool(() => {
    write_lap("a", "0,0,0,0,\n1000,5,0,0,")
    process = start_command("a a")
    process.close_output()
    expect process.wait_for_exit(1m) == 3
  })
}
