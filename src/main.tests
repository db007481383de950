// These tests run the real main on a simulated machine.
import server/scenarios { CommandResult, run_command, write_file }

fn with_tool(scene: fn()) { scenarios.run(main, autostart: false, scene) }

fn write_lap(name: Str, rows: Str) {
  write_file(name, "time_ms,distance_m,steering_deg,lateral_g,timing_line\n{rows}")
}

test "the difference in lap times is printed" with scenarios {
  with_tool(() => {
    write_lap("a", "0,0,0,0,\n1000,50,0,0,")
    write_lap("b", "5000,0,0,0,\n5900,51,0,0,")
    expect run_command("a b") == CommandResult { stdout: "100 ms gained\n" }
  })
}

test "a file that's missing or isn't a lap is named" with scenarios {
  with_tool(() => {
    write_lap("a", "0,0,0,0,\n1000,50,0,0,")
    write_lap("short", "0,0,0,0,")
    expect run_command("a short")
      == CommandResult { exit_code: 1, stderr: "lapalign: short: a lap needs at least two rows\n" }
    expect run_command("x a")
      == CommandResult { exit_code: 2, stderr: "lapalign: x: no such file or folder\n" }
    expect run_command("a").exit_code == 2
  })
}
