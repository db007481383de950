// Runs the real main on a simulated machine, for the tests in main.tests and main_*.tests.
import server/scenarios { CommandResult, run_command, write_file }
import ./main
import ./sketch { sketched }

pub fn with_tool(scene: fn()) { scenarios.run(main.main, autostart: false, scene) }

// Saves these as reference.csv, lap.csv and map.csv, and runs the command on them.
pub fn run_on(reference: Str, other: Str, map: Str? = none, options: Str = "") -> CommandResult {
  write_file("reference.csv", reference)
  write_file("lap.csv", other)
  track = map else return run_command("{options} reference.csv lap.csv")
  write_file("map.csv", track)
  run_command("{options} --map map.csv reference.csv lap.csv")
}

pub fn run_on_sketches(
  reference: Str,
  other: Str,
  map: Str? = none,
  options: Str = "",
) -> CommandResult {
  run_on(sketched(reference), sketched(other), map, options)
}

// How the command ends when it refuses its files.
pub fn refused(reason: Str) -> CommandResult {
  CommandResult { exit_code: 1, stderr: "lapalign: {reason}\n" }
}

// The same, for laps whose lengths from one anchor to the next are these, in meters.
pub fn refused_as_uneven(from: Str, to: Str, ours: F64, theirs: F64) -> CommandResult {
  refused(
    "from {from} to {to} the reference is {ours.round()} m long, but the lap is {theirs.round()} m"
  )
}

pub const opposite_directions =
  "the two files count steering_deg or lateral_g in opposite directions"
