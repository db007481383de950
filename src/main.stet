// lapalign REFERENCE LAP
//
// Lines up two laps, and prints where LAP gained and lost time on REFERENCE.
import cli
import io
import system
import ./comparison
import ./lap { Lap }
import ./lap_file
import ./report

// Lines up two laps, and prints where LAP gained and lost time on REFERENCE. Each is a CSV file
// with the columns time_ms, distance_m, steering_deg, lateral_g and timing_line.
data Options { reference: cli.File, other: cli.File }

Options is cli.Cli { reference as "REFERENCE", other as "LAP" }

type Failure = bad_laps(Text) | read_failed(Text) | write_failed(Text)

fn read_lap(file: cli.File) -> Lap {
  text = io.read_text(file.path()) catch e { fail Failure.read_failed(e.unquoted()) }
  lap_file.parse(text) catch e { fail Failure.bad_laps("{file.text()}: {e.message}") }
}

fn run(options: Options) {
  // All that's printed is the report on the comparison, unchanged and with its laps in the same
  // order.
  claim if succeeds {
    any comparison.compare(ours, theirs, _) returned compared {
      io.printed() == report.text(ours, theirs, compared).bytes
    }
  }

  reference = read_lap(options.reference)
  other = read_lap(options.other)
  found = comparison.compare(reference, other) catch refusal { fail Failure.bad_laps("{refusal}") }

  io.write_stdout(report.text(reference, other, found)) catch e {
    fail Failure.write_failed("the output is incomplete: {e}")
  }
}

fn report_error(exit_code: u8, message: Str) -> u8 {
  io.report(exit_code, "lapalign: {system.unquoted_line(message)}")
}

fn main() -> u8 {
  options = cli.read<Options>("lapalign") catch e { return cli.report(e) }
  run(options) catch failure {
    return match failure {
      :bad_laps(message) => report_error(1, message)
      :read_failed(message) => report_error(2, message)
      :write_failed(message) => report_error(3, message)
    }
  }

  0
}
