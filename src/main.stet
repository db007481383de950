// lapalign [--map MAP] [--at-least MS] REFERENCE LAP
//
// Lines up two laps, and prints where LAP gained and lost time on REFERENCE.
import cli
import io
import system
import ./comparison
import ./corners
import ./lap { Lap }
import ./lap_file
import ./report
import ./track_map { TrackMap }

// Lines up two laps, and prints where LAP gained and lost time on REFERENCE. Each is a CSV file
// with the columns time_ms, distance_m, steering_deg, lateral_g and timing_line.
data Options {
  map: cli.File?,  // the track's corners: a CSV file of name, brake_m, turn_in_m, exit_m and line_m
  // leave out the rows that gained or lost less than MS milliseconds, unless they're uncertain
  at_least: Threshold?,
  reference: cli.File,
  other: cli.File,
}

Options is cli.Cli {
  map as "--map MAP", at_least as "--at-least MS", reference as "REFERENCE", other as "LAP"
}

fn Options.least_ms(self) -> Int { @at_least?.ms else 0 }

data Threshold { ms: Int }

Threshold is Shown {
  fn text(self) -> Text { "{@ms}" }
}

Threshold is FromText {
  misfit = "has to be a whole number, 0 or more"

  fn read(text: Str) -> Threshold? {
    if text.is_empty() or not text.bytes.all(byte => byte.is_digit()) { return none }

    // No gain comes near the largest Int, so any number beyond it leaves out the same rows.
    Threshold { ms: text.to_int() else Int.max_value() }
  }
}

type Failure = bad_input(Text) | read_failed(Text) | write_failed(Text)

fn read_text(file: cli.File) -> Text {
  io.read_text(file.path()) catch e { fail Failure.read_failed(e.unquoted()) }
}

fn read_lap(file: cli.File) -> Lap {
  text = read_text(file)
  lap_file.parse(text) catch e { fail Failure.bad_input("{file.text()}: {e.message}") }
}

fn read_map(file: cli.File) -> TrackMap {
  text = read_text(file)
  track_map.parse(text) catch e { fail Failure.bad_input("{file.text()}: {e.message}") }
}

fn run(options: Options) {
  // All that's printed is the report on the comparison, unchanged and with its laps in the same
  // order.
  claim if succeeds and options.map is none {
    any comparison.compare(ours, theirs, _) returned compared {
      io.printed() == report.by_section(ours, theirs, compared, options.least_ms()).bytes
    }
  }

  claim if succeeds and options.map is not none {
    any corners.compare(_, ours, theirs, _) returned compared {
      io.printed() == report.by_corner(ours, theirs, compared, options.least_ms()).bytes
    }
  }

  reference = read_lap(options.reference)
  other = read_lap(options.other)
  text = if options.map is some(file) {
    track = read_map(file)
    found = corners.compare(track, reference, other) catch refusal {
      fail Failure.bad_input("{refusal}")
    }

    report.by_corner(reference, other, found, options.least_ms())
  } else {
    found = comparison.compare(reference, other) catch refusal {
      fail Failure.bad_input("{refusal}")
    }

    report.by_section(reference, other, found, options.least_ms())
  }

  io.write_stdout(text) catch e { fail Failure.write_failed("the output is incomplete: {e}") }
}

fn report_error(exit_code: u8, message: Str) -> u8 {
  io.report(exit_code, "lapalign: {system.unquoted_line(message)}")
}

fn main() -> u8 {
  options = cli.read<Options>("lapalign") catch e { return cli.report(e) }
  run(options) catch failure {
    return match failure {
      :bad_input(message) => report_error(1, message)
      :read_failed(message) => report_error(2, message)
      :write_failed(message) => report_error(3, message)
    }
  }

  0
}
