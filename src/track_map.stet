// The circuit's own corners and timing lines. Its distances are in meters from the start line.
import csv
import ./cells { BadFile, bad_line, cell, reading }
import ./units { micrometers }

pub data Corner { name: Text, brake: F64, turn_in: F64, exit: F64 }

pub data Line { name: Text, at: F64 }

// The corners and the lines are in track order. The finish isn't among the lines.
pub type TrackMap {
  pub readonly corners: List<Corner>,
  pub readonly lines: List<Line>,
  pub readonly length: F64,
}
  claim @corners.size >= 1

pub fn parse(text: Str) -> TrackMap {
  var (corners, lines) = read_rows(text) catch csv.ParseError(e) { fail BadFile { message: "{e}" } }
  if corners.is_empty() { fail BadFile { message: "a map needs a corner" } }
  finish = lines.find_where(line => line.name == "finish")
    else fail BadFile { message: "a map needs a line named finish" }
  length = lines.remove(finish).at

  corners.sort_by(corner => corner.brake)
  lines.sort_by(line => line.at)
  check_lines(lines, length)
  check_corners(corners, length)
  TrackMap { corners, lines, length }
}

fn read_rows(text: Str) -> (List<Corner>, List<Line>) {
  var reader = cells.open(text, ["name", "brake_m", "turn_in_m", "exit_m", "line_m"])
  var corners = List<Corner>(), lines = List<Line>(), names = Set<Text>()
  while reader.next() {
    name = cell(reader, "name")
    if name.is_empty() { fail bad_line(reader.line, "the name is empty") }
    if name == "start" or name == "Total" { fail bad_line(reader.line, "the name can't be {name}") }
    if names.has(name) {
      fail bad_line(reader.line, "the name {name} is already used")
    }

    names.add(name)

    marks = (meters(reader, "brake_m"), meters(reader, "turn_in_m"), meters(reader, "exit_m"))
    match (marks, meters(reader, "line_m")) {
      ((some(brake), some(turn_in), some(exit)), none) =>
        corners.push(Corner { name, brake, turn_in, exit })
      ((none, none, none), some(at)) => lines.push(Line { name, at })
      else => fail bad_line(
        reader.line,
        "{name} has to fill either brake_m, turn_in_m and exit_m, or line_m alone",
      )
    }
  }

  (corners, lines)
}

// Lengths are compared in micrometers, so a distance mustn't overflow as one.
fn meters(reader: csv.Reader, column: Str) -> F64? {
  distance = try reading(reader, column)
  if not micrometers(distance).is_finite() { fail bad_line(reader.line, "{column} is too large") }

  distance
}

fn check_lines(lines: [Line], length: F64) {
  for k, line in lines {
    if not 0.0 < line.at < length {
      fail BadFile { message: "timing line {line.name} isn't between 0 and the finish" }
    }

    if k > 0 and lines[k - 1].at == line.at {
      fail BadFile {
        message: "timing lines {lines[k - 1].name} and {line.name} are at the same distance",
      }
    }
  }
}

fn check_corners(corners: [Corner], length: F64) {
  for k, corner in corners {
    problem = if corner.brake < 0.0 {
      "brake_m is negative"
    } else if corner.turn_in < corner.brake {
      "turn_in_m is before its brake_m"
    } else if corner.exit <= corner.turn_in {
      "exit_m isn't after its turn_in_m"
    } else if corners.get(k + 1) is some(next) and corner.exit > next.brake {
      "exit_m is after {next.name}'s brake_m"
    } else if corner.exit > length {
      "exit_m is after the finish"
    } else {
      continue
    }

    fail BadFile { message: "{corner.name}'s {problem}" }
  }
}
