// Reads a lap from the text of a CSV file.
import csv
import ./cells { BadFile, bad_line, cell, is_missing, reading }
import ./freezes
import ./lap { Fault, Lap, Millis, Row }
import ./odometer

// Loggers write numbers such as -9999 when a sensor is silent. Nothing on a car reads beyond these.
const max_steering_degrees = 1440.0
const max_sideways_g = 20.0

// This leaves room for an odometer that isn't reset between laps.
const max_distance_meters = 1e9

pub fn parse(text: Str) -> Lap {
  var (rows, line_numbers) = read_rows(text) catch csv.ParseError(e) {
    fail BadFile { message: "{e}" }
  }

  // This comes first, so that no other rule can tell a frozen reading from an empty cell.
  freezes.discard(edit rows)

  logged = Lap.new(rows) catch fault { fail explain(fault, line_numbers) }
  if odometer.find_leap(logged) is some(row) {
    fail bad_line(line_numbers[row], "distance_m rises faster than a car can go")
  }

  odometer.repaired(logged)
}

// Also returns the line of the file that each row is on.
fn read_rows(text: Str) -> (List<Row>, List<Size>) {
  var reader =
    cells.open(text, ["time_ms", "distance_m", "steering_deg", "lateral_g", "timing_line"])
  var rows = List<Row>(), line_numbers = List<Size>()
  while reader.next() {
    rows.push(read_row(reader))
    line_numbers.push(reader.line)
  }

  (rows, line_numbers)
}

fn read_row(reader: csv.Reader) -> Row {
  time = parse_time(cell(reader, "time_ms"))
    else fail bad_line(reader.line, "time_ms isn't a whole number from 0 to 10^15")
  distance = reading(reader, "distance_m")
  if distance is some(meters) and meters.abs() > max_distance_meters {
    fail bad_line(reader.line, "distance_m is over a million kilometers")
  }

  line = cell(reader, "timing_line")
  Row {
    time,
    distance,
    steering: if_plausible(reading(reader, "steering_deg"), max_steering_degrees),
    sideways: if_plausible(reading(reader, "lateral_g"), max_sideways_g),
    line: if is_missing(line) { none } else { line },
  }
}

fn parse_time(text: Str) -> Millis? { Millis.of(try text.to_int()) }

fn if_plausible(value: F64?, limit: F64) -> F64? {
  if value is some(number) and number.abs() <= limit { number } else { none }
}

fn explain(fault: Fault, line_numbers: [Size]) -> BadFile {
  match fault {
    :too_few_rows => BadFile { message: "a lap needs at least two rows" }
    :time_stalls(row) => bad_line(line_numbers[row], "time_ms isn't later than on the row before")
    :distance_falls(row) => bad_line(line_numbers[row], "distance_m is less than on an earlier row")
    :never_moves => BadFile { message: "distance_m never increases" }
    :line_repeats(row) => bad_line(line_numbers[row], "this timing line was already crossed")
  }
}
