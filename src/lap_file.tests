import random
import ./headers { lap_csv }
import ./models

// Returns why the file is refused, or "accepted".
fn verdict(text: Str) -> Text {
  _ = parse(text) catch e { return e.message }
  "accepted"
}

test "columns are found by name, and others are ignored" {
  parsed = parse(
    "rpm,timing_line,lateral_g,steering_deg,distance_m,time_ms\r\n9000,,0.5,-3,0,100\r\n"
      + "9100, S1 , -1.25 ,40,2.5,150\r\n"
  )
  expect parsed.rows == [
    Row { time: 100, distance: 0.0, steering: -3.0, sideways: 0.5 },
    Row { time: 150, distance: 2.5, steering: 40.0, sideways: -1.25, line: "S1" },
  ]
  expect parsed.duration() == 50
}

test "an empty cell and NaN are missing readings" {
  gap = each("", " ", "NaN", "nan")
  parsed = parse(lap_csv("0,0,0,0,\n10,{gap},{gap},{gap},\n20,1,0,0,"))
  expect parsed.rows[1] == Row { time: 10, distance: none, steering: none, sideways: none }
}

test "a NaN that C printed, or one in the timing line's column, is missing too" {
  rows = parse(lap_csv("0,0,0,0,NaN\n10,1,0,0,NaN\n20,2,0,0,NaN\n30,3,-nan,0,NaN")).rows
  expect rows.all(row => row.line is none) and rows[3].steering is none
}

test "any NaN, in any column, is read just as an empty cell is" {
  nan = "{each("", "-", "+")}{each("nan", "NaN", "NAN")}"
  row = each("10,?,2,1,S1", "10,1,?,1,S1", "10,1,2,?,S1", "10,1,2,1,?")
  text = lap_csv("0,0,0,0,\n{row}\n20,2,0,0,")
  expect parse(text.replace("?", nan)).rows == parse(text.replace("?", "")).rows
}

test "a reading that no car could give is missing" {
  rows = parse(lap_csv("0,0,-1440,20,\n10,1,-9999,20.1,")).rows
  expect rows[0].steering == -1440.0 and rows[0].sideways == 20.0
  expect rows[1].steering is none and rows[1].sideways is none
}

test "a frozen reading is the same number, however it's written" {
  rows = parse(lap_csv("0,0,0,0.2,\n250,1,-0.0,0.3,\n501,2,0e0,0.4,\n600,3,1,0.7,")).rows
  expect rows.map(row => row.steering) == [none, none, none, 1.0]
}

// Returns 40 readings, in thousandths, that often repeat. Many are `least` apart, or just under.
fn wandering(edit rng: random.Rng, least: Int) -> List<Int?> {
  lowest = rng.below(4 * least) - 2 * least
  var readings = List<Int?>(), reading: Int? = lowest
  for _ in 0..40 {
    if rng.below(3) == 0 {
      reading = if rng.below(8) == 0 { none } else { lowest + [0, 1, least][rng.below(3)] }
    }

    readings.push(reading)
  }

  readings
}

fn decimal(thousandths: Int?) -> Text { thousandths.map(n => "{F64(n) / 1000.0}") else "" }

fn with_readings(times: [Int], meters: [Int], steering: [Int?], forces: [Int?]) -> Text {
  var text = lap_csv("")
  for row, time in times {
    text.add("{time},{meters[row]},{decimal(steering[row])},{decimal(forces[row])},\n")
  }

  text
}

// The distance often pauses, since what's made of that depends on the force.
test "frozen readings are read just as empty cells are, and all others are kept" (seed: u64) {
  var rng = random.new(seed), times: List<Int> = [0], meters: List<Int> = [-1]
  for row in 1..40 {
    times.push(times[row - 1] + [1, 100, 250, 250, 500][rng.below(5)])
    meters.push(max(0, meters[row - 1] + rng.below(2)))
  }

  (steering, forces) = (wandering(edit rng, 20_000), wandering(edit rng, 500))
  live_steering = models.without_frozen(times, steering, forces, 500)
  live_forces = models.without_frozen(times, forces, steering, 20_000)

  rows = parse(with_readings(times, meters, steering, forces)).rows
  expect rows == parse(with_readings(times, meters, live_steering, live_forces)).rows
  for at, row in rows {
    expect row.steering == live_steering[at].map(n => F64(n) / 1000.0)
    expect row.sideways == live_forces[at].map(n => F64(n) / 1000.0)
  }
}

test "a bad row is refused with its line" {
  start = lap_csv("10,5,0,0,\n\n")
  bad_time = "line 4: time_ms isn't a whole number from 0 to 10^15"
  expect verdict("{start}{each("", "-1", "20.5", "1000000000000001")},6,0,0,") == bad_time
  expect verdict("{start}{each(9, 10)},6,0,0,")
    == "line 4: time_ms isn't later than on the row before"
  expect verdict("{start}20,,0,0,\n30,4.9,0,0,")
    == "line 5: distance_m is less than on an earlier row"
  expect verdict("{start}20,2e9,0,0,") == "line 4: distance_m is over a million kilometers"
  expect verdict("{start}20,6,0,0,S1\n30,7,0,0,S1\n40,8,0,0,")
    == "line 5: this timing line was already crossed"
  expect verdict("{start}20,6,left,0,") == "line 4: steering_deg isn't a number"
  expect verdict("{start}20,6,0,inf,") == "line 4: lateral_g isn't a number"
  expect verdict("{start}20,6").contains("line 4")
}

test "a sensor that's silent on the first row doesn't add 10 km to the lap" {
  expect verdict(lap_csv("0,-9999,0,0,\n100,5,0,0,\n200,10,0,0,"))
    == "line 3: distance_m rises faster than a car can go"
}

type Period = Int where 1 <= it <= 1000
type Speed = Int where 1 <= it <= 150  // in meters a second
type RowNumber = Int where 0 <= it <= 9

test "a lap is read unless some of its distances are a silent sensor's" (
  period: Period,
  speed: Speed,
  one: RowNumber,
  another: RowNumber,
) {
  var cells = List.filled_by(10, row => "{F64(row * period * speed) / 1000.0}")
  expect verdict(with_distances(period, cells)) == "accepted"

  silent = each("-9999", "9999", "65535")
  for row in min(one, another)..=max(one, another) { cells[row] = silent }
  expect verdict(with_distances(period, cells)).contains("distance_m")
}

fn with_distances(period: Int, cells: [Text]) -> Text {
  var text = lap_csv("")
  for row, distance in cells { text.add("{row * period},{distance},0,0,\n") }
  text
}

test "a file that isn't a lap is refused" {
  expect verdict("") == "there's no column named time_ms"
  expect verdict("time_ms,distance_m\n0,0\n1,1") == "there's no column named steering_deg"
  expect verdict(lap_csv("0,0,0,0,")) == "a lap needs at least two rows"
  expect verdict(lap_csv("0,7,0,0,\n10,{each("7", "")},0,0,")) == "distance_m never increases"
}
