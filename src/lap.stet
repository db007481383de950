// One lap's rows. In a lap that lap_file.parse returns, frozen readings have been discarded and
// held or stuck distances repaired, but nothing has been smoothed or estimated yet.

// A time on the logger's clock, which needn't start at zero.
pub type Millis = Int where 0 <= it <= 1_000_000_000_000_000

// A reading is none if it's missing.
pub data Row {
  time: Millis,
  distance: F64?,      // in meters
  steering: F64?,      // in degrees at the wheel
  sideways: F64?,      // in g, and positive to the left
  line: Text? = none,  // the timing line that the car is crossing
}

// The first row is at the start line, and the last is at the finish.
pub type Lap {
  pub readonly rows: List<Row>,
  pub readonly lines: Map<Text, Size>,  // the row of each timing line between those two
}
  claim @rows.size >= 2
  claim every i in 0..@rows.size, j in i + 1..@rows.size { @rows[i].time < @rows[j].time }
  claim every name, row in @lines { 0 < row < @rows.size - 1 and @rows[row].line == name }
  claim every row in 1..@rows.size - 1 {
    if @rows[row].line is some(name) { @lines.get(name) == row }
  }

// Why some rows aren't a lap. `row` is an index into them.
pub type Fault =
  | too_few_rows
  | time_stalls(row: Size)
  | distance_falls(row: Size)
  | never_moves
  | line_repeats(row: Size)

pub fn Lap.new(take rows: List<Row>) -> Lap {
  claim if succeeds { identical(result.rows, old rows) }

  if rows.size < 2 { fail Fault.too_few_rows }
  for row in 1..rows.size {
    if rows[row].time <= rows[row - 1].time { fail Fault.time_stalls(row) }
  }

  check_distances(rows)
  lines = index_lines(rows)
  Lap { rows, lines }
}

fn index_lines(rows: [Row]) -> Map<Text, Size> {
  var lines = Map<Text, Size>()
  for row in 1..rows.size - 1 {
    name = rows[row].line else continue
    if lines.has(name) { fail Fault.line_repeats(row) }
    lines[name] = row
  }

  lines
}

// The measured distance adds up the wheels' turns, so it may stand still but it can't fall.
fn check_distances(rows: [Row]) {
  var latest: F64? = none, has_moved = false
  for at, row in rows {
    distance = row.distance else continue
    if latest is some(before) {
      if distance < before { fail Fault.distance_falls(at) }
      if distance > before { has_moved = true }
    }

    latest = distance
  }

  if not has_moved { fail Fault.never_moves }
}

pub fn Lap.duration(self) -> Int { @rows[@rows.size - 1].time - @rows[0].time }
