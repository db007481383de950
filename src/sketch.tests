// Lets a test write a lap of hundreds of rows in a few lines.
import ./headers { lap_csv }

// Returns the file of the lap that's sketched.
pub fn sketched(sketch: Str) -> Text { lap_csv(rows_of(sketch)) }

// A sketch is a lap's rows, without those that can be filled in. "20 to ROW" stands for 20 rows
// that go evenly from the one before to ROW. A cell that's empty at either end is empty in between.
fn rows_of(sketch: Str) -> Text {
  lines = sketch.lines()
  var rows = "{lines[0]}\n", from = lines[0]
  for line in lines[1..] {
    (count, some(to)) = line.cut_text(" to ") else panic("a line lacks its count")
    steps = count.to_int() else panic("a count isn't a number")
    for step in 1..steps { rows.add(row_between(from, to, F64(step) / F64(steps))) }
    rows.add("{to}\n")
    from = to
  }

  rows
}

fn row_between(from: Str, to: Str, share: F64) -> Text {
  var row = ""
  for column, places in [0, 3, 3, 3] {
    if number(from, column) is some(first) and number(to, column) is some(last) {
      row.add((first + (last - first) * share).to_fixed(places))
    }

    row.add(",")
  }

  row + "\n"
}

fn number(row: Str, column: Int) -> F64? { (try row.split(',').get(column)).to_float() }

expect rows_of("0,0,0,1,\n2 to 200,5,10,,S1") == "0,0,0,1,\n100,2.500,5.000,,\n200,5,10,,S1\n"
