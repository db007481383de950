// The files in examples/, and a way to alter them.

pub const clean: Str = embed "../examples/reference.csv"
pub const wheelspin: Str = embed "../examples/wheelspin.csv"
pub const example_map: Str = embed "../examples/map.csv"

pub type Column = time | distance | steering | force | line

// Fills a column with `cells`, over and over, on the rows from `from` to `to` ms.
pub fn filled(csv: Str, column: Column, from: Int, to: Int, cells: [Str]) -> Text {
  var altered = "", count = 0
  for line in csv.lines() {
    var row = line.split(',').list()
    if row[0].to_int() is some(time) and from <= time <= to {
      row[Int(column)] = cells[count % cells.size]
      count += 1
    }

    altered.add("{row.join(",")}\n")
  }

  altered
}
