// Walks over the stretches of a lap in which a reading stays exactly the same.
import ./lap { Row }

// One or more consecutive rows that have the same reading, or that all lack it.
pub data Run {
  start: Size,  // the index of the first
  rows: [Row],
  next: read Row?,  // the row after them, unless the lap ends there
}

pub fn Run.first(self) -> read Row { @rows[0] }

// From the first row to the last, so it's 0 for a reading that isn't repeated.
pub fn Run.duration(self) -> Int { @rows[@rows.size - 1].time - @rows[0].time }

// Visits the runs in order. Every row is in just one.
pub fn walk(rows: [Row], reading: fn(Row) -> F64?, visit: fn(Run)) {
  var start: Size = 0
  for at, row in rows {
    next = rows.get(at + 1)
    if next is some(after) and reading(after) == reading(row) { continue }

    visit(Run { start, rows: rows[start..at + 1], next })
    start = at + 1
  }
}
