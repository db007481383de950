// Finds where a lap's readings are missing: an empty cell, or rows that the logger dropped.
import ./lap { Lap, Row }
import ./medians
import ./spans { Span }

// A logger shows its rate by keeping it up for this many steps. Over fewer, jitter would count for
// too much.
const run_steps = 10

// A lap that's sparser than this has lost rows, however evenly.
const slowest_step_ms = 1000

// Returns the longest time between two rows that doesn't mean that one was dropped. Dropping a row
// doubles the logger's step, so this is halfway to that. The median alone would take a lap that
// lost most of its rows for one from a slower logger.
pub fn longest_step(logged: Lap) -> Int {
  // Once a logger has kept up a rate anywhere in the lap, losing even one row at that rate shows.
  claim every end in 10..logged.rows.size, step: Int {
    if keeps_rate(logged.rows, end, step) { result < 2 * step }
  }

  // However few rows are left, a corner can't go by between two of them unnoticed.
  claim result <= 1500

  // With a row a second or more, a step that's at most half as long again as the shortest is never
  // taken for a loss.
  claim every step: Int {
    if step <= 1000 and has_no_step_under(logged.rows, step) { result >= step * 3 / 2 }
  }

  var longest = min(median_step(logged), slowest_step_ms) * 3 / 2
  for end in run_steps..logged.rows.size {
    run = logged.rows[end - run_steps..end + 1]

    // A timing line may have a row of its own, between two that are on the logger's beat.
    if run.any(row => row.line is not none) { continue }
    longest = min(longest, (run[run_steps].time - run[0].time) * 3 / (2 * run_steps))
  }

  longest
}

// Whether the ten steps up to the row `end` average `step` ms or less, and cross no timing line.
spec fn keeps_rate(rows: [Row], end: Int, step: Int) -> Bool {
  rows[end].time - rows[end - 10].time <= 10 * step
    and every i in end - 10..end + 1 { rows[i].line is none }
}

spec fn has_no_step_under(rows: [Row], step: Int) -> Bool {
  every i in 1..rows.size { rows[i].time - rows[i - 1].time >= step }
}

fn median_step(logged: Lap) -> Int {
  rows = logged.rows
  medians.lower(List.filled_by(rows.size - 1, i => rows[i + 1].time - rows[i].time))
}

fn is_complete(row: Row) -> Bool {
  row.distance is not none and row.steering is not none and row.sideways is not none
}

// A gap runs from the last good row to the next, since all that's between them is a guess.
fn is_gap(before: Row, after: Row, longest: Int) -> Bool {
  not is_complete(before) or not is_complete(after) or after.time - before.time > longest
}

// Whether a row from `entry` to `exit` has an empty cell.
spec fn lacks_reading(logged: Lap, entry: Int, exit: Int) -> Bool {
  any row in logged.rows { entry <= row.time <= exit and has_empty_cell(row) }
}

spec fn has_empty_cell(row: Row) -> Bool {
  row.distance is none or row.steering is none or row.sideways is none
}

// Whether the time from `entry` to `exit` touches a step that's over `longest`, or that has an
// empty cell at either end.
spec fn touches_gap(logged: Lap, longest: Int, entry: Int, exit: Int) -> Bool {
  any i in 1..logged.rows.size {
    logged.rows[i - 1].time <= exit
      and entry <= logged.rows[i].time
      and (logged.rows[i].time - logged.rows[i - 1].time > longest
        or has_empty_cell(logged.rows[i - 1])
        or has_empty_cell(logged.rows[i]))
  }
}

// Whether a gap touches the time from `entry` to `exit`. `longest` is the lap's longest step.
fn any_between(logged: Lap, longest: Int, entry: Int, exit: Int) -> Bool {
  claim result == touches_gap(logged, longest, entry, exit)
  claim if lacks_reading(logged, entry, exit) { result }

  rows = logged.rows
  first = rows.partition_point(row => row.time < entry)
  for i in max(first, 1)..rows.size {
    if rows[i - 1].time > exit { break }
    if is_gap(rows[i - 1], rows[i], longest) { return true }
  }

  false
}

// What the claims about marks mean by a gap in either lap.
pub spec fn in_either(reference: Lap, other: Lap, span: Span) -> Bool {
  touches_gap(reference, longest_step(reference), span.start.reference, span.end.reference)
    or touches_gap(other, longest_step(other), span.start.other, span.end.other)
}

// The gaps in two laps. It keeps each lap's longest step, which takes a while to work out.
pub type Gaps { reference: read Lap, other: read Lap, our_step: Int, their_step: Int }

pub fn Gaps.new(reference: Lap, other: Lap) -> Gaps {
  Gaps { reference, other, our_step: longest_step(reference), their_step: longest_step(other) }
}

// Whether a gap in either lap touches a span.
pub fn Gaps.touch(self, span: Span) -> Bool {
  any_between(@reference, @our_step, span.start.reference, span.end.reference)
    or any_between(@other, @their_step, span.start.other, span.end.other)
}
