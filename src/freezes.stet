// Finds where the logger kept repeating its last steering or force while the car's turn changed.
// The warp would take the jump at the end for a turn-in or an exit.
import ./lap { Row }
import ./runs

// A reading that's repeated for no longer than this may just be slow to update.
const longest_repeat_ms = 500

// Neither sensor stays exactly the same while the other changes by this much.
const least_g = 0.5
const least_degrees = 20.0

// Makes the frozen readings missing.
pub fn discard(edit rows: [Row]) {
  // Each sensor is judged by the other, so both are judged before either is discarded.
  steering = frozen_rows(rows, row => row.steering, row => row.sideways, least_g)
  sideways = frozen_rows(rows, row => row.sideways, row => row.steering, least_degrees)
  for at in steering { rows[at].steering = none }
  for at in sideways { rows[at].sideways = none }
}

// Returns the rows on which `reading` repeats for too long while `other` changes by `least` or
// more. The row after them counts too, since both sensors may have frozen together.
fn frozen_rows(
  rows: [Row],
  reading: fn(Row) -> F64?,
  other: fn(Row) -> F64?,
  least: F64,
) -> List<Int> {
  var found = List<Int>()
  runs.walk(rows, reading, run => {
    end = run.start + run.rows.size
    if run.duration() > longest_repeat_ms
        and spread(rows[run.start..min(end + 1, rows.size)].filter_map(other)) is some(change)
        and change >= least {
      for at in run.start..end { found.push(at) }
    }
  })

  found
}

// Without the rounding, 0.7 g would be less than 0.5 from 0.2.
fn spread(readings: [F64]) -> F64? { ((try readings.max()) - (try readings.min())).round_to(9) }
