// Finds where the measured distance can't be what the car did.
import ./force
import ./lap { Lap, Row }
import ./units { micrometers }

// No wheel does 300 m/s. The leeway, in meters, is for a distance that's only updated now and then.
const most_meters_per_ms = 0.3
const leeway = 100.0

// A pause that's no longer than this may just be a coarse reading.
const longest_pause_ms = 100

// A car that corners is taken to do at least 10 m/s, and to be moving for half a second longer. One
// that averages as much over a pause can't have been standing still.
const least_meters_per_ms = 0.01
const margin_ms = 500

// Returns the first row whose distance is further on than a car could get since it last changed.
pub fn find_leap(logged: Lap) -> Size? {
  var changed: (Int, F64)? = none
  for at, row in logged.rows {
    distance = row.distance else continue
    if changed is some((time, before)) {
      if distance == before { continue }
      if distance - before > leeway + most_meters_per_ms * F64(row.time - time) { return at }
    }

    changed = (row.time, distance)
  }

  none
}

// If the wheels stop dead or their sensor sticks, all those rows fall between two points of the
// grid. This makes their distances missing, so that they're estimated and marked. If the distance
// doesn't catch up afterward, the later ones are raised, to leave the warp room for what was
// driven. A brief pause is only a wait for the next update, so its rows are placed by their time.
pub fn unstuck(logged: Lap) -> Lap {
  var rows = List<Row>(), from = 0, added = 0.0
  for to, last in logged.rows {
    next = logged.rows.get(to + 1)?.distance
    if next is not none and next == last.distance { continue }

    pause = logged.rows[from..to + 1]
    is_brief = duration(pause) <= longest_pause_ms
    is_stuck =
      not is_brief and (pause.any(is_cornering) or catches_up(pause[0], logged.rows.get(to + 1)))
    for at, row in pause {
      distance = if is_stuck and at > 0 {
        none
      } else if is_brief and next is not none {
        distance_between(pause[0], logged.rows[to + 1], row.time)
      } else {
        row.distance
      }

      rows.push(Row { ..row, distance: distance.map(meters => meters + added) })
    }

    if is_stuck and next is some(after) and last.distance is some(before) {
      added += max(0.0, least_travel(pause) - (after - before))
    }

    from = to + 1
  }

  Lap(rows) catch _ { panic("the distances still rise") }
}

fn duration(rows: [Row]) -> Int { rows[rows.size - 1].time - rows[0].time }

fn distance_between(before: Row, after: Row, time: Int) -> F64? {
  start = try before.distance
  start + ((try after.distance) - start) * F64(time - before.time) / F64(after.time - before.time)
}

fn is_cornering(row: Row) -> Bool { row.sideways is some(g) and force.is_turning(g) }

// Whether the row after a pause shows that the car kept moving, given the pause's first row.
fn catches_up(first: Row, next: read Row?) -> Bool {
  next is some(row)
    and first.distance is some(before)
    and row.distance is some(after)
    and micrometers(after - before) >= micrometers(least_meters_per_ms * F64(row.time - first.time))
}

// The car may also have been parked for some of the pause, as after a spin.
fn least_travel(pause: [Row]) -> F64 {
  var moving_ms = margin_ms
  for i in 1..pause.size {
    if is_cornering(pause[i]) { moving_ms += pause[i].time - pause[i - 1].time }
  }

  least_meters_per_ms * F64(min(moving_ms, duration(pause)))
}
