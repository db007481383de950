// Finds where the measured distance can't be what the car did, and repairs what it can.
import ./force
import ./lap { Lap, Row }
import ./runs { Run }
import ./units { micrometers }

// No wheel does 300 m/s. The leeway, in meters, is for a distance that's only updated now and then.
const most_meters_per_ms = 0.3
const leeway = 100.0

// A pause that's no longer than this may just be a coarse reading.
const longest_pause_ms = 100

// A car that averages 10 m/s over a pause can't have been standing still.
const catch_up_meters_per_ms = 0.01

// A car that corners is taken to do at least 10 m/s, and to be moving for half a second longer.
const cornering_meters_per_ms = 0.01
const margin_ms = 500

// Returns the first row whose distance is further on than a car could get since it last changed.
pub fn find_leap(logged: Lap) -> Size? {
  var changed: (Int, F64)? = none
  for at, row in logged.rows {
    distance = row.distance else continue
    if changed is some((time, before)) {
      if distance == before { continue }
      if distance - before > leeway + most_meters_per_ms * F64(row.time - time) { return at }
    }

    changed = (row.time, distance)
  }

  none
}

// Why the distance stayed the same over a run of rows, which is called a pause.
type Cause =
  | held       // it was waiting for its next update, if it was repeated at all
  | caught_up  // its sensor stuck, and then made up the distance
  | stuck      // the wheels or their sensor stopped in a corner, and meters may have been lost
  | parked     // the car stood still

fn cause_of(pause: Run) -> Cause {
  if pause.duration() <= longest_pause_ms {
    :held
  } else if catches_up(pause) {
    :caught_up
  } else if pause.rows.any(is_cornering) {
    :stuck
  } else {
    :parked
  }
}

// Returns the lap with each pause's distances repaired, and the later ones raised by what was lost.
pub fn repaired(logged: Lap) -> Lap {
  var rows = List<Row>(), raised_by = 0.0
  runs.walk(
    logged.rows,
    row => row.distance,
    pause => {
      cause = cause_of(pause)
      for row in pause.rows {
        distance = distance_during(pause, cause, row)
        rows.push(Row { ..row, distance: distance.map(meters => meters + raised_by) })
      }

      if cause == :stuck { raised_by += meters_lost(pause) }
    },
  )

  Lap(rows) catch _ { panic("the distances still rise") }
}

// Left as they are, all of a pause's rows would fall between two points of the grid. So where the
// car kept moving, they're placed by their time, or made missing to be estimated and marked.
fn distance_during(pause: Run, cause: Cause, row: Row) -> F64? {
  match cause {
    :held => placed_by_time(pause, row.time) else row.distance
    :caught_up | :stuck => if row.time == pause.first().time { row.distance } else { none }
    :parked => row.distance
  }
}

// Returns how far the distance rose on the row after a pause, if that row has one.
fn rise_after(pause: Run) -> F64? { (try pause.next?.distance) - (try pause.first().distance) }

// Returns the distance on a straight line from a pause's first row to the row after it.
fn placed_by_time(pause: Run, time: Int) -> F64? {
  (first, next) = (pause.first(), try pause.next)
  (try first.distance)
    + (try rise_after(pause)) * F64(time - first.time) / F64(next.time - first.time)
}

// Whether the row after a pause shows that the car kept moving.
fn catches_up(pause: Run) -> Bool {
  pause.next is some(next)
    and rise_after(pause) is some(rise)
    and micrometers(rise)
      >= micrometers(catch_up_meters_per_ms * F64(next.time - pause.first().time))
}

fn is_cornering(row: Row) -> Bool { row.sideways is some(g) and force.is_turning(g) }

// Returns how far the distance after a pause falls short of the least that the car can have driven.
// The warp needs room for those meters.
fn meters_lost(pause: Run) -> F64 {
  rise = rise_after(pause) else return 0.0
  max(0.0, least_travel(pause) - rise)
}

// The car may also have been parked for some of the pause, as after a spin.
fn least_travel(pause: Run) -> F64 {
  rows = pause.rows
  var moving_ms = margin_ms
  for i in 1..rows.size {
    if is_cornering(rows[i]) { moving_ms += rows[i].time - rows[i - 1].time }
  }

  cornering_meters_per_ms * F64(min(moving_ms, pause.duration()))
}
