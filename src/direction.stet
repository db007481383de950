// Finds whether two files count their steering and force in opposite directions. The warp would
// pair such laps' corners with each other's straights.
import ./force
import ./lap { Lap }
import ./medians

// A row is cornering from this force on.
const cornering_g = 0.5

// With less steering than this, a row doesn't show which way it's counted.
const least_degrees = 5.0

pub data Opposite {}

Opposite is Shown {
  fn text(self) -> Text {
    "the two files count steering_deg or lateral_g in opposite directions"
  }
}

type Direction = with_force | against_force

pub fn are_opposite(reference: Lap, other: Lap) -> Bool {
  direction(reference) is some(ours) and direction(other) is some(theirs) and ours != theirs
}

// Returns the way that the lap steers on over three quarters of its cornering rows, if there is
// one.
fn direction(logged: Lap) -> Direction? {
  readings = logged.rows.filter_map(row => (try row.steering, try row.sideways))
  straights = readings.filter(((_, g)) => force.is_straight(g))
  ahead = medians.midway(straights.map(((angle, _)) => angle)) else 0.0

  // Without the rounding, 8.2 degrees would be less than 5 from 3.2.
  with_force = readings
    .filter(((_, g)) => g.abs() >= cornering_g)
    .map(((angle, g)) => (if g > 0.0 { angle - ahead } else { ahead - angle }).round_to(6))
  if 4 * with_force.count(degrees => degrees >= least_degrees) > 3 * with_force.size {
    :with_force
  } else if 4 * with_force.count(degrees => degrees <= -least_degrees) > 3 * with_force.size {
    :against_force
  } else {
    none
  }
}
