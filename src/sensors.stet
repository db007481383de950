// Takes out of a lap's readings what says nothing of where the car was, before they're warped.
import ./cleaning { Sample }
import ./force
import ./medians

// What a lap's sensors read where the car runs straight.
pub data Center { steering: F64, sideways: F64 }

// Returns the median readings on the straights, or none if no point there has both.
pub fn center(points: [Sample]) -> Center? {
  straight = points
    .filter_map(point => Center { steering: try point.steering, sideways: try point.sideways })
    .filter(readings => force.is_straight(readings.sideways))
  Center {
    steering: try medians.upper(straight.map(readings => readings.steering)),
    sideways: try medians.upper(straight.map(readings => readings.sideways)),
  }
}

// Shifts a lap's steering and force so that they read as the reference's do on the straights. A
// sensor that's off center reaches each reading too early or too late, which the warp would take
// for drift.
pub fn recentered(points: [Sample], reference: [Sample]) -> List<Sample> {
  ours = center(reference) else return points
  theirs = center(points) else return points
  points.map(point => Sample {
    ..point,
    steering: point.steering.map(angle => angle + (ours.steering - theirs.steering)),
    sideways: point.sideways.map(g => g + (ours.sideways - theirs.sideways)),
  })
}

// Leaves out steering that's against the turn. It shows that the driver caught a slide, and not
// where the car was.
pub fn without_opposite_lock(points: [Sample], zero: Center) -> List<Sample> {
  // A file may count steering either way, so this goes by what's usual in the lap.
  usual = points.sum(point => agreement(point, zero) else 0.0)
  points.map(point => {
    is_opposite = agreement(point, zero) is some(here) and here * usual < 0.0
    if is_opposite { Sample { ..point, steering: none } } else { point }
  })
}

// Is positive if the steering has the sign of the force, and none if the car isn't turning.
fn agreement(point: Sample, zero: Center) -> F64? {
  g = (try point.sideways) - zero.sideways
  if force.is_straight(g) { none } else { g * ((try point.steering) - zero.steering) }
}
