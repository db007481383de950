// Takes the car's pace out of the sideways force. The force grows with the square of the speed, so
// a slower lap reaches each force later in a corner and leaves it sooner, which the warp would take
// for drift.
import ./cleaning { Sample }

// Even a slow lap reaches this force in a corner.
const cap_g = 0.5

// With more steering than this between two laps, it'd cost less to skip a corner than to pair it.
const cap_degrees = 50.0

// Two laps' forces are compared over this many meters on each side of a point. Over much less, real
// drift would be scaled away. Over much more, a slow apex would be taken for a slow turn-in.
const reach = 15.0

// This is added to both laps' mean force, in g, so that nothing is scaled by a ratio of noise.
const floor_g = 0.02

// Limits the readings, so that they show where the corners are, but not how they were taken. The
// steering reads `ahead` on the straights.
pub fn capped(points: [Sample], ahead: F64) -> List<Sample> {
  points.map(point => Sample {
    ..point,
    steering: point.steering.map(angle => (angle - ahead).clamp(-cap_degrees, cap_degrees)),
    sideways: point.sideways.map(g => g.clamp(-cap_g, cap_g)),
  })
}

// Scales each point's force to the pace of the other lap. `partners` has that lap's point at
// roughly the same place as each.
pub fn matched(points: [Sample], partners: [Sample]) -> List<Sample> {
  require partners.size == points.size

  ours = running_force(points, partners)
  theirs = running_force(partners, points)
  List.filled_by(points.size, at => {
    point = points[at]
    from = points.partition_point(near => near.distance < point.distance - reach)
    to = points.partition_point(near => near.distance <= point.distance + reach)
    floor = floor_g * F64(to - from)
    scale = (theirs[to] - theirs[from] + floor) / (ours[to] - ours[from] + floor)
    Sample { ..point, sideways: point.sideways.map(g => g * scale) }
  })
}

// Returns the total force before each point, and after the last. So that a gap isn't taken for a
// slow lap, a point only counts if its partner has a force too.
fn running_force(points: [Sample], partners: [Sample]) -> List<F64> {
  var totals: List<F64> = [0.0], total = 0.0
  for at, point in points {
    if point.sideways is some(g) and partners[at].sideways is not none { total += g.abs() }
    totals.push(total)
  }

  totals
}
