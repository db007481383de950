// Plain versions of rules, for the tests of more than one module.
import ./cleaning
import ./lap { Lap }

// Whether the laps differ by more than 50 m plus 5% between two places where they're level.
pub fn differ_in_length(reference: Lap, other: Lap) -> Bool {
  ours = stretches(reference, other)
  theirs = stretches(other, reference)
  any k in 0..ours.size {
    (ours[k] - theirs[k]).abs() > 50.0 + 0.05 * max(ours[k], theirs[k])
  }
}

fn stretches(logged: Lap, another: Lap) -> List<F64> {
  var found = List<F64>(), from = 0.0
  for at, sample in cleaning.clean(logged) {
    is_shared = logged.rows[at].line is some(name) and another.lines.has(name)
    if is_shared or at == logged.rows.size - 1 {
      found.push(sample.distance - from)
      from = sample.distance
    }
  }

  found
}

// Whether one lap steers with its force, and the other against.
pub fn steer_opposite_ways(one: Lap, another: Lap) -> Bool {
  (steers(one, 1.0) and steers(another, -1.0)) or (steers(one, -1.0) and steers(another, 1.0))
}

// `sign` is 1 for with the force, and -1 for against.
fn steers(logged: Lap, sign: F64) -> Bool {
  var straight = List<F64>()
  for row in logged.rows {
    if row.steering is some(angle) and row.sideways is some(g) and g.abs() <= 0.25 {
      straight.push(angle)
    }
  }

  straight.sort_by(angle => angle)
  while straight.size > 2 { straight = copy straight[1..straight.size - 1] }
  ahead = if straight.is_empty() { 0.0 } else { straight.sum() / F64(straight.size) }

  var cornering = 0, agreeing = 0
  for row in logged.rows {
    if row.steering is some(angle) and row.sideways is some(g) and g.abs() >= 0.5 {
      cornering += 1
      if (angle - ahead).abs() >= 5.0 and sign * (angle - ahead) * g > 0.0 { agreeing += 1 }
    }
  }

  F64(agreeing) > 0.75 * F64(cornering)
}
