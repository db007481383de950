// Plain versions of rules, for the tests of more than one module.
import ./cleaning
import ./lap { Lap }

// Whether the laps differ by more than 50 m plus 5% between two places where they're level.
pub fn differ_in_length(reference: Lap, other: Lap) -> Bool {
  ours = stretches(reference, other)
  theirs = stretches(other, reference)
  any k in 0..ours.size {
    (ours[k] - theirs[k]).abs() > 50.0 + 0.05 * max(ours[k], theirs[k])
  }
}

fn stretches(logged: Lap, another: Lap) -> List<F64> {
  var found = List<F64>(), from = 0.0
  for at, sample in cleaning.clean(logged) {
    is_shared = logged.rows[at].line is some(name) and another.lines.has(name)
    if is_shared or at == logged.rows.size - 1 {
      found.push(sample.distance - from)
      from = sample.distance
    }
  }

  found
}

// Whether one lap steers with its force, and the other against.
pub fn steer_opposite_ways(one: Lap, another: Lap) -> Bool {
  (steers(one, 1.0) and steers(another, -1.0)) or (steers(one, -1.0) and steers(another, 1.0))
}

// `sign` is 1 for with the force, and -1 for against.
fn steers(logged: Lap, sign: F64) -> Bool {
  var straight = List<F64>()
  for row in logged.rows {
    if row.steering is some(angle) and row.sideways is some(g) and g.abs() <= 0.25 {
      straight.push(angle)
    }
  }

  straight.sort_by(angle => angle)
  while straight.size > 2 { straight = copy straight[1..straight.size - 1] }
  ahead = if straight.is_empty() { 0.0 } else { straight.sum() / F64(straight.size) }

  var cornering = 0, agreeing = 0
  for row in logged.rows {
    if row.steering is some(angle) and row.sideways is some(g) and g.abs() >= 0.5 {
      cornering += 1
      if (angle - ahead).abs() >= 5.0 and sign * (angle - ahead) * g > 0.0 { agreeing += 1 }
    }
  }

  F64(agreeing) > 0.75 * F64(cornering)
}

// Returns the readings, less those that stay the same for over 500 ms while two of `others`, on
// those rows or the next, are `least` or more apart.
pub fn without_frozen(times: [Int], readings: [Int?], others: [Int?], least: Int) -> List<Int?> {
  var kept = copy readings
  for first in 0..times.size {
    for last in first + 1..times.size {
      if readings[last] != readings[first] { break }
      seen = others[first..].first_items(last - first + 2).filter_map(other => other)
      if times[last] - times[first] > 500 and seen.any(a => seen.any(b => a - b >= least)) {
        for row in first..=last { kept[row] = none }
      }
    }
  }

  kept
}

// Returns each time at which the distance is known, and that distance once it's raised or placed.
// Each force is -1, 0 or 1.
pub fn usable_distances(times: [Int], distances: [Int?], forces: [Int?]) -> List<(Int, F64)> {
  var known = List<(Int, F64)>(), raised = 0.0
  for first, reading in distances {
    meters = reading else continue
    if first > 0 and distances[first - 1] == meters { continue }

    var last = first, cornering_ms = 0
    while last + 1 < times.size and distances[last + 1] == meters {
      last += 1
      if forces[last] is some(1 | -1) { cornering_ms += times[last] - times[last - 1] }
    }

    held_ms = times[last] - times[first]
    next = if last + 1 < times.size { distances[last + 1] } else { none }
    catches_up = next is some(after) and 100 * (after - meters) >= times[last + 1] - times[first]
    known.push((times[first], F64(meters) + raised))
    if held_ms > 100 and (catches_up or forces[first..last + 1].any(g => g is some(1 | -1))) {
      if next is some(after) {
        raised += max(0.0, F64(min(cornering_ms + 500, held_ms)) / 100.0 - F64(after - meters))
      }
    } else {
      speed = if held_ms <= 100 and next is some(after) {
        F64(after - meters) / F64(times[last + 1] - times[first])
      } else {
        0.0
      }

      for row in first + 1..last + 1 {
        known.push((times[row], F64(meters) + raised + speed * F64(times[row] - times[first])))
      }
    }
  }

  known
}
