// Plain versions of rules, for the tests of more than one module.
import ./cleaning
import ./lap { Lap }

// Whether the laps differ by more than 50 m plus 5% between two places where they're level.
pub fn differ_in_length(reference: Lap, other: Lap) -> Bool {
  ours = stretches(reference, other)
  theirs = stretches(other, reference)
  any k in 0..ours.size {
    (ours[k] - theirs[k]).abs() > 50.0 + 0.05 * max(ours[k], theirs[k])
  }
}

fn stretches(logged: Lap, another: Lap) -> List<F64> {
  var found = List<F64>(), from = 0.0
  for at, sample in cleaning.clean(logged) {
    is_shared = logged.rows[at].line is some(name) and another.lines.has(name)
    if is_shared or at == logged.rows.size - 1 {
      found.push(sample.distance - from)
      from = sample.distance
    }
  }

  found
}
