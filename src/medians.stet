// Three medians, which differ only in what they make of the middle two of an even count. Each
// caller's answers depend on the one that it uses.

// Takes the lower of the two.
pub fn lower(take values: List<Int>) -> Int {
  require values.size >= 1

  values.sort()
  values[(values.size - 1) / 2]
}

// Takes the higher of the two.
pub fn upper(values: [F64]) -> F64? { values.sorted_by(value => value).get(values.size / 2) }

// Takes their mean, so that neither sign is favored.
pub fn midway(values: [F64]) -> F64? {
  if values.is_empty() { return none }
  sorted = values.sorted_by(value => value)
  (sorted[(sorted.size - 1) / 2] + sorted[sorted.size / 2]) / 2.0
}
