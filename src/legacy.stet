// The team's old C module, which is in legacy/. legacy.c answers this port by calling it.
// As in that module, a missing reading is NaN.

pub port Legacy {
  // Removes spikes and noise from one channel. Missing readings stay missing.
  clean(times: [Int], readings: [F64]) readonly -> List<F64>
    require readings.size == times.size
    guarded claim result.size == times.size

  // Estimates the distances that are missing. At least two have to be known.
  fill_distances(times: [Int], meters: [F64]) readonly -> List<F64>
    require meters.size == times.size
    guarded claim result.size == times.size

  // Scores one point against each of several, in hundredths of a mismatch point.
  score(steering: F64, sideways: F64, their_steering: [F64], their_sideways: [F64]) readonly
    -> List<u32>
    require their_steering.size == their_sideways.size
    guarded claim result.size == their_steering.size

  // Stretches one lap evenly over the other, given each point's distance. Returns the index in
  // `other` of each reference point's partner.
  stretch(reference: [F64], other: [F64]) readonly -> List<Int>
    require reference.size >= 2 and other.size >= 2
}

pub fn to_c(reading: F64?) -> F64 { reading else F64.nan() }

pub fn from_c(reading: F64) -> F64? {
  if reading.is_nan() { none } else { reading }
}
