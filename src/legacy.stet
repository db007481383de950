// The team's old C module, which is in legacy/. legacy.c answers this port by calling it.
// As in that module, a missing reading is NaN.

pub port Legacy {
  // Removes spikes and noise from one channel. Missing readings stay missing.
  clean(times: [Int], readings: [F64]) readonly -> List<F64>
    require readings.size == times.size
    guarded claim result.size == times.size

  // Estimates the distances that are missing. At least two have to be known.
  fill_distances(times: [Int], meters: [F64]) readonly -> List<F64>
    require meters.size == times.size
    guarded claim result.size == times.size
}

pub fn to_c(reading: F64?) -> F64 { reading else F64.nan() }

pub fn from_c(reading: F64) -> F64? {
  if reading.is_nan() { none } else { reading }
}
