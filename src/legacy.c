// The C side of legacy.stet. Fused multiply-adds are off, so that every processor rounds alike.
// files: legacy
// cc: -ffp-contract=off -Ilegacy legacy/laptrace.c -lm
#include "laptrace.h"
#include "stet.h"
#include <stdlib.h>

static F64List legacy_clean(IntSlice times, F64Slice readings) {
  double *despiked = stet_allocate(times.size * sizeof(double));
  double *smoothed = stet_allocate(times.size * sizeof(double));
  lt_despike(readings.data, despiked, times.size);
  lt_smooth(times.data, despiked, smoothed, times.size);
  return (F64List){smoothed, times.size};
}

static F64List legacy_fill_distances(IntSlice times, F64Slice meters) {
  F64List filled = {0};
  stet_append(&filled, meters.data, meters.size);
  if (lt_fill_distance(times.data, filled.data, filled.size) != 0) abort();
  return filled;
}
