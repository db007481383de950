// The C side of legacy.stet. Fused multiply-adds are off, so that every processor rounds alike.
// files: legacy
// cc: -ffp-contract=off -Ilegacy legacy/laptrace.c -lm
#include "laptrace.h"
#include "stet.h"
#include <stdlib.h>

static F64List legacy_clean(IntSlice times, F64Slice readings) {
  double *despiked = stet_allocate(times.size * sizeof(double));
  double *smoothed = stet_allocate(times.size * sizeof(double));
  lt_despike(readings.data, despiked, times.size);
  lt_smooth(times.data, despiked, smoothed, times.size);
  return (F64List){smoothed, times.size};
}

static F64List legacy_fill_distances(IntSlice times, F64Slice meters) {
  F64List filled = {0};
  stet_append(&filled, meters.data, meters.size);
  if (lt_fill_distance(times.data, filled.data, filled.size) != 0) abort();
  return filled;
}

// lap_file.stet limits each reading, and pace.stet how far it's scaled, so a score fits in 32 bits.
static U32List legacy_score(double steering, double sideways, F64Slice their_steering, F64Slice their_sideways) {
  uint32_t *scores = stet_allocate(their_steering.size * sizeof(uint32_t));
  for (size_t i = 0; i < their_steering.size; i++) {
    double points = lt_mismatch(steering, sideways, their_steering.data[i], their_sideways.data[i]);
    scores[i] = (uint32_t)(points * 100 + 0.5);
  }
  return (U32List){scores, their_steering.size};
}

static IntList legacy_stretch(F64Slice reference, F64Slice other) {
  int64_t *partners = stet_allocate(reference.size * sizeof(int64_t));
  lt_stretch(reference.data, reference.size, other.data, other.size, partners);
  return (IntList){partners, reference.size};
}
