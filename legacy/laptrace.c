#include "laptrace.h"

#include <math.h>

#define SMOOTHING_MS 50
#define POINTS_PER_DEGREE 1.0
#define POINTS_PER_G 50.0
#define POINTS_IF_MISSING 5.0

static double median(double a, double b, double c) {
  return fmax(fmin(a, b), fmin(fmax(a, b), c));
}

void lt_despike(const double *in, double *out, size_t count) {
  for (size_t i = 0; i < count; i++) {
    int has_neighbors = i > 0 && i + 1 < count && !isnan(in[i - 1]) && !isnan(in[i + 1]);
    out[i] = has_neighbors && !isnan(in[i]) ? median(in[i - 1], in[i], in[i + 1]) : in[i];
  }
}

void lt_smooth(const int64_t *ms, const double *in, double *out, size_t count) {
  size_t first = 0;
  for (size_t i = 0; i < count; i++) {
    while (ms[i] - ms[first] > SMOOTHING_MS) first++;

    double sum = 0, known = 0;
    for (size_t k = first; k < count && ms[k] - ms[i] <= SMOOTHING_MS; k++) {
      if (isnan(in[k])) continue;
      sum += in[k];
      known += 1;
    }
    out[i] = isnan(in[i]) ? NAN : sum / known;
  }
}

static double mean_speed(const int64_t *ms, const double *meters, size_t from, size_t to) {
  return (meters[to] - meters[from]) / (double)(ms[to] - ms[from]);
}

int lt_fill_distance(const int64_t *ms, double *meters, size_t count) {
  size_t first = 0;
  while (first < count && isnan(meters[first])) first++;

  size_t last = first;
  for (size_t next = first + 1; next < count; next++) {
    if (isnan(meters[next])) continue;
    double speed = mean_speed(ms, meters, last, next);
    /* Without fmin, rounding could carry an estimate past the next known distance. */
    for (size_t i = last + 1; i < next; i++)
      meters[i] = fmin(meters[last] + speed * (double)(ms[i] - ms[last]), meters[next]);
    last = next;
  }
  if (last == first) return -1;

  double speed = mean_speed(ms, meters, first, last);
  for (size_t i = 0; i < first; i++)
    meters[i] = meters[first] - speed * (double)(ms[first] - ms[i]);
  for (size_t i = last + 1; i < count; i++)
    meters[i] = meters[last] + speed * (double)(ms[i] - ms[last]);
  return 0;
}

static double channel_mismatch(double a, double b, double weight) {
  return isnan(a) || isnan(b) ? POINTS_IF_MISSING : fabs(a - b) * weight;
}

double lt_mismatch(double steering_a, double sideways_a, double steering_b, double sideways_b) {
  return channel_mismatch(steering_a, steering_b, POINTS_PER_DEGREE) +
         channel_mismatch(sideways_a, sideways_b, POINTS_PER_G);
}

void lt_stretch(const double *a, size_t a_count, const double *b, size_t b_count, int64_t *partners) {
  size_t k = 0;
  partners[0] = 0;
  for (size_t i = 1; i + 1 < a_count; i++) {
    double target = a[i] / a[a_count - 1] * b[b_count - 1];
    while (k + 1 < b_count && (b[k] + b[k + 1]) / 2 < target) k++;
    partners[i] = (int64_t)k;
  }
  partners[a_count - 1] = (int64_t)b_count - 1;
}
