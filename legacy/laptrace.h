/* The old lap comparison module. A missing reading is NAN. Times are in milliseconds, and rise.
 * No function allocates or keeps state. */
#ifndef LAPTRACE_H
#define LAPTRACE_H

#include <stddef.h>
#include <stdint.h>

/* Replaces each reading by the middle one of itself and its two neighbors, which removes spikes.
 * A reading that's missing, or lacks a neighbor, is copied. */
void lt_despike(const double *in, double *out, size_t count);

/* Replaces each reading by the mean of those within 50 ms. Missing readings stay missing. */
void lt_smooth(const int64_t *ms, const double *in, double *out, size_t count);

/* Estimates missing distances: at a steady speed between two known ones, and at the lap's mean
 * speed before the first or after the last. Returns -1 if fewer than two are known, or else 0. */
int lt_fill_distance(const int64_t *ms, double *meters, size_t count);

/* Scores how unlike two moments are: a point for each degree of steering between them, and for
 * each 0.02 g of sideways force. A channel that either lacks scores 5 points. */
double lt_mismatch(double steering_a, double sideways_a, double steering_b, double sideways_b);

/* Stretches lap b evenly over lap a: partners[i] becomes the point of b that's nearest to the same
 * share of its lap as a[i]. Distances start at 0 and end above it. Each lap has two points or more. */
void lt_stretch(const double *a, size_t a_count, const double *b, size_t b_count, int64_t *partners);

#endif
