#!/bin/sh
# Runs the built program, $PROGRAM, on real files.
set -eu

printf 'time_ms,distance_m,steering_deg,lateral_g,timing_line\n0,0,0,0,\n1000,50,0,0,\n' > lap.csv
test "$("$PROGRAM" lap.csv lap.csv)" = '0 ms gained'
