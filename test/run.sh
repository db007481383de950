#!/bin/sh
# Runs the built program, $PROGRAM, on real files.
set -eu

printf 'time_ms,distance_m,steering_deg,lateral_g,timing_line\n0,0,0,0,\n1000,50,0,0,\n' > lap.csv
"$PROGRAM" lap.csv lap.csv > report
grep -q 'a tie' report
