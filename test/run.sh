#!/bin/sh
# Runs the built program, $PROGRAM, on the example laps and on a very large pair, with a map too.
set -eu
examples=$(dirname "$0")/../examples

# Checks the Gain column of the file `report`, which compares the laps $2 and $3: the corner named
# $1 has the whole difference in lap times and the other rows have none, each to within 40 ms, and
# they add up exactly. With a map, so do each row's Entry, Turn and Exit.
expect_loss_in() {
  difference=$(($(tail -n 1 "$2" | cut -d, -f1) - $(tail -n 1 "$3" | cut -d, -f1)))
  test "$difference" -lt -300
  awk -v corner="$1" -v difference="$difference" '
    $1 == "Corner" { has_map = 1 }
    $1 == "straight" || $1 == "start" || $1 ~ /^T[0-9]/ {
      sub(/ +uncertain$/, "")
      gain = $(NF - 1)
      total += gain
      error = gain - ($1 == corner ? difference : 0)
      if (error < -40 || error > 40 || (has_map && $(NF - 4) + $(NF - 3) + $(NF - 2) != gain)) {
        print "wrong gain: " $0
        is_wrong = 1
      }
    }
    END { exit is_wrong || total != difference }
  ' report
}

"$PROGRAM" "$examples/reference.csv" "$examples/wheelspin.csv" > report
expect_loss_in T2 "$examples/reference.csv" "$examples/wheelspin.csv"
test "$(grep uncertain report | cut -d' ' -f1)" = T4

# 25 km at 1,000 rows a second, with no timing line to help.
make_long_lap() { awk -v corners=50 -v every_ms=1 -v lines=0 "$@" -f "$examples/make_lap.awk"; }
make_long_lap > reference.csv
make_long_lap -v slow=30 -v spin=10 -v seed=2 > lap.csv
"$PROGRAM" reference.csv lap.csv > report
expect_loss_in T30 reference.csv lap.csv
test "$(grep -c '^T[0-9]' report)" = 50

# The same lap, with its distance updated ten times a second.
awk -F, -v OFS=, 'NR > 1 { if ($1 % 100 == 0) held = $2; $2 = held } 1' lap.csv > held.csv
"$PROGRAM" reference.csv held.csv > report
expect_loss_in T30 reference.csv held.csv
test "$(grep -c uncertain report)" = 0

# The reference, with its steering frozen throughout, is read as if it had none.
awk -F, -v OFS=, 'NR > 1 { $3 = 0 } 1' reference.csv > frozen.csv
awk -F, -v OFS=, 'NR > 1 { $3 = "" } 1' reference.csv > empty.csv
"$PROGRAM" frozen.csv lap.csv > report
"$PROGRAM" empty.csv lap.csv | cmp - report
test "$(grep -c '^T[0-9].*uncertain$' report)" = 50

# The same lap, with a log that stops halfway.
head -n 300000 lap.csv > short.csv
status=0
"$PROGRAM" reference.csv short.csv > report 2> refusal || status=$?
test "$status" = 1
test ! -s report
grep -q '^lapalign: from start to finish the reference is 25000 m long' refusal

# The large pair, with a map.
awk 'BEGIN {
  print "name,brake_m,turn_in_m,exit_m,line_m\nfinish,,,,25000"
  for (n = 50; n >= 1; n--) printf "T%d,%d,%d,%d,\n", n, 500 * n - 450, 500 * n - 245, 500 * n - 130
}' > map.csv
"$PROGRAM" --map map.csv reference.csv lap.csv > report
expect_loss_in T30 reference.csv lap.csv
test "$(grep -c '^T[0-9]' report)" = 50
grep -q '^Most lost: T30 ' report

# With --at-least, only the slow corner is left, and what's printed still adds up.
"$PROGRAM" --at-least 50 --map map.csv reference.csv lap.csv > report
test "$(grep '^T[0-9]' report | cut -d' ' -f1)" = T30
grep -q '^Most lost: T30 [0-9]* ms$' report
awk '
  $1 == "T30" || $1 == "Others" { sum += $(NF - 1) }
  $1 == "Total" { total = $(NF - 1) }
  END { exit sum != total }
' report

"$PROGRAM" --map "$examples/map.csv" "$examples/reference.csv" "$examples/wheelspin.csv" > report
grep -q '^Most lost: Quarry 477 ms$' report
test "$(grep uncertain report | cut -d' ' -f1)" = Chapel
