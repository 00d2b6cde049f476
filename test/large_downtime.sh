#!/bin/sh
# Takes trucks off the road in a season as large as the largest beekeepers'.
set -eu
. "$(dirname "$0")/seasons.sh"

write_season 800 30 4,8,3,3

# Every truck is off for two nights in each week, and they take turns.
awk 'function date(day) { return sprintf("2027-%02d-%02d", 2 + int(day / 28), 1 + day % 28) }
  BEGIN {
    print "truck,first_night,last_night"
    for (i = 0; i < 30; i++)
      for (day = i % 7; day < 170; day += 7) print "T" i "," date(day) "," date(day + 1)
  }' > season/downtime.csv
expect_run 0 '800 of 800 contracts covered'
"$PROGRAM" season --csv > season/moves.csv

# Ten break down for good, and get no more loads.
for truck in 0 1 2 3 4 5 6 7 8 9; do echo "T$truck,2027-03-20," >> season/downtime.csv; done
expect_run 0 '800 of 800 contracts covered' --from 2027-03-20
if grep '^  T[0-9] ' out; then exit 1; fi
