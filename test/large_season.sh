#!/bin/sh
# Plans a season as large as the largest beekeepers' with the built program, $PROGRAM: 90,000 hives
# in 50 yards, 800 contracts and 30 trucks. Then it checks the other exit codes.
set -eu
. "$(dirname "$0")/seasons.sh"

write_season 800 30 4,8,3,3
expect_run 0 '800 of 800 contracts covered'

echo 'Offshore,Island,2027-03-01,2027-03-10,50,9' >> season/contracts.csv
expect_run 1 'Offshore is short by 50 hives.'

echo 'Nowhere,2027-03-01,' >> season/quarantines.csv
expect_run 2 "quarantines.csv: line 12: Nowhere isn't in yards.csv"
