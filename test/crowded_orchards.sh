#!/bin/sh
# Replans a large season in which every orchard has nearly as many overlapping contracts as README.md
# allows. It has been driven as planned, so they're all covered.
set -eu
. "$(dirname "$0")/seasons.sh"

write_season 800 30 4,8,3,3
awk -F, -v OFS=, 'NR > 1 { $2 = "O" (NR - 2) % 27 } 1' season/contracts.csv > crowded
mv crowded season/contracts.csv
echo 'yard,first_day,last_day' > season/quarantines.csv
"$PROGRAM" season --csv > season/moves.csv 2> warnings
expect_run 0 '800 of 800 contracts covered' --from 2027-08-01

# Asking more of a third of them leaves those to get as many hives as they can.
awk -F, -v OFS=, 'NR > 1 && NR % 81 < 27 { $5 += 50 } 1' season/contracts.csv > greedier
mv greedier season/contracts.csv
expect_run 1 'is short by' --from 2027-08-01
