#!/bin/sh
# Follows README.md's routine for replanning, with a season as large as the largest beekeepers'.
set -eu
. "$(dirname "$0")/seasons.sh"

write_season 800 30 4,8,3,3
"$PROGRAM" season --csv > season/moves.csv
expect_run 0 '800 of 800 contracts covered' --from 2027-03-20

for yard in 1 7 13 22 38; do echo "Y$yard,2027-03-18," >> season/quarantines.csv; done
expect_run 1 'quarantine broken, leaving 2027-03-20' --from 2027-03-20

# The new plan has the same past as the old one, and can be replanned in its turn.
"$PROGRAM" season --from 2027-03-20 --csv > new.csv 2> alerts || [ $? = 1 ]
awk -F, '$1 < "2027-03-20"' season/moves.csv > past
awk -F, '$1 < "2027-03-20"' new.csv | cmp - past
mv new.csv season/moves.csv
expect_run 1 'of 800 contracts covered' --from 2027-04-10

echo 'contract,orchard,first_day,last_day,hives,priority' > season/contracts.csv
expect_run 1 'overstaying, leaving' --from 2027-04-10
