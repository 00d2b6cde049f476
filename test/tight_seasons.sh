#!/bin/sh
# Large seasons in which one limit leaves hundreds of contracts short, so that nearly every search
# for a route fails. Each has to be planned and explained in seconds, as an easy season is.
set -eu
. "$(dirname "$0")/seasons.sh"

write_season 800 30 4,3,3,3
expect_run 1 'They would move more than max_moves times'

write_season 400 30 30,8,3,3
expect_run 1 'They would get fewer than rest_nights between moves'

write_season 400 2 4,8,3,3
expect_run 1 'No truck has the room or the time'
