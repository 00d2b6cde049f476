# Helpers for the scripts beside this file.

# write_season CONTRACTS TRUCKS LIMITS
# Writes season/ for one of the largest beekeepers, with 90,000 hives in 50 yards.
write_season() (
  mkdir -p season
  cd season
  awk -v contracts="$1" -v trucks="$2" '
    function date(day) { return sprintf("2027-%02d-%02d", 2 + int(day / 28), 1 + day % 28) }
    BEGIN {
      print "yard,hives" > "yards.csv"
      print "yard,first_day,last_day" > "quarantines.csv"
      print "from,to,minutes" > "travel.csv"
      print "contract,orchard,first_day,last_day,hives,priority" > "contracts.csv"
      print "truck,capacity,base,load_minutes,unload_minutes" > "trucks.csv"
      OFS = ","
      for (i = 0; i < 50; i++) {
        print "Y" i, 1800 > "yards.csv"
        print "Y" i, "Y" (i + 1) % 50, 8 > "travel.csv"
        if (i % 5 == 0) print "Y" i, date(2 * i), date(2 * i + 30) > "quarantines.csv"
      }
      for (i = 0; i < contracts; i++) {
        first = 5 + i * 37 % 120
        print "O" i, "Y" i % 50, 10 + i % 47 > "travel.csv"
        print "C" i, "O" i, date(first), date(first + 10 + i % 19), 40 + i * 53 % 700, i % 3 > "contracts.csv"
      }
      for (i = 0; i < trucks; i++) print "T" i, 120 + i % 3 * 144, "Y" i, 45, 40 > "trucks.csv"
    }'
  printf 'from,dusk,dawn\n2027-02-01,19:00,05:30\n' > nights.csv
  printf 'rest_nights,max_moves,days_early,days_late\n%s\n' "$3" > limits.csv
)

# expect_run CODE TEXT [OPTION...]
# Plans season/ with the built program, $PROGRAM. The exit code is 124 if that takes a minute.
expect_run() {
  wanted=$1 text=$2 code=0
  shift 2
  timeout 60 "$PROGRAM" season "$@" > out 2>&1 || code=$?
  if [ "$code" != "$wanted" ] || ! grep -qF -- "$text" out; then
    echo "expected exit code $wanted and '$text', but got $code and: $(tail -n 3 out)"
    exit 1
  fi
}
