#!/bin/sh
# Simulates a day of 5,000 tests on 200 phones, and checks that faults make that at most three times
# as slow. It has only two hosts, to keep it short. For a real team's day, set HOSTS to 10.
set -eu

# Prints a scenario with this workload and these faults.
scenario() {
  awk -v hosts="${HOSTS:-2}" -v workload="$1" -v faults="$2" '
  function comma(i) { return i > 0 ? "," : "" }
  function model(i) { return "\"m" i % 10 "\"" }
  BEGIN {
    printf "{\"hosts\": ["
    for (i = 0; i < hosts; i++) printf "%s\"h%d\"", comma(i), i
    printf "], \"phones\": [{\"name\": \"p0\", \"model\": \"Fold\"}"
    for (i = 1; i < 200; i++) printf ",{\"name\": \"p%d\", \"model\": %s}\n", i, model(i)
    printf "], \"tests\": ["
    for (i = 0; i < 5000; i++) {
      needs = "[" model(i) "]"

      # A steady day has a test every 17 ticks, and a tenth are pairs that need the only Fold. A
      # quiet one has all of its tests at the start, but for one at the end.
      at = workload == "steady" ? 17 * i : i < 4999 ? 0 : 86400
      if (workload == "steady" && i % 10 == 0) {
        needs = "[" model(int(i / 10)) ", " model(int(i / 100)) "], [\"Fold\"]"
      }

      printf "%s{\"name\": \"t%d\", \"needs\": [%s], \"submitted_at\": %d}\n", comma(i), i, needs, at
    }
    printf "], \"faults\": ["
    if (faults == "broken_fold") printf "{\"kind\": \"broken\", \"phone\": \"p0\"}"
    for (i = 0; faults ~ /bugs/ && i < 5000; i++) {
      chance = faults == "bugs" ? 100 : 50
      printf "%s{\"kind\": \"bug\", \"test\": \"t%d\", \"chance\": %d}\n", comma(i), i, chance
    }

    # Half of the models lose all of their phones, when their tests have already begun.
    for (i = 0; faults == "lost_models" && i < 100; i++) {
      phone = 10 * int(i / 5) + 1 + i % 5
      printf "%s{\"kind\": \"unplugged\", \"phone\": \"p%d\", \"from\": 10}\n", comma(i), phone
    }
    printf "]}\n"
  }'
}

# Simulates a day, checks that its report has this line, and prints the seconds of processor time
# that it took, which depend less than the clock does on what else the machine is doing.
seconds_for() {
  scenario "$1" "$2" > day.json
  ("$PROGRAM" day.json > out || true; times > spent)
  grep -q '^Finished at' out && grep -q "^$3" out || { echo "$1, $2: expected $3" >&2; exit 1; }
  awk -F '[ms ]' 'NR == 2 { print 60 * $1 + $2 }' spent
}

expect_no_slowdown() {
  seconds=$(seconds_for "$1" "$2" "$3")
  echo "$1, $2: $seconds s, against $usual s"
  awk -v seconds="$seconds" -v usual="$usual" 'BEGIN { exit seconds > 3 * usual }' || code=1
}

code=0

usual=$(seconds_for steady none 'Passed (5000)')
expect_no_slowdown steady broken_fold 'Untested (500)'
expect_no_slowdown steady flaky_bugs 'Inconclusive'
expect_no_slowdown steady lost_models 'Untested'

usual=$(seconds_for quiet none 'Passed (5000)')
expect_no_slowdown quiet bugs 'App failures (5000)'
expect_no_slowdown quiet flaky_bugs 'Inconclusive'
expect_no_slowdown quiet lost_models 'Untested (2500)'

exit "$code"
