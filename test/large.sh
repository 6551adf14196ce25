#!/bin/sh
# Runs a rack far larger than a team would have, and checks that the findings match the faults.
# For a larger one still, set PHONES and TESTS to multiples of 100.
set -eu

phones=${PHONES:-200}
tests=${TESTS:-5000}

# There are 10 common models and 5 rare ones. One phone in 50 is broken, as many vanish for a while,
# and one test in 100 has a bug. A tenth of the tests need a pair, and a 20th a rare model.
awk -v phones="$phones" -v tests="$tests" '
function comma(i) { return i > 0 ? "," : "" }
BEGIN {
  printf "{\"hosts\": ["
  for (i = 0; i < 10; i++) printf "%s\"h%d\"", comma(i), i
  printf "], \"phones\": ["
  for (i = 0; i < phones; i++) {
    model = i < phones / 20 ? "rare" i % 5 : "common" i % 10
    printf "%s{\"name\": \"p%d\", \"model\": \"%s\"}\n", comma(i), i, model
  }
  printf "], \"tests\": ["
  for (i = 0; i < tests; i++) {
    rare = "\"rare" int(i / 20) % 5 "\""
    common = "\"common" int(i / 7) % 10 "\", \"common" int(i / 3) % 10 "\""
    needs = i % 20 == 7 ? "[" rare "]" : "[" common ", " rare "]"
    if (i % 10 == 1) needs = needs ", [" common "]"
    printf "%s{\"name\": \"t%d\", \"needs\": [%s], \"ticks\": %d}\n", comma(i), i, needs, 10 + i % 41
  }
  printf "], \"faults\": [{\"kind\": \"crashed\", \"host\": \"h3\", \"from\": 200},"
  printf "{\"kind\": \"cut_off\", \"host\": \"h5\", \"from\": 100, \"until\": 300}"
  for (i = 0; i < phones / 50; i++) {
    printf ",{\"kind\": \"broken\", \"phone\": \"p%d\"}\n", phones - 1 - i
    printf ",{\"kind\": \"unplugged\", \"phone\": \"p%d\", \"from\": 90, \"until\": 250}\n", i * 50
  }
  for (i = 0; i < tests; i += 100) printf ",{\"kind\": \"bug\", \"test\": \"t%d\"}\n", i
  printf "], \"network\": {\"loss\": 20, \"repeats\": 10, \"max_delay\": 3}}\n"
}' > large.json

code=0
"$PROGRAM" large.json > out || code=$?
[ "$code" = 1 ]

cat > expected <<END
Passed ($((tests - tests / 100)))
App failures ($((tests / 100)))
Device faults ($((phones / 50)))
END
grep '^[A-Z].*)$' out | diff expected -

# With probation, the findings are the same even if the broken phones fail only every other time.
sed -e 's/"kind": "broken"/&, "pattern": "FP"/' \
  -e 's/"network"/"probation": {"strikes": 1, "rounds": 8}, &/' large.json > flaky.json

code=0
"$PROGRAM" flaky.json > out || code=$?
[ "$code" = 1 ]
grep '^[A-Z].*)$' out | diff expected -
grep -q 'failed round 2 of 8' out

# They're also the same if every phone's cable comes loose, at the start and again when it's busy.
awk -v phones="$phones" '
/"network"/ {
  for (i = 0; i < 2 * phones; i++) {
    from = i < phones ? 0 : 100 + i % 97
    printf ",{\"kind\": \"unplugged\", \"phone\": \"p%d\", ", i % phones
    printf "\"from\": %d, \"until\": %d}\n", from, from + 2
  }
  sub(/"network"/, "\"timing\": {\"blip\": 2}, &")
}
{ print }' large.json > loose.json

code=0
"$PROGRAM" loose.json --trace > out || code=$?
[ "$code" = 1 ]
grep '^[A-Z].*)$' out | diff expected -

# Every phone was idle at the start, so none is reset on that return.
[ "$(grep -c '^ *2  .* is plugged in' out)" = "$phones" ]
[ "$(grep -c '^ *2  rack resets' out)" = 0 ]
