#!/bin/sh
# Tests the output and exit codes of the built program, $PROGRAM. It runs in an empty folder.
set -eu

# Runs a command, saves what it prints in the files out and err, and checks its exit code.
expect_exit() {
  expected_code=$1
  shift
  code=0
  "$@" > out 2> err || code=$?
  if [ "$code" != "$expected_code" ]; then
    echo "$*: expected exit code $expected_code, but got $code: $(cat err)"
    exit 1
  fi
}

expect_text() {
  grep -qF -- "$2" "$1" || { echo "expected '$2' in $1, but got: $(cat "$1")"; exit 1; }
}

cat > rack.json <<'END'
{
  "hosts": ["ada", "bo"],
  "phones": [
    {"name": "px1", "model": "Pixel"},
    {"name": "px2", "model": "Pixel"},
    {"name": "fold", "model": "Fold"}
  ],
  "tests": [
    {"name": "login", "needs": [["Pixel"], ["Pixel"]]},
    {"name": "statement", "needs": [["Pixel"]]},
    {"name": "split screen", "needs": [["Fold"]]}
  ],
  "faults": [{"kind": "bug", "test": "statement"}, {"kind": "broken", "phone": "fold"}],
  "network": {"loss": 50, "repeats": 30, "max_delay": 5}
}
END

# The network's luck changes the timeline, and not the findings.
for seed in 1 2 3 4 5; do
  expect_exit 1 "$PROGRAM" rack.json --seed "$seed"
  expect_text out 'login [Pixel + Pixel]: passed'
  expect_text out 'App failures (1)'
  expect_text out 'fold (Fold): withdrawn'
  expect_text out 'Untested (1)'
  expect_text out 'FAILED: 1 of 3 combinations passed.'
done

expect_exit 2 "$PROGRAM" missing
expect_text err 'no such file or folder'

expect_exit 0 "$PROGRAM" --help
expect_text out usage
