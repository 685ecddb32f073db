#!/bin/sh
# Tests the output and exit codes of the built program, $PROGRAM. It runs in an empty folder.
set -eu

# Runs a command, saves what it prints in the files out and err, and checks its exit code.
expect_exit() {
  expected_code=$1
  shift
  code=0
  "$@" > out 2> err || code=$?
  if [ "$code" != "$expected_code" ]; then
    echo "$*: expected exit code $expected_code, but got $code: $(cat err)"
    exit 1
  fi
}

expect_text() {
  grep -qF -- "$2" "$1" || { echo "expected '$2' in $1, but got: $(cat "$1")"; exit 1; }
}

cat > plan.json <<'PLAN'
{"machines": 2,
 "systems": [{"name": "ledger", "machines": 2, "startup": "10m", "cutoff": "8m", "copy_age": "1m",
              "cutoff_faults": ["no_answer"]}],
 "functions": [{"name": "Cash", "needs": ["ledger"], "deadline": "15m"}]}
PLAN
expect_exit 0 "$PROGRAM" plan.json
expect_text out '1  Cash      1m late  15m       1m         16m       17m'
expect_text out 'ledger  2         1               16m               16m            up'

expect_exit 2 "$PROGRAM" missing
expect_text err 'no such file or folder'

expect_exit 0 "$PROGRAM" --help
expect_text out usage
