#!/bin/sh
# Drills 5,000 systems whose functions are chosen again hundreds or thousands of times.
set -eu

# Takes the expected count of functions, and then settings for plan.awk.
drill() {
  echo "Functions: $1" > expected
  shift
  awk -v count=5000 "$@" -f "$(dirname "$0")/plan.awk" > plan.json
  (ulimit -t 30; "$PROGRAM" plan.json > account) || { echo "$*: failed, or took over 30 s"; exit 1; }
  head -n 1 account | diff expected -
}

drill '0 on time, 0 late, 5000 down' -v shape=chain -v silent=1
drill '0 on time, 0 late, 5000 down' -v shape=tiers -v silent=1
drill '0 on time, 0 late, 5000 down' -v shape=chain -v silent=10
drill '4000 on time, 0 late, 1000 down' -v shape=chain -v shocks=1000
