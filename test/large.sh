#!/bin/sh
# Drills 50,000 systems, for which 100,000 tasks have to be running at once.
set -eu
. "$(dirname "$0")/helpers.sh"

print_plan -v count=50000 -v shape=flat -v startup=varied -v cutoff=1m -v shared=1 -v deadline=1h \
  -v shocks=1 -v shock_gap=30 -v shock_size=10000 > plan.json
"$PROGRAM" plan.json > account
expect_summary \
  'Functions: 24000 on time, 16000 late, 10000 down' \
  'Machines: 50000 at first, 40000 left, 40000 in use'
