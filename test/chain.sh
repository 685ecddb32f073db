#!/bin/sh
# Drills a chain of 5,000 systems, each depending on the next, with a function for every tenth.
set -eu
. "$(dirname "$0")/helpers.sh"

print_chain() {
  print_plan -v count=5000 -v shape=backward -v startup=1s -v cutoff=1s \
    -v spacing=10 -v deadline=4999s "$@"
}

print_chain > plan.json
"$PROGRAM" --timeline plan.json > account
expect_summary \
  'Functions: 499 on time, 1 late, 0 down' \
  'Machines: 5000 at first, 5000 left, 5000 in use'

# The late function's line has a cause, and then a step for each system.
echo '5001|f0: s4999 given machines at 0s|s4999 up at 1s|s0 up at 1h23m20s' > expected
awk -F ', ' '/^f0: / { print NF "|" $1 "|" $2 "|" $NF }' account | diff expected -

# With every system warm, the whole chain opens in the instant that the cutoffs are confirmed.
print_chain -v warm=1 | "$PROGRAM" - > account
test "$(grep -c '^s[0-9]* *1 *0 *1s *1s *up$' account)" = 5000
