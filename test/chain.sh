#!/bin/sh
# Drills a chain of 5,000 systems, each depending on the next, with a function for every tenth.
set -eu

awk -v count=5000 'BEGIN {
  printf "{\"machines\": %d, \"systems\": [", count
  for (i = 0; i < count; i++) {
    printf "%s{\"name\": \"s%d\", \"machines\": 1, \"startup\": \"1s\", \"cutoff\": \"1s\", ", (i ? "," : ""), i
    printf "\"copy_age\": \"1m\", \"depends_on\": [%s]}\n", (i + 1 < count ? "\"s" (i + 1) "\"" : "")
  }
  printf "], \"functions\": ["
  for (i = 0; i < count; i += 10)
    printf "%s{\"name\": \"f%d\", \"needs\": [\"s%d\"], \"deadline\": \"%ds\"}\n", (i ? "," : ""), i, i, count - 1
  printf "]}"
}' > plan.json

"$PROGRAM" --timeline plan.json > account
cat > expected <<'END'
Functions: 499 on time, 1 late, 0 down
Machines: 5000 at first, 5000 left, 5000 in use
END
head -n 2 account | diff expected -

# The late function's line has a cause, and then a step for each system.
echo '5001|f0: s4999 given machines at 0s|s4999 up at 1s|s0 up at 1h23m20s' > expected
awk -F ', ' '/^f0: / { print NF "|" $1 "|" $2 "|" $NF }' account | diff expected -

# With every system warm, the whole chain opens in the instant that the cutoffs are confirmed.
sed 's/"copy_age"/"warm": true, &/' plan.json | "$PROGRAM" - > account
test "$(grep -c '^s[0-9]* *1 *0 *1s *1s *up$' account)" = 5000
