#!/bin/sh
# Drills 50,000 systems, for which 100,000 tasks have to be running at once.
set -eu

awk -v count=50000 'BEGIN {
  printf "{\"machines\": %d, \"systems\": [", count
  for (i = 0; i < count; i++)
    printf "%s{\"name\": \"s%d\", \"machines\": 1, \"startup\": \"%dm\", \"cutoff\": \"1m\", \"copy_age\": \"1m\"}\n",
      (i ? "," : ""), i, i % 100 + 1
  printf "], \"functions\": ["
  for (i = 0; i < count; i++)
    printf "%s{\"name\": \"f%d\", \"needs\": [\"s0\", \"s%d\"], \"deadline\": \"1h\"}\n",
      (i ? "," : ""), i, i
  printf "], \"aftershocks\": [{\"at\": \"30m\", \"machines_lost\": 10000}]}"
}' > plan.json

"$PROGRAM" plan.json > account
cat > expected <<'END'
Functions: 24000 on time, 16000 late, 10000 down
Machines: 50000 at first, 40000 left, 40000 in use
END
head -n 2 account | diff expected -
