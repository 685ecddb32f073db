#!/bin/sh
# However often a plan's functions are chosen again, and however much each choice changes, its drill
# should cost about as much as that of a chain with no setbacks.
set -eu
. "$(dirname "$0")/helpers.sh"

count=2000

# The limit is the time of five such drills, so that it suits any machine.
print_plan -v count=$count -v shape=chain > plan.json
began=$(date +%s)
for _ in 1 2 3 4 5; do "$PROGRAM" plan.json > account; done
limit=$(($(date +%s) - began + 1))

for shape in chain tiers fan; do
  for order in forward reversed shuffled; do
    set -- -v count=$count -v shape=$shape -v priority=$order
    drill_within $limit "$@" -v shocks=2000
    drill_within $limit "$@" -v silent=1 -v cutoffs=shuffled

    # In a fan, this leaves room for one function at a time.
    drill_within $limit "$@" -v silent=1 -v cutoffs=reversed -v short=999
  done
done
