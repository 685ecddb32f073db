#!/bin/sh
# However often a plan's functions are chosen again, and however much each choice changes, its drill
# should cost about as much as that of a chain with no setbacks.
set -eu

write_plan() { awk -v count=2000 "$@" -f "$(dirname "$0")/plan.awk" > plan.json; }

# The limit is the time of five such drills, so that it suits any machine.
write_plan -v shape=chain
began=$(date +%s)
for _ in 1 2 3 4 5; do "$PROGRAM" plan.json > account; done
limit=$(($(date +%s) - began + 1))

drill() {
  write_plan "$@"
  (ulimit -t $limit; "$PROGRAM" plan.json > account) || {
    echo "$*: failed, or took over $limit s"
    exit 1
  }
}

for shape in chain tiers fan; do
  for order in forward reversed shuffled; do
    set -- -v shape=$shape -v priority=$order
    drill "$@" -v shocks=2000
    drill "$@" -v silent=1 -v cutoffs=shuffled

    # In a fan, this leaves room for one function at a time.
    drill "$@" -v silent=1 -v cutoffs=reversed -v short=999
  done
done
