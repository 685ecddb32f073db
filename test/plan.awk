# Prints a plan of `count` systems, with a function for each. Set these with -v:
#   shape     chain  Each system depends on the one before it.
#             tiers  There are ten, and each system depends on three in the tier below.
#             fan    Half of the systems form a chain, and the rest depend on its last.
#   priority  The order of the functions: "reversed", "shuffled", or else that of the systems.
#   cutoffs   The order in which the cutoffs end, likewise. No two end together.
#   short     The standby site has this many machines too few.
#   silent    Every system whose number is a multiple of this has its cutoff given up.
#   shocks    This many aftershocks take one machine each, a minute apart.

# Every awk draws the same numbers from this, unlike from rand().
function below(limit) {
  state = (state * 16807 + 1) % 2147483647
  return state % limit
}

function arrange(ids, order,  at, other) {
  for (at = 0; at < count; at++) {
    other = order == "shuffled" ? below(at + 1) : at
    ids[at] = ids[other]
    ids[other] = order == "reversed" ? count - 1 - at : at
  }
}

function quoted(id) { return "\"s" id "\"" }

function in_tier(tier) { return quoted(tier * count / 10 + below(count / 10)) }

function dependencies(id,  lower) {
  if (shape == "fan" && id >= count / 2) return quoted(count / 2 - 1)
  if (shape != "tiers") return id ? quoted(id - 1) : ""
  lower = int(id * 10 / count) - 1
  return lower < 0 ? "" : in_tier(lower) "," in_tier(lower) "," in_tier(lower)
}

BEGIN {
  arrange(needs, priority)
  arrange(turns, cutoffs)
  printf "{\"machines\": %d, \"systems\": [", count - short
  for (i = 0; i < count; i++) {
    printf "%s{\"name\": %s, \"machines\": 1, \"startup\": \"1m\", ", (i ? "," : ""), quoted(i)
    printf "\"cutoff\": \"%ds\", \"copy_age\": \"1m\", ", turns[i] + 1
    if (silent && i % silent == 0)
      printf "\"cutoff_faults\": [\"no_answer\", \"no_answer\", \"no_answer\"], "
    printf "\"depends_on\": [%s]}\n", dependencies(i)
  }
  printf "], \"functions\": ["
  for (i = 0; i < count; i++)
    printf "%s{\"name\": \"f%d\", \"needs\": [%s], \"deadline\": \"7d\"}\n",
      (i ? "," : ""), i, quoted(needs[i])
  printf "], \"aftershocks\": ["
  for (i = 0; i < shocks; i++)
    printf "%s{\"at\": \"%dm\", \"machines_lost\": 1}\n", (i ? "," : ""), i + 1
  printf "]}"
}
