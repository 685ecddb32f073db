# Prints a plan of `count` systems, with a function for each. Set these with -v:
#   shape    chain  Each system depends on the one before it.
#            tiers  There are ten, and each system depends on three in the tier below.
#   silent   Every system whose number is a multiple of this has its cutoff given up.
#   shocks   This many aftershocks take one machine each, a minute apart.
# Each system's cutoff takes a time of its own.

# Every awk draws the same numbers from this, unlike from rand().
function below(limit) {
  state = (state * 16807 + 1) % 2147483647
  return state % limit
}

function quoted(id) { return "\"s" id "\"" }

function dependencies(id,  width, first) {
  if (shape == "chain") return id ? quoted(id - 1) : ""
  width = count / 10
  first = (int(id / width) - 1) * width
  if (first < 0) return ""
  return quoted(first + below(width)) "," quoted(first + below(width)) "," quoted(first + below(width))
}

BEGIN {
  printf "{\"machines\": %d, \"systems\": [", count
  for (i = 0; i < count; i++) {
    printf "%s{\"name\": %s, \"machines\": 1, \"startup\": \"1m\", ", (i ? "," : ""), quoted(i)
    printf "\"cutoff\": \"%ds\", \"copy_age\": \"1m\", ", i + 1
    if (silent && i % silent == 0)
      printf "\"cutoff_faults\": [\"no_answer\", \"no_answer\", \"no_answer\"], "
    printf "\"depends_on\": [%s]}\n", dependencies(i)
  }
  printf "], \"functions\": ["
  for (i = 0; i < count; i++)
    printf "%s{\"name\": \"f%d\", \"needs\": [%s], \"deadline\": \"7d\"}\n", (i ? "," : ""), i, quoted(i)
  printf "], \"aftershocks\": ["
  for (i = 0; i < shocks; i++)
    printf "%s{\"at\": \"%dm\", \"machines_lost\": 1}\n", (i ? "," : ""), i + 1
  printf "]}"
}
