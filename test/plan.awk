# Prints a plan of `count` systems, which take one machine each. Set these with -v:
#   shape       flat      No system depends on another.
#               chain     Each system depends on the one before it.
#               backward  Each system depends on the one after it.
#               tiers     There are ten, and each system depends on three in the tier below.
#               fan       Half of the systems form a chain, and the rest depend on its last.
#   short       The standby site has this many machines too few.
#
#   startup     The time of every startup, 1m by default. If "varied", they go from 1m to 100m.
#   cutoff      The time of every cutoff attempt. By default, no two end together.
#   cutoffs     The order in which they then end: "reversed", "shuffled", or else the systems'.
#   silent      Every system whose number is a multiple of this has its cutoff given up.
#   warm        If 1, every system is warm.
#
#   spacing     There's a function for one system in this many, and by default for each.
#   priority    The order of the functions: "reversed", "shuffled", or else the systems'.
#   shared      If 1, every function needs the first system as well as its own.
#   deadline    The deadline of every function, 7d by default.
#
#   shocks      The number of aftershocks.
#   shock_gap   The minutes before each aftershock, 1 by default.
#   shock_size  The machines that each one takes, 1 by default.

# Every awk draws the same numbers from this, unlike from rand().
function below(limit) {
  state = (state * 16807 + 1) % 2147483647
  return state % limit
}

function arrange(ids, order,  at, other) {
  for (at = 0; at < count; at++) {
    other = order == "shuffled" ? below(at + 1) : at
    ids[at] = ids[other]
    ids[other] = order == "reversed" ? count - 1 - at : at
  }
}

function quoted(id) { return "\"s" id "\"" }

function in_tier(tier) { return quoted(tier * count / 10 + below(count / 10)) }

function dependencies(id,  lower) {
  if (shape == "flat") return ""
  if (shape == "backward") return id + 1 < count ? quoted(id + 1) : ""
  if (shape == "fan" && id >= count / 2) return quoted(count / 2 - 1)
  if (shape != "tiers") return id ? quoted(id - 1) : ""
  lower = int(id * 10 / count) - 1
  return lower < 0 ? "" : in_tier(lower) "," in_tier(lower) "," in_tier(lower)
}

function print_system(id) {
  printf "{\"name\": %s, \"machines\": 1, ", quoted(id)
  printf "\"startup\": \"%s\", ", (startup == "varied" ? (id % 100 + 1) "m" : startup)
  printf "\"cutoff\": \"%s\", \"copy_age\": \"1m\", ", (cutoff ? cutoff : (turns[id] + 1) "s")
  if (silent && id % silent == 0)
    printf "\"cutoff_faults\": [\"no_answer\", \"no_answer\", \"no_answer\"], "
  if (warm) printf "\"warm\": true, "
  printf "\"depends_on\": [%s]}\n", dependencies(id)
}

function print_function(number) {
  printf "{\"name\": \"f%d\", \"needs\": [%s%s], \"deadline\": \"%s\"}\n",
    number, (shared ? quoted(0) ", " : ""), quoted(needs[number]), deadline
}

BEGIN {
  if (!startup) startup = "1m"
  if (!spacing) spacing = 1
  if (!deadline) deadline = "7d"
  if (!shock_gap) shock_gap = 1
  if (!shock_size) shock_size = 1

  arrange(needs, priority)
  arrange(turns, cutoffs)
  printf "{\"machines\": %d, \"systems\": [", count - short
  for (i = 0; i < count; i++) {
    if (i) printf ","
    print_system(i)
  }
  printf "], \"functions\": ["
  for (i = 0; i < count; i += spacing) {
    if (i) printf ","
    print_function(i)
  }
  printf "], \"aftershocks\": ["
  for (i = 0; i < shocks; i++)
    printf "%s{\"at\": \"%dm\", \"machines_lost\": %d}\n",
      (i ? "," : ""), (i + 1) * shock_gap, shock_size
  printf "]}"
}
