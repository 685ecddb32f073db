# What the scripts that drill large plans share. They load it, and it isn't a test itself.

# Takes settings for plan.awk.
print_plan() { awk "$@" -f "$(dirname "$0")/plan.awk"; }

# Takes a limit in seconds of processor time, and then settings for plan.awk. It leaves what the
# drill prints in the file account.
drill_within() {
  seconds=$1
  shift
  print_plan "$@" > plan.json
  (ulimit -t "$seconds"; "$PROGRAM" plan.json > account) || {
    echo "$*: failed, or took over $seconds s"
    exit 1
  }
}

# Takes the lines that the file account should begin with.
expect_summary() {
  printf '%s\n' "$@" > expected
  head -n $# account | diff expected -
}
