#!/bin/sh
# Drills 5,000 systems whose functions are chosen again hundreds or thousands of times.
set -eu
. "$(dirname "$0")/helpers.sh"

limit=30

drill_within $limit -v count=5000 -v shape=chain -v silent=1
expect_summary 'Functions: 0 on time, 0 late, 5000 down'

drill_within $limit -v count=5000 -v shape=tiers -v silent=1
expect_summary 'Functions: 0 on time, 0 late, 5000 down'

drill_within $limit -v count=5000 -v shape=chain -v silent=10
expect_summary 'Functions: 0 on time, 0 late, 5000 down'

drill_within $limit -v count=5000 -v shape=chain -v shocks=1000
expect_summary 'Functions: 4000 on time, 0 late, 1000 down'
