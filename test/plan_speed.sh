#!/bin/sh
# Plans batches whose windows overlap, and fails if one is slow or its answers have changed. The expected
# answers came from a build that always laid a batch out by time. One core gives steadier times.
set -e
mkdir -p tmp
stet build checks/plan_speed.stet -o tmp/plan_speed
STET_CORES=1 tmp/plan_speed >tmp/plan_speed.out
diff test/plan_speed.expected tmp/plan_speed.out
