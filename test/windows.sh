#!/bin/sh
# Plans batches whose windows overlap, and fails if one is slow or its answers have changed. The expected
# answers came from a build that always laid a batch out by time. One core gives steadier times.
set -e
mkdir -p tmp
stet build bench/windows.stet -o tmp/windows
STET_CORES=1 tmp/windows >tmp/windows.out
diff test/windows.expected tmp/windows.out
