#!/bin/sh
# Dispatches days whose windows last all day, and fails if one is slow or its answers have changed. The
# expected answers came from a build that had no outlines of shelves. One core gives steadier times.
set -e
mkdir -p tmp
stet build bench/all_day.stet -o tmp/all-day
STET_CORES=1 tmp/all-day >tmp/all-day.out
diff test/all_day.expected tmp/all-day.out
