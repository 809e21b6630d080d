#!/bin/sh
# Dispatches days whose windows last all day, and fails if one is slow or its answers have changed. The
# expected answers came from a build that had no outlines of shelves. One core gives steadier times.
set -e
mkdir -p tmp
stet build checks/dispatch_speed.stet -o tmp/dispatch_speed
STET_CORES=1 tmp/dispatch_speed >tmp/dispatch_speed.out
diff test/dispatch_speed.expected tmp/dispatch_speed.out
