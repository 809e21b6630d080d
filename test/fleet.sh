#!/bin/sh
# Dispatches days of 100,000 requests to 2,000 cars on real vector instructions, both with AVX-512 (if
# there is any) and without. The expected answers came from a build that tried every gap for every trip.
# It had no price for detours, and these days do, which mustn't change anyone's car or time.
set -e
mkdir -p tmp
stet build bench/fleet.stet -o tmp/fleet
tmp/fleet >tmp/fleet.out
diff test/fleet.expected tmp/fleet.out
stet build bench/fleet.stet --no-avx512 -o tmp/fleet-narrow
tmp/fleet-narrow >tmp/fleet.out
diff test/fleet.expected tmp/fleet.out
