#!/bin/sh
# Lists the pairs of up to 150,001 requests under a limit on memory, in several orders.
set -e
mkdir -p tmp
stet build checks/pairs_memory.stet -o tmp/pairs_memory
tmp/pairs_memory
