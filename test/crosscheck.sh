#!/bin/sh
# Checks the search on real vector instructions, both with AVX-512 (if there is any) and without.
set -e
mkdir -p tmp
stet build crosscheck/main.stet -o tmp/crosscheck
tmp/crosscheck
stet build crosscheck/main.stet --no-avx512 -o tmp/crosscheck-narrow
tmp/crosscheck-narrow
