#!/bin/sh
# Checks the search on real vector instructions, both with AVX-512 (if there is any) and without.
set -e
mkdir -p tmp
stet build checks/search_answers.stet -o tmp/search_answers
tmp/search_answers
stet build checks/search_answers.stet --no-avx512 -o tmp/search_answers_narrow
tmp/search_answers_narrow
