#!/bin/sh
# Dispatches days of 100,000 requests to 2,000 cars on real vector instructions, both with AVX-512 (if
# there is any) and without. The expected answers came from a build that tried every gap for every trip.
# It had no price for detours, and these days do, which mustn't change anyone's car or time.
set -e
mkdir -p tmp
stet build checks/dispatch_answers.stet -o tmp/dispatch_answers
tmp/dispatch_answers >tmp/dispatch_answers.out
diff test/dispatch_answers.expected tmp/dispatch_answers.out
stet build checks/dispatch_answers.stet --no-avx512 -o tmp/dispatch_answers_narrow
tmp/dispatch_answers_narrow >tmp/dispatch_answers.out
diff test/dispatch_answers.expected tmp/dispatch_answers.out
