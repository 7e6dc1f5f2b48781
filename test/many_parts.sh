#!/bin/sh
# Quotes a board with 50,000 parts, which is far more than a real one has.
. "$(dirname "$0")/helpers.sh"

job 50000 > job.json

# Both runs pay 55 for tooling, a stencil and a setup, and 50,000 for loading. Five boards add 20
# for panels, 50,000 for parts and 500 for joints. A million add 2,500,000, 505,000,000 and
# 100,000,000.
"$PROGRAM" job.json factory.json > report
grep -Eq '^Total +100,575\.00 +607,550,055\.00$' report
test "$(grep -Ec ' tape +(90 tape|0)$' report)" = 100000

"$PROGRAM" job.json factory.json --json > quotes
grep -q '"total": 607550055.00' quotes
