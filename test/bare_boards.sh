#!/bin/sh
# Checks that the report of a board with no parts has no table of purchases.
. "$(dirname "$0")/helpers.sh"

job 0 > job.json
"$PROGRAM" job.json factory.json > report
tail -1 report | grep -Eq '^  of which one-time +4\.00 +0\.00$'
