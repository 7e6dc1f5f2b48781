#!/bin/sh
# Quotes a reorder that has a lot of each of 50,000 parts, with a handling fee and without.
. "$(dirname "$0")/helpers.sh"

reorder 50000 > job.json

# With what the five boards leave, five more pay only for the setup, loading, panels and joints. A
# million save the tooling and the stencil, but 90 of a part aren't worth a second loading.
"$PROGRAM" job.json factory.json > report
grep -Eq '^Total +50,545\.00 +607,550,025\.00$' report
test "$(grep -c ' 80 tape$' report) $(grep -c ' 90 tape$' report)" = "50000 50000"

report_with_fee() {
  sed "s/\"stencil\"/\"handling\": $1, &/" factory.json > fee.json
  "$PROGRAM" job.json fee.json
}

# Those parts save five boards 50,000, so they're worth a fee of a cent less, and not a cent more.
report_with_fee 49999.99 > report
grep -Eq '^  Handling my parts +49,999\.99 +0\.00$' report
grep -Eq '^Total +100,544\.99 +607,550,025\.00$' report

report_with_fee 50000.01 > report
grep -Eq '^Total +100,545\.00 +607,550,025\.00$' report
tail -1 report | grep -Fq "For a run of 5, don't send my parts: they'd save 50,000.00,"
