#!/bin/sh
# Chooses among 50,000 panels at the same price, for a customer with tooling for each.
. "$(dirname "$0")/helpers.sh"

repeat() { awk -v row="$1" 'BEGIN { for (i = 1; i <= 50000; i++) printf row ",\n", i }'; }

repeat '"P%d": {"width": 112, "height": 112, "border": 5, "gap": 2}' > panels
repeat '{"layers": 2, "panel": "P%d", "tooling": 20, "per_panel": 10}' > prices
awk '{ sub(/"panels": .|"prices": ./, "&\n"); print }' factory.json |
  sed -e '/"panels"/r panels' -e '/"prices"/r prices' > wide.json

# Each panel has a bottom stencil too, but only the last has the top one that this job needs.
{
  echo '{"tooling": ['
  repeat '{"class": "only", "panel": "P%d", "layers": 2}'
  echo '{"class": "only", "panel": "only", "layers": 4}], "stencils": ['
  repeat '{"side": "bottom", "panel": "P%d"}'
  echo '{"side": "top", "panel": "P50000"}]}'
} | job 1 having > job.json

"$PROGRAM" job.json wide.json > report
grep -Eq '^  Panel +P50000 +P50000$' report
grep -Eq '^Total +47\.01 +2,512,126\.00$' report
