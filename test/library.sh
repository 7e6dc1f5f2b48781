#!/bin/sh
# Adds the library to another project, as a user would, and calls it from there.
set -eu

library=$(cd "$(dirname "$0")/.." && pwd)
work=$(mktemp -d)
trap 'rm -rf "$work"' EXIT
cd "$work"

stet new caller tool empty
cd caller
stet add "$library" shop/pcb_quote

# The caller is the program in README.md.
sed -n '/^```stet$/,/^```$/p' "$library/README.md" | grep -v '^```' > src/main.stet
cp "$library/examples/job.json" "$library/examples/factory.json" .
stet needs --fix
stet run > quotes
diff quotes - <<'END'
5 boards: 629.59, of which 453.75 is one-time
20 boards: 717.89, of which 453.75 is one-time
250 boards: 2891.15, of which 583.75 is one-time
END
