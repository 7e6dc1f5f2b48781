# The scripts that run the built program, $PROGRAM, begin by reading this. It moves to a folder of
# their own, and writes factory.json there.
set -eu

work=$(mktemp -d)
trap 'rm -rf "$work"' EXIT
cd "$work"

cat > factory.json <<'END'
{
  "fabrication": {
    "panels": { "only": { "width": 112, "height": 112, "border": 5, "gap": 2 } },
    "classes": {
      "only": {
        "smallest": { "trace": 0.15, "spacing": 0.15, "drill": 0.3 },
        "prices": [{ "layers": 2, "panel": "only", "tooling": 20, "per_panel": 10 }]
      }
    }
  },
  "assembly": {
    "stencil": 10, "surface_setup": 25, "through_hole_setup": 15,
    "packages": {
      "0402": { "mount": "surface", "per_joint": 0.001, "spare_percent": 1, "minimum_spares": 5 }
    },
    "packagings": { "tape": { "loading": 1 } }
  }
}
END

# Prints a job for 5 and 1,000,000 boards that have $1 resistors, each a part of its own. Standard
# input is the job's `have`, if $2 is "having".
job() {
  echo '{"board": {"size": {"width": 50, "height": 50}, "layers": 2,'
  echo '"smallest": {"trace": 0.2, "spacing": 0.2, "drill": 0.3}},'
  echo '"quantities": [5, 1000000], "parts": {'
  awk -v count="$1" 'BEGIN {
    for (i = 1; i <= count; i++) {
      printf "%s\"R%d\": {\"package\": \"0402\", \"pins\": 2, \"top\": 1, ", (i > 1 ? "," : ""), i
      print "\"offers\": [{\"packaging\": \"tape\", \"each\": 0.01, \"minimum\": 100}]}"
    }
  }'
  echo '}'
  if [ "${2:-}" = having ]; then echo ', "have":'; cat; fi
  echo '}'
}

# Prints that job again, starting from what its run of five boards leaves.
reorder() {
  job "$1" > first.json
  "$PROGRAM" first.json factory.json --json > first_quotes
  awk '/"after"/ { print "{"; on = 1; next } on && /^  }/ { exit } on' first_quotes |
    job "$1" having
}

# Runs the program on the files $2 and $3, and checks that it exits with $1. What it says is left in
# the file `errors`.
exits_with() {
  code=0
  "$PROGRAM" "$2" "$3" 2> errors || code=$?
  test "$code" = "$1"
}
