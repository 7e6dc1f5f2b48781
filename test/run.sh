#!/bin/sh
# Runs the built program, $PROGRAM, on a far larger job than a real board has.
set -eu

work=$(mktemp -d)
trap 'rm -rf "$work"' EXIT
cd "$work"

cat > factory.json <<'END'
{
  "fabrication": {
    "panels": { "only": { "width": 112, "height": 112, "border": 5, "gap": 2 } },
    "classes": {
      "only": {
        "smallest": { "trace": 0.15, "spacing": 0.15, "drill": 0.3 },
        "prices": [{ "layers": 2, "panel": "only", "tooling": 20, "per_panel": 10 }]
      }
    }
  },
  "assembly": {
    "stencil": 10, "surface_setup": 25, "through_hole_setup": 15,
    "packages": {
      "0402": { "mount": "surface", "per_joint": 0.001, "spare_percent": 1, "minimum_spares": 5 }
    },
    "packagings": { "tape": { "loading": 1 } }
  }
}
END

awk 'BEGIN {
  print "{\"board\": {\"size\": {\"width\": 50, \"height\": 50}, \"layers\": 2,"
  print "\"smallest\": {\"trace\": 0.2, \"spacing\": 0.2, \"drill\": 0.3}},"
  print "\"quantities\": [5, 1000000], \"parts\": {"
  for (i = 1; i <= 50000; i++) {
    printf "%s\"R%d\": {\"package\": \"0402\", \"pins\": 2, \"top\": 1, ", (i > 1 ? "," : ""), i
    print "\"offers\": [{\"packaging\": \"tape\", \"each\": 0.01, \"minimum\": 100}]}"
  }
  print "}}"
}' > job.json

# Both runs pay 55 for tooling, a stencil and a setup, and 50,000 for loading. Five boards add 20
# for panels, 50,000 for parts and 500 for joints. A million add 2,500,000, 505,000,000 and
# 100,000,000.
"$PROGRAM" job.json factory.json > report
grep -Eq '^Total +100,575\.00 +607,550,055\.00$' report
test "$(grep -Ec ' tape +(90 tape|0)$' report)" = 100000

"$PROGRAM" job.json factory.json --json > quotes
grep -q '"total": 607550055.00' quotes

# With what the five boards leave, five more pay only for the setup, loading, panels and joints. A
# million save the tooling and the stencil, but 90 of a part aren't worth a second loading.
awk '/"after"/ { print "\"have\": {"; on = 1; next } on && /^  }/ { exit } on' quotes > have
{ sed '$d' job.json; echo '},'; cat have; echo '}'; } > again.json
"$PROGRAM" again.json factory.json > report
grep -Eq '^Total +50,545\.00 +607,550,025\.00$' report
test "$(grep -c ' 80 tape$' report) $(grep -c ' 90 tape$' report)" = "50000 50000"

# Those parts save five boards 50,000, so they're worth a fee of a cent less, and not a cent more.
sed 's/"stencil"/"handling": 49999.99, &/' factory.json > fee.json
"$PROGRAM" again.json fee.json > report
grep -Eq '^  Handling my parts +49,999\.99 +0\.00$' report
grep -Eq '^Total +100,544\.99 +607,550,025\.00$' report

sed 's/"stencil"/"handling": 50000.01, &/' factory.json > fee.json
"$PROGRAM" again.json fee.json > report
grep -Eq '^Total +100,545\.00 +607,550,025\.00$' report
tail -1 report | grep -Fq "For a run of 5, don't send my parts: they'd save 50,000.00,"

# The last of those parts is named if it isn't on the parts list.
sed 's/"R50000": {$/"R50001": {/' again.json > bad.json
code=0
"$PROGRAM" bad.json factory.json 2> errors || code=$?
test "$code" = 2
grep -q 'bad.json: have: part "R50001": line .*t on the parts list' errors

# A board with no parts has no table of purchases.
{ head -3 job.json; echo '}}'; } > bare.json
"$PROGRAM" bare.json factory.json > report
tail -1 report | grep -Eq '^  of which one-time +4\.00 +0\.00$'

code=0
"$PROGRAM" job.json missing.json 2> errors || code=$?
test "$code" = 2
grep -q 'missing.json: no such file or folder' errors

# A mistake in the last of the parts gives that part's name.
sed '/"R50000"/s/"pins": 2/"pins": 0/' job.json > bad.json
code=0
"$PROGRAM" bad.json factory.json 2> errors || code=$?
test "$code" = 2
grep -Fq 'bad.json: part "R50000", field "pins": line 50003: must be at least 1' errors

# A class can have 200,000 prices, and a second one among them is found.
with_prices() {
  awk -v last="$1" '/"prices"/ {
    print "\"prices\": ["
    row = "{\"layers\": %d, \"panel\": \"only\", \"tooling\": 20, \"per_panel\": 10}%s\n"
    for (i = 1; i < 200000; i++) printf row, i, ","
    printf row, last, "]"
    next
  } { print }' factory.json > long.json
}

with_prices 200000
"$PROGRAM" bare.json long.json | diff - report

with_prices 7
code=0
"$PROGRAM" bare.json long.json 2> errors || code=$?
test "$code" = 2
grep -q 'class "only", field "prices.199999.".* second price for 7 layers on the panel "only"' errors

# Of 50,000 panels at the same price, each has its tooling and a bottom stencil, and only the last
# has the top stencil that this job needs.
repeat() { awk -v row="$1" 'BEGIN { for (i = 1; i <= 50000; i++) printf row ",\n", i }'; }
repeat '"P%d": {"width": 112, "height": 112, "border": 5, "gap": 2}' > panels
repeat '{"layers": 2, "panel": "P%d", "tooling": 20, "per_panel": 10}' > prices
awk '{ sub(/"panels": .|"prices": ./, "&\n"); print }' factory.json |
  sed -e '/"panels"/r panels' -e '/"prices"/r prices' > wide.json
{
  head -4 job.json
  echo '}, "have": {"tooling": ['
  repeat '{"class": "only", "panel": "P%d", "layers": 2}'
  echo '{"class": "only", "panel": "only", "layers": 4}], "stencils": ['
  repeat '{"side": "bottom", "panel": "P%d"}'
  echo '{"side": "top", "panel": "P50000"}]}}'
} > stocked.json
"$PROGRAM" stocked.json wide.json > report
grep -Eq '^  Panel +P50000 +P50000$' report
grep -Eq '^Total +47\.01 +2,512,126\.00$' report

# Output that can't be written exits with 3.
if [ -c /dev/full ]; then
  code=0
  "$PROGRAM" bare.json factory.json > /dev/full 2> errors || code=$?
  test "$code" = 3
  grep -q 'output was lost' errors
fi
