#!/bin/sh
# Gives a class 200,000 prices, and checks that a second one among them is found.
. "$(dirname "$0")/helpers.sh"

# Prints the factory with a price for each count of layers up to 199,999, and then one for $1.
factory_ending_with() {
  awk -v last="$1" '/"prices"/ {
    print "\"prices\": ["
    row = "{\"layers\": %d, \"panel\": \"only\", \"tooling\": 20, \"per_panel\": 10}%s\n"
    for (i = 1; i < 200000; i++) printf row, i, ","
    printf row, last, "]"
    next
  } { print }' factory.json
}

job 0 > job.json
"$PROGRAM" job.json factory.json > report

factory_ending_with 200000 > long.json
"$PROGRAM" job.json long.json | diff - report

factory_ending_with 7 > repeated.json
exits_with 2 job.json repeated.json
grep -q 'class "only", field "prices.199999.".* second price for 7 layers on the panel "only"' errors
