#!/bin/sh
# Checks that the last of 50,000 parts is named if it has a mistake.
. "$(dirname "$0")/helpers.sh"

job 50000 | sed '/"R50000"/s/"pins": 2/"pins": 0/' > no_pins.json
exits_with 2 no_pins.json factory.json
grep -Fq 'no_pins.json: part "R50000", field "pins": line 50003: must be at least 1' errors

reorder 50000 | sed 's/"R50000": {$/"R50001": {/' > stray_lot.json
exits_with 2 stray_lot.json factory.json
grep -q 'stray_lot.json: have: part "R50001": line .*t on the parts list' errors
