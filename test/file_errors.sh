#!/bin/sh
# Checks the exit codes for a file that's missing, and for output that can't be written.
. "$(dirname "$0")/helpers.sh"

job 0 > job.json

exits_with 2 job.json missing.json
grep -q 'missing.json: no such file or folder' errors

if [ -c /dev/full ]; then
  exits_with 3 job.json factory.json > /dev/full
  grep -q 'output was lost' errors
fi
