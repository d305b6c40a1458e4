#!/bin/sh
# Tests the built program, $PROGRAM. It runs in an empty folder.
set -e

"$PROGRAM" --help | grep -q usage

code=0
"$PROGRAM" missing.json --storm AL09 --time 2027-03-01T06:00:00Z --lat 20 --lon -60 \
  --cutoff 2999-01-01T00:00:00Z 2> err || code=$?
test "$code" = 2
grep -q 'no such file or folder' err
