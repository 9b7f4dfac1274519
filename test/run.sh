#!/bin/sh
# Tests the output and exit codes of the built program, $PROGRAM. It runs in an empty folder.
set -eu

code=0
echo 'noon a start v1' | "$PROGRAM" at 2027-01-05T12:00:00Z > out 2> err || code=$?
test "$code" = 1
test ! -s out
grep -q 'standard input:1: expected a time' err

"$PROGRAM" --help | grep -q usage
