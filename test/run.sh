#!/bin/sh
# Runs the built program, $PROGRAM, and its C module on the sample in jobs.csv.
set -eu
here=$(dirname "$0")

code=0
"$PROGRAM" "$here/jobs.csv" > out || code=$?
test "$code" = 1
diff "$here/jobs.out" out

# A report that couldn't be written mustn't pass for a verdict.
code=0
"$PROGRAM" "$here/jobs.csv" > /dev/full 2> err || code=$?
test "$code" = 3
grep -q 'the output is incomplete' err
