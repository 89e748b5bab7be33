#!/bin/sh
# Runs the built program, $PROGRAM, on the examples.
set -e
here=$(dirname "$0")

"$PROGRAM" "$here/../examples/fork.txt" --frames 0 > report
diff "$here/fork.report" report

code=0
"$PROGRAM" "$here/../examples/fork.txt" > /dev/full 2> errors || code=$?
[ "$code" = 3 ]
grep -q 'output was lost' errors
