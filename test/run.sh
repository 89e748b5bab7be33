#!/bin/sh
# Runs the built program, $PROGRAM, on the examples.
set -e
here=$(dirname "$0")

"$PROGRAM" "$here/../examples/fork.txt" --frames 0 > report
diff "$here/fork.report" report

"$PROGRAM" "$here/../examples/garden.txt" --svg film > report
[ "$(grep -c 'together, within 0 ms' report)" = 2 ]
grep -q '0 standing' film/frame-0004.svg

"$PROGRAM" "$here/../examples/timers.txt" > report
grep -q '^  near at 1500,700  waits 1169 ms  lets go at 3.007 s$' report

code=0
"$PROGRAM" "$here/../examples/fork.txt" > /dev/full 2> errors || code=$?
[ "$code" = 3 ]
grep -q 'output was lost' errors
