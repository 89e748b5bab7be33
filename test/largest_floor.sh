#!/bin/sh
# Runs the built program, $PROGRAM, on a floor of a kilometer each way.
set -e

# A run along its diagonal and one along its edge fall together.
"$PROGRAM" > report <<END
floor 1000000 1000000
depot 999900,200
hopper 5000
start diagonal 1000,1000 999800,999800 *corners
start edge 500,1000 500,999900 *corners
END
grep -q 'together, within 0 ms' report

# The cart parks behind a run that leaves a gap at the wall, but not behind one that doesn't.
fence() {
  printf 'floor 1000000 1000000\ndepot 200,999000\nhopper 100000\npark 999900,200\n'
  echo "start fence 500000,60 $1"
}
fence 500000,999000 | timeout 10 "$PROGRAM" > report
grep -q ', and parked at 999900,200\.$' report
code=0
fence 500000,999940 | timeout 10 "$PROGRAM" 2> errors || code=$?
[ "$code" = 2 ]
grep -q "can't get to the parking spot" errors
