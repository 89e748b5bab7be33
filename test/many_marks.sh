#!/bin/sh
# Runs the built program, $PROGRAM, on finales with thousands of marks in all.
set -e

# Two lanes with 2,000 finales, of which every other one is beyond what spacing can do.
awk 'BEGIN {
  print "floor 700000 1000\ndepot 100,100"
  for (lane = 0; lane < 2; lane++) {
    x = 500
    y = 500 + 300 * lane
    print "start lane" lane " " x "," y
    for (i = 0; i < 2000; i++) print (x += lane && i % 2 ? 450 : 200) "," y " *mark" i
  }
}' > lanes
code=0
timeout 30 "$PROGRAM" lanes > report || code=$?
[ "$code" = 1 ]
[ "$(grep -c '^  \*mark' report)" = 2000 ]

# 10,000 runs that each end in two short stretches are together with no tolerance.
awk 'BEGIN {
  print "floor 200000 50000\ndepot 200,200\ntolerance 0"
  for (i = 0; i < 10000; i++) {
    x = 500 + 1900 * int(i / 100)
    y = 500 + 480 * (i % 100)
    printf "start run%d %d,%d %d,%d wait 9 %d,%d wait 9 %d,%d *all\n",
      i, x, y, x + 1500, y, x + 1520 + i % 41, y, x + 1580 + i % 37, y
  }
}' > tails
timeout 30 "$PROGRAM" tails > report
grep -q 'together, within 0 ms' report
