#!/bin/sh
# Runs the built program, $PROGRAM, on drawings of about a million dominoes.
set -e

# A comb of 250 teeth, each nearly 100 m long, whose tips all fall together.
awk 'BEGIN {
  print "floor 100000 100000\ndepot 200,200\nhopper 1000\nstart spine0 1000,600 1000,900"
  for (i = 0; i < 250; i++) {
    y = 900 + 380 * i
    printf "branch tooth%d from spine%d 1400,%d %d,%d *tips\n", i, i, y + 250, 99000 - 100 * i, y + 250
    printf "branch spine%d from spine%d 1000,%d 1000,%d\n", i + 1, i, y + 280, y + 380
  }
}' > comb
"$PROGRAM" comb > report
grep -q 'together, within 0 ms' report
grep -q 'Took \(99[0-9],[0-9]*\) dominoes from the supply, and laid \1\.' report

# A spiral of 150 turns is laid from the inside out, and as soon from one corner as from another.
for depot in 91800,200 200,200; do
  awk -v depot="$depot" 'BEGIN {
    print "floor 92000 92000\ndepot " depot "\nhopper 60\nstart s"
    for (angle = 0; angle < 150 * 6.2832; angle += 150 / radius) {
      radius = 200 + 300 * angle / 6.2832
      printf "%d,%d\n", 46000 + radius * cos(angle), 46000 + radius * sin(angle)
    }
  }' > spiral
  timeout 10 "$PROGRAM" spiral > report
  grep -q '  s  1,009,737 dominoes from 46200,46000 to ' report
done

# A heap of runs in one place is refused for the first of them that has no room.
awk 'BEGIN {
  print "floor 10000 2000\ndepot 100,100"
  for (i = 0; i < 2000; i++) print "start run" i " 500,1000 9000,1000"
}' > heap
code=0
"$PROGRAM" heap 2> errors || code=$?
[ "$code" = 2 ]
grep -q 'line 4: run1 runs into run0 at 500,1000' errors
