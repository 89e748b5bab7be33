#!/bin/sh
# Runs the built program, $PROGRAM, on about a million dominoes, the largest floor and a record attempt.
set -e

# A comb of 250 teeth, each nearly 100 m long, whose tips all fall together.
awk 'BEGIN {
  print "floor 100000 100000\ndepot 200,200\nhopper 1000\nstart spine0 1000,600 1000,900"
  for (i = 0; i < 250; i++) {
    y = 900 + 380 * i
    printf "branch tooth%d from spine%d 1400,%d %d,%d *tips\n", i, i, y + 250, 99000 - 100 * i, y + 250
    printf "branch spine%d from spine%d 1000,%d 1000,%d\n", i + 1, i, y + 280, y + 380
  }
}' > comb
"$PROGRAM" comb > report
grep -q 'together, within 0 ms' report
grep -q 'Took \(99[0-9],[0-9]*\) dominoes from the supply, and laid \1\.' report

"$PROGRAM" > report <<END
floor 1000000 1000000
depot 999900,200
hopper 5000
start diagonal 1000,1000 999800,999800 *corners
start edge 500,1000 500,999900 *corners
END
grep -q 'together, within 0 ms' report

# The checksum is of what the plain version writes.
awk -f "$(dirname "$0")/record.awk" > record
"$PROGRAM" record > report
STET_CORES=1 "$PROGRAM" record | cmp - report
[ "$(cksum < report)" = '2625264580 983935' ]

# Parking in the middle of one of its spirals changes only the cart's line.
(cat record; echo 'park 53000,5500') | timeout 10 "$PROGRAM" > parked
grep -q ', and parked at 53000,5500\.$' parked
[ "$(grep -v '^The cart drove' parked | cksum)" = "$(grep -v '^The cart drove' report | cksum)" ]

# On the largest floor, the cart parks behind a run that leaves a gap at the wall, but not behind
# one that doesn't.
fence() {
  printf 'floor 1000000 1000000\ndepot 200,999000\nhopper 100000\npark 999900,200\n'
  echo "start fence 500000,60 $1"
}
fence 500000,999000 | timeout 10 "$PROGRAM" > report
grep -q ', and parked at 999900,200\.$' report
code=0
fence 500000,999940 | timeout 10 "$PROGRAM" 2> errors || code=$?
[ "$code" = 2 ]
grep -q "can't get to the parking spot" errors

# A heap of runs in one place is refused for the first of them that has no room.
awk 'BEGIN {
  print "floor 10000 2000\ndepot 100,100"
  for (i = 0; i < 2000; i++) print "start run" i " 500,1000 9000,1000"
}' > heap
code=0
"$PROGRAM" heap 2> errors || code=$?
[ "$code" = 2 ]
grep -q 'line 4: run1 runs into run0 at 500,1000' errors

# Two lanes with 2,000 finales, of which every other one is beyond what spacing can do.
awk 'BEGIN {
  print "floor 700000 1000\ndepot 100,100"
  for (lane = 0; lane < 2; lane++) {
    x = 500
    y = 500 + 300 * lane
    print "start lane" lane " " x "," y
    for (i = 0; i < 2000; i++) print (x += lane && i % 2 ? 450 : 200) "," y " *mark" i
  }
}' > lanes
code=0
timeout 30 "$PROGRAM" lanes > report || code=$?
[ "$code" = 1 ]
[ "$(grep -c '^  \*mark' report)" = 2000 ]

# A run with 30,000 timers that wait for a minute each, whether that's fixed or the least they can.
for wait in 60000 59999..60000; do
  awk -v wait="$wait" 'BEGIN {
    print "floor 1000000 1000\ndepot 100,100\nstart slow 500,500"
    for (i = 1; i <= 30000; i++) print 500 + 33 * i ",500 wait " wait
  }' > timers
  timeout 10 "$PROGRAM" timers > report
  [ "$(grep -c "waits ${wait%..*} ms  lets go at" report)" = 30000 ]
done

# Late starts bring 10,000 runs of very different lengths together. A few miss their times by a
# millisecond or so, and with no tolerance, the timers have to make up for that too.
awk 'BEGIN {
  print "floor 1000000 20000\ndepot 100,100\nhopper 1000\ntolerance 0"
  for (i = 0; i < 10000; i++) {
    x = 500 + 2000 * (i % 400)
    y = 500 + 400 * int(i / 400)
    print "start run" i " " x "," y " wait 0..60000 " x + 500 + i * 7 % 1200 "," y " *all"
  }
}' > starts
timeout 30 "$PROGRAM" starts > report
grep -q 'together, within 0 ms' report

# A spiral of 150 turns is laid from the inside out, and as soon from one corner as from another.
for depot in 91800,200 200,200; do
  awk -v depot="$depot" 'BEGIN {
    print "floor 92000 92000\ndepot " depot "\nhopper 60\nstart s"
    for (angle = 0; angle < 150 * 6.2832; angle += 150 / radius) {
      radius = 200 + 300 * angle / 6.2832
      printf "%d,%d\n", 46000 + radius * cos(angle), 46000 + radius * sin(angle)
    }
  }' > spiral
  timeout 10 "$PROGRAM" spiral > report
  grep -q '  s  1,009,737 dominoes from 46200,46000 to ' report
done

# 10,000 runs that each end in two short stretches are together with no tolerance.
awk 'BEGIN {
  print "floor 200000 50000\ndepot 200,200\ntolerance 0"
  for (i = 0; i < 10000; i++) {
    x = 500 + 1900 * int(i / 100)
    y = 500 + 480 * (i % 100)
    printf "start run%d %d,%d %d,%d wait 9 %d,%d wait 9 %d,%d *all\n",
      i, x, y, x + 1500, y, x + 1520 + i % 41, y, x + 1580 + i % 37, y
  }
}' > tails
timeout 30 "$PROGRAM" tails > report
grep -q 'together, within 0 ms' report
