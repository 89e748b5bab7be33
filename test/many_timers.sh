#!/bin/sh
# Runs the built program, $PROGRAM, on drawings with thousands of timers.
set -e

# A run with 30,000 timers that wait for a minute each, whether that's fixed or the least they can.
for wait in 60000 59999..60000; do
  awk -v wait="$wait" 'BEGIN {
    print "floor 1000000 1000\ndepot 100,100\nstart slow 500,500"
    for (i = 1; i <= 30000; i++) print 500 + 33 * i ",500 wait " wait
  }' > timers
  timeout 10 "$PROGRAM" timers > report
  [ "$(grep -c "waits ${wait%..*} ms  lets go at" report)" = 30000 ]
done

# Late starts bring 10,000 runs of very different lengths together. A few miss their times by a
# millisecond or so, and with no tolerance, the timers have to make up for that too.
awk 'BEGIN {
  print "floor 1000000 20000\ndepot 100,100\nhopper 1000\ntolerance 0"
  for (i = 0; i < 10000; i++) {
    x = 500 + 2000 * (i % 400)
    y = 500 + 400 * int(i / 400)
    print "start run" i " " x "," y " wait 0..60000 " x + 500 + i * 7 % 1200 "," y " *all"
  }
}' > starts
timeout 30 "$PROGRAM" starts > report
grep -q 'together, within 0 ms' report
