#!/bin/sh
# Runs the built program, $PROGRAM, on the record attempt that record.awk draws.
set -e

# The checksum is of what the plain version writes.
awk -f "$(dirname "$0")/record.awk" > record
"$PROGRAM" record > report
STET_CORES=1 "$PROGRAM" record | cmp - report
[ "$(cksum < report)" = '2625264580 983935' ]

# Parking in the middle of one of its spirals changes only the cart's line.
(cat record; echo 'park 53000,5500') | timeout 10 "$PROGRAM" > parked
grep -q ', and parked at 53000,5500\.$' parked
[ "$(grep -v '^The cart drove' parked | cksum)" = "$(grep -v '^The cart drove' report | cksum)" ]
