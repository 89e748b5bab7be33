#!/bin/sh
# Runs the built program, $PROGRAM, on generated drawings that are large enough for threads, and
# checks that the number of cores makes no difference.
set -e

# A show may have a flaw, which is exit code 1. A refusal or a panic is a failure.
perform() {
  STET_CORES=$1 "$PROGRAM" drawing > "report$1" || [ $? = 1 ]
}

for seed in 1 2 3 4 5 6 7 8 9 10 11 12; do
  echo "seed $seed"
  awk -v seed="$seed" -f "$(dirname "$0")/festival.awk" > drawing
  perform 1

  # The crew has threads from 4,096 dominoes, and the inspection has bands from 65,536.
  least=$((seed % 4 == 0 ? 4096 : 65536))
  [ "$(sed -n 's/^Took .* and laid \(.*\)\.$/\1/p' report1 | tr -d ,)" -ge "$least" ]
  for cores in 2 3 8; do
    perform "$cores"
    cmp report1 "report$cores"
  done
done
