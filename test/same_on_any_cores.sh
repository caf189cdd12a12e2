#!/bin/sh
# Checks that the built program, $PROGRAM, designs the same sets on any number of cores.
set -eu

for board in 5x5 6x6 triangle-5 hexagon-2; do
  "$PROGRAM" design "$board" --effort 50 > set
  for cores in 1 2 3; do
    STET_CORES=$cores "$PROGRAM" design "$board" --effort 50 | diff - set
  done
done
