#!/bin/sh
# Designs sets of a real size with the built program, $PROGRAM, and has solve repeat their reports.
set -eu

for board in 5x5 6x6 triangle-5 hexagon-2; do
  "$PROGRAM" design "$board" --effort 50 > set
  "$PROGRAM" solve set > report
  grep -q '^Unique: ' report
  sed -n 's/^# \{0,1\}//p' set | diff - report
done
