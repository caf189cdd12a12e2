#!/bin/sh
# Designs, solves and prints a set for the largest board, with the built program, $PROGRAM.
set -eu

"$PROGRAM" design 64x64 --effort 10 > set
"$PROGRAM" solve set --print set.html > report
grep -q '^4,096 tiles ' report
grep -q '^Unique: ' report

# Each tile is drawn once on a sheet, once in the answer's overview and once in its parts.
[ "$(grep -c '<circle' set.html)" = 12288 ]
