#!/bin/sh
# Compares ten designs by the built program, $PROGRAM, with their checksums. One placement too many
# or too few in any search would change the totals, and most likely the set.
set -eu

while read -r board effort expected; do
  found=$("$PROGRAM" design "$board" --effort "$effort" 2>&1 | sed 's/ in [0-9.]* s\.$//' | cksum)
  [ "$found" = "$expected" ] || { echo "the design for $board has changed"; exit 1; }
done <<END
4x4 300 3178951483 686
5x5 300 2219978871 936
6x4 300 496812482 905
6x6 300 1316245980 1235
8x8 300 1218627075 1996
10x10 300 2621886163 3095
16x16 300 3810405435 9177
triangle-6 300 3058689925 1266
hexagon-2 300 2354484938 841
hexagon-3 300 1138462902 1643
END
