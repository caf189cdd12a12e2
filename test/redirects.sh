#!/bin/sh
# Checks that the built program, $PROGRAM, never saves a printout over a set, however the shell
# leads it there. It runs in an empty folder.
set -eu

"$PROGRAM" design 2x2 --effort 1 > original

while read -r command; do
  cp original set
  ln -sf set link
  status=0
  sh -c "$command" < /dev/null > /dev/null || status=$?
  [ "$status" = 2 ] && cmp set original || { echo "this wasn't refused: $command"; exit 1; }
done <<'END'
"$PROGRAM" solve --print set < set
"$PROGRAM" solve --print link < set
"$PROGRAM" solve link --print set
cat set | "$PROGRAM" solve --print set
"$PROGRAM" design 2x2 --effort 1 --print set > set
"$PROGRAM" design 2x2 --effort 1 --print link > set
"$PROGRAM" design 2x2 --effort 1 --print set >> set
END

# This file is empty before the search, but has the report by the time that it would be replaced.
status=0
"$PROGRAM" solve original --print report > report || status=$?
[ "$status" = 2 ]
"$PROGRAM" solve original | cmp - report

# A printout can still go down a pipe, and reading that to see how it begins would never end.
"$PROGRAM" solve original --print /dev/stdout | grep -c '<circle' | grep -qx 8
