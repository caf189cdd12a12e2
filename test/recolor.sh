#!/bin/sh
# Runs the owner's examples of --recolor, and the largest set, through the built program, $PROGRAM.
# The examples that recolor nothing are in src/commands/recolor.tests.
set -eux

sets=$(dirname "$0")/sets

without_edges() { sed -E 's/ fill="#[0-9a-f]{6}"//g; s/ fill="#(111|fff)">[A-Z]+</></g' "$1"; }
letters() { grep -oE '>[A-Z]+</text></g>' "$1" | cut -d '<' -f 1 | tr -d '>'; }

# Takes a list and then a command, and compares that command's results with and without the list.
expect_recolored() {
  list=$1
  shift
  "$PROGRAM" "$@" --print usual.html > usual
  "$PROGRAM" "$@" --recolor "$list" --print box.html > output
  cmp usual output
  [ "$(without_edges box.html | cksum)" = "$(without_edges usual.html | cksum)" ]

  echo "$list" | tr , '\n' > pairs
  apply='NF == 2 { drawn[$1] = $2; next } { print ($1 in drawn ? drawn[$1] : $1) }'
  letters usual.html | awk -F = "$apply" pairs - > expected
  [ -s expected ]
  letters box.html | cmp - expected
}

expect_output() { [ "$(cksum < output)" = "$1" ]; }

expect_recolored H=R,K=M hints "$sets/6x6.txt"
expect_output '4127814963 643'

expect_recolored A=M design 3x3 --effort 5
expect_output '476311442 429'

expect_recolored A=B,B=A solve "$sets/4x4.txt"
expect_output '3669278075 391'

expect_recolored A=B,B=C,C=AB hints "$sets/hexagon-2.txt" --tries 300
expect_output '2097853295 228'

# Each color is drawn as the next, and the last as ZZZ.
"$PROGRAM" design 64x64 --effort 10 > largest
sed '1d; s/#.*//' largest | grep -oE '[A-Z]+' | sort -u > colors
expect_recolored "$({ sed 1d colors; echo ZZZ; } | paste -d = colors - | paste -sd , -)" solve largest
