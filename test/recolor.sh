#!/bin/sh
# Runs the owner's examples of --recolor, and the largest set, through the built program, $PROGRAM.
# The examples that recolor nothing are in src/main.tests.
set -eux

without_edges() { sed -E 's/ fill="#[0-9a-f]{6}"//g; s/ fill="#(111|fff)">[A-Z]+</></g' "$1"; }
letters() { grep -oE '>[A-Z]+</text></g>' "$1" | cut -d '<' -f 1 | tr -d '>'; }

# Takes a list and then a command, and compares that command's results with and without the list.
expect_recolored() {
  list=$1
  shift
  "$PROGRAM" "$@" --print usual.html > usual
  "$PROGRAM" "$@" --recolor "$list" --print box.html > output
  cmp usual output
  [ "$(without_edges box.html | cksum)" = "$(without_edges usual.html | cksum)" ]

  echo "$list" | tr , '\n' > pairs
  apply='NF == 2 { drawn[$1] = $2; next } { print ($1 in drawn ? drawn[$1] : $1) }'
  letters usual.html | awk -F = "$apply" pairs - > expected
  [ -s expected ]
  letters box.html | cmp - expected
}

expect_output() { [ "$(cksum < output)" = "$1" ]; }

tr , '\n' > six <<END
board 6x6
A A C B, A A J C, A C H C, A E E I, A G B E, A H C G
A H I F, A H J J, A K C H, A K E G, B C B G, B D H G
B D K F, B F G E, B F J F, B G E J, B I C E, B J C E
B K F D, B K H F, C D H J, C F F H, C G E D, C H K H
C I I E, C J I I, C K I J, D D H I, D E E K, D G D G
D G D K, D H K I, E E I J, E G F G, E J J J, F J F K
END

expect_recolored H=R,K=M hints six
expect_output '4127814963 643'

expect_recolored A=M design 3x3 --effort 5
expect_output '476311442 429'

tr , '\n' > four <<END
board 4x4
A A G G, A B F C, A B F E, A C F D
A D E G, A E G D, B B D F, B B E C
B D C E, B E C D, B F C D, C D G F
C D G G, C G F G, D F D F, E E E F
END

expect_recolored A=B,B=A solve four
expect_output '3669278075 391'

tr , '\n' > hexagon <<END
board hexagon-2
A A J, A C G, A C I, A D F, A F K, B E C, B E G, B F I
B G G, B H D, B H J, C D K, C D K, C F D, C I K, D F I
D H K, E E I, E E J, E E K, G I J, G I J, H H H, I J J
END

expect_recolored A=B,B=C,C=AB hints hexagon --tries 300
expect_output '2097853295 228'

# Each color is drawn as the next, and the last as ZZZ.
"$PROGRAM" design 64x64 --effort 10 > largest
sed '1d; s/#.*//' largest | grep -oE '[A-Z]+' | sort -u > colors
expect_recolored "$({ sed 1d colors; echo ZZZ; } | paste -d = colors - | paste -sd , -)" solve largest
