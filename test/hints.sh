#!/bin/sh
# Runs the owner's larger examples of hints, and the largest set, through the built program,
# $PROGRAM. The small examples are in src/commands/hints.tests.
set -eux

sets=$(dirname "$0")/sets

# Takes the set's file and then the options. The expected output comes by standard input.
expect_hints() {
  input=$1
  shift
  "$PROGRAM" hints "$@" < "$input" > output
  diff - output
}

expect_tiles_drawn() { [ "$(grep -c '<circle' box.html)" = "$1" ]; }

expect_hints "$sets/6x6.txt" --print box.html <<END
36 tiles in 11 colors, for a 6x6 board.
Unique: a complete search of 109,639,341 placements found one solution.

Card 1: 3 clues, 665 tries.
  row 4, space 3: 26(I I C J)
  row 6, space 1: 1(C B A A)
  row 6, space 3: 22(C F F H)

Card 2: 4 clues, 105 tries.
  row 2, space 1: 29(E E K D)
  row 4, space 3: 26(I I C J)
  row 6, space 1: 1(C B A A)
  row 6, space 3: 22(C F F H)

Card 3: 8 clues, 28 tries.
  row 1, space 6: 9(A K C H)
  row 2, space 1: 29(E E K D)
  row 2, space 3: 2(C A A J)
  row 4, space 3: 26(I I C J)
  row 4, space 5: 12(G B D H)
  row 5, space 6: 21(D H J C)
  row 6, space 1: 1(C B A A)
  row 6, space 3: 22(C F F H)
END
expect_tiles_drawn $((36 + 3 + 4 + 8 + 36))

expect_hints /dev/null "$sets/hexagon-2.txt" \
  --tries 20,1000,203,202,800 --tile-size 30 --print box.html <<END
24 tiles in 11 colors, for a hexagon-2 board.
Unique: a complete search of 1,037,443 placements found one solution.

Card 1: 2 clues, 707 tries.
  row 1, space 2: 24(J J I)
  row 2, space 6: 14(D C F)

Card 2: 3 clues, 203 tries.
  row 1, space 2: 24(J J I)
  row 2, space 6: 14(D C F)
  row 3, space 7: 2(A C G)

Card 3: 4 clues, 39 tries.
  row 1, space 2: 24(J J I)
  row 2, space 6: 14(D C F)
  row 3, space 7: 2(A C G)
  row 4, space 5: 9(B G G)

Card 4: 5 clues, 20 tries.
  row 1, space 2: 24(J J I)
  row 2, space 4: 4(A D F)
  row 2, space 6: 14(D C F)
  row 3, space 7: 2(A C G)
  row 4, space 5: 9(B G G)
END
expect_tiles_drawn $((24 + 2 + 3 + 4 + 5 + 24))

expect_hints "$sets/4x4.txt" <<END
16 tiles in 7 colors, for a 4x4 board.
Unique: a complete search of 82,531 placements found one solution.

Card 1: 1 clue, 1,728 tries.
  row 4, space 3: 13(G C D G)

Card 2: 2 clues, 157 tries.
  row 3, space 4: 12(F C D G)
  row 4, space 3: 13(G C D G)

Card 3: 3 clues, 25 tries.
  row 1, space 2: 10(C D B E)
  row 3, space 4: 12(F C D G)
  row 4, space 3: 13(G C D G)
END

# Each card has four parts, so its clues are drawn twice.
"$PROGRAM" design 16x16 > largest
"$PROGRAM" hints largest --print box.html > output
grep '^Card ' output > headings
diff - headings <<END
Card 1: 4 clues, 1,476 tries.
Card 2: 12 clues, 294 tries.
Card 3: 226 clues, 30 tries.
END
[ "$(grep -c '>Card [123], part [1234] of 4<' box.html)" = 12 ]
expect_tiles_drawn $((256 + 2 * (4 + 12 + 226 + 256)))
