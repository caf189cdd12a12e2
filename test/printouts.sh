#!/bin/sh
# Runs the owner's examples through the built program, $PROGRAM. A printout's checksum is of its
# sheets and its first page of the answer. Any parts after that are only counted.
set -eux

expect_output() {
  expected=$1
  shift
  rm -f box.html
  "$PROGRAM" "$@" > output
  [ "$(cksum < output)" = "$expected" ]
}

expect_printout() {
  [ "$(grep -c '>The answer, part ' box.html)" = "$1" ]
  first_pages='{ print } />The answer</ { seen = 1 } parts && seen && /<\/svg>/ { exit }'
  [ "$(awk -v parts="$1" "$first_pages" box.html | cksum)" = "$2" ]
}

tr , '\n' > square <<END
board 5x5
A B G D, A C I I, A D G H, A E E H, A F E B
A F G F, A F H G, A F I H, A G C F, A G E C
A G G H, A G I F, B B G F, B C B D, B C E E
B E E H, B F E I, B G D C, B G D H, C C F E
C D E I, C H D H, C H E D, D H D I, F I I H
END

tr , '\n' > strip <<END
board 30x1
B D C A, E G F D, H J I G, K M L J, N P O M, Q S R P
T V U S, W Y X V, Z AB AA Y, AC AE AD AB, AF AH AG AE, AI AK AJ AH
AL AN AM AK, AO AQ AP AN, AR AT AS AQ, AU AW AV AT, AX AZ AY AW, BA BC BB AZ
BD BF BE BC, BG BI BH BF, BJ BL BK BI, BM BO BN BL, BP BR BQ BO, BS BU BT BR
BV BX BW BU, BY CA BZ BX, CB CD CC CA, CE CG CF CD, CH CJ CI CG, CK CM CL CJ
END

expect_output '137403089 1184' design 6x6
expect_output '759963234 784' design hexagon-2 --effort 5

expect_output '3802254614 512' solve --print box.html < square
expect_printout 0 '2366119365 47225'

expect_output '3783996690 689' solve --print box.html < strip
expect_printout 3 '2836991452 56589'

expect_output '261821096 9126' design 16x16 --effort 50 --print box.html
expect_printout 4 '1616351704 477430'

expect_output '3853519897 4917' design hexagon-5 --effort 50 --tile-size 25 --print box.html
expect_printout 4 '2293372501 225514'

"$PROGRAM" design 8x8 --effort 5 --print box.html > output
expect_printout 0 '3337551813 119720'

"$PROGRAM" design hexagon-4 --effort 5 --print box.html > output
expect_printout 0 '136478419 144947'

# With its lines reversed, the set has the same measure and printout, which replaces an empty file.
{ head -n 1 square; sed 1d square | tac; } > reversed
: > box.html
"$PROGRAM" solve --print box.html < reversed > output
[ "$(cksum < output)" = '586717546 512' ]
expect_printout 0 '2366119365 47225'

# This effort is only enough for the first search, and the last is beyond it.
expect_output '3802254614 512' solve --effort 5 --print box.html < square
expect_printout 0 '2366119365 47225'

# This isn't enough for the first, so nothing is saved.
status=0
"$PROGRAM" solve --effort 1 --print undecided.html < square > output || status=$?
[ "$status" = 1 ]
[ "$(cksum < output)" = '3152114111 101' ]
[ ! -e undecided.html ]
