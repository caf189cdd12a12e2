#!/bin/sh
# Runs the owner's easy 7x7 through the built program, $PROGRAM, in an unlucky order and sorted.
set -eux

for _ in $(seq 16); do printf 'A A A A\nA A B B\nA A A B\n'; done > tiles
echo A A A A >> tiles
{ echo board 7x7; cat tiles; } > unlucky
{ echo board 7x7; sort tiles; } > sorted

expect_ambiguous() {
  status=0
  timeout 120 "$PROGRAM" "$@" > output || status=$?
  [ "$status" = 1 ]
  grep -q '^Ambiguous: ' output
}

expect_ambiguous solve sorted
diff - output <<END
49 tiles in 2 colors, for a 7x7 board.
Ambiguous: two solutions were found within 56 placements.

One solution, with each tile's colors clockwise from its top left corner:
  48(B B A A)  30(A A A B)  28(A B A A)  26(A A A B)  27(A B A A)  29(A A A B)  36(A B B A)
  46(A B B A)  24(A A A B)  12(A A A A)  10(A A A A)  11(A A A A)  16(A A A A)  34(B B A A)
  44(B B A A)  22(A A A B)   8(A A A A)   2(A A A A)   4(A A A A)  14(A A A A)  32(A B A A)
  43(A B B A)  21(A A A B)   7(A A A A)   1(A A A A)   3(A A A A)  13(A A A A)  31(A A B A)
  45(B B A A)  23(A A A B)   9(A A A A)   5(A A A A)   6(A A A A)  15(A A A A)  33(B A A A)
  47(A A B B)  25(A B A A)  19(A A A B)  17(A A A A)  18(A A B A)  20(A A B A)  35(A B B A)
  49(B B A A)  41(A A B B)  39(A B B A)  37(A A B B)  38(B B A A)  40(B A A B)  42(B B A A)

Another, with each tile's colors clockwise from its top left corner:
  48(A B B A)  30(A A A B)  28(A B A A)  26(A A A B)  27(A B A A)  29(A A A B)  36(A B B A)
  46(B B A A)  24(A A A B)  12(A A A A)  10(A A A A)  11(A A A A)  16(A A A A)  34(B B A A)
  44(A B B A)  22(A A A B)   8(A A A A)   2(A A A A)   4(A A A A)  14(A A A A)  32(A B A A)
  43(B B A A)  21(A A A B)   7(A A A A)   1(A A A A)   3(A A A A)  13(A A A A)  31(A A B A)
  45(A B B A)  23(A A A B)   9(A A A A)   5(A A A A)   6(A A A A)  15(A A A A)  33(B A A A)
  47(B A A B)  25(A B A A)  19(A A A B)  17(A A A A)  18(A A B A)  20(A A B A)  35(A B B A)
  49(A B B A)  41(A A B B)  39(A B B A)  37(A A B B)  38(B B A A)  40(B A A B)  42(B B A A)
END

# A scout decides this one, in the same way for each command, effort and number of cores.
expect_ambiguous solve unlucky
mv output report
for cores in 1 3; do
  export STET_CORES=$cores
  expect_ambiguous hints unlucky
  diff report output
  expect_ambiguous solve unlucky --effort 20
  diff report output
done
