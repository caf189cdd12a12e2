import ./helpers { puzzle_of }

fn drawn(list: Str) -> Text {
  tiles = Recolor.parse(list).puzzle(puzzle_of("2x1", "AABC BCDD")).tiles
  tiles.map(tile => notation.tile_text(tile)).join(", ")
}

test "the pairs all apply at once, and leave each tile in its place and turn" {
  expect drawn("A=Z") == "Z Z B C, B C D D"
  expect drawn("A=B,B=A") == "B B A C, A C D D"
  expect drawn(each("A=B,B=C,C=ZZZ", "C=ZZZ,B=C,A=B")) == "B B C ZZZ, C ZZZ D D"
}

test "a color's own letter changes nothing, and nor does a color that the set lacks" {
  expect drawn(each("A=A", "K=B", "AA=M,ZZZ=M")) == "A A B C, B C D D"
}

test "a list that isn't pairs of colors is refused" {
  for list in ["", ",", "A", "A=M,", ",A=M", "A=M,,B=N", "A==M", "A=M=N", "A=M B=N", "A:M"] {
    expect Recolor.parse(list) fails :bad_pair
  }

  for list in [
    "=", "A=", "=M", "A=m", "a=M", "A=1", "A=É", "AAAA=M", "A=MMMM", "A=M, B=N", "A=M\n",
  ] {
    expect Recolor.parse(list) fails :bad_color
  }
}

test "a color can't be on the left twice, even to say the same" {
  expect Recolor.parse(each("B=M,B=N", "B=M,B=M", "B=B,A=N,B=M")) fails :repeated(1)
}

fn merged(list: Str) -> (Color, Color)? {
  Recolor.parse(list).find_merged(puzzle_of("2x1", "AABC BCDD"))
}

test "two colors merge if they're given one letter, or one is given a letter that's still in use" {
  expect merged(each("A=D", "D=A", "A=M,D=M", "A=D,D=D", "A=B,B=M,D=B")) == (0, 3)
  expect merged(each("A=A", "A=D,D=A", "A=D,D=M", "K=A", "A=M,K=M", "K=M,L=M")) is none
}

// This tries every way to draw four colors, of which the set has three.
test "a merge is found just when fewer colors would be drawn" {
  puzzle = puzzle_of("2x1", "AABB BBDA")
  recolor = Recolor { pairs: Map.of([0, 1, 2, 3], own => (u16(own), u16(each(0..5)))) }
  count = Set.of(recolor.puzzle(puzzle).tiles.flatten()).size
  expect (recolor.find_merged(puzzle) is none) == (count == 3)
}
