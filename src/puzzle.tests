import ./helpers { puzzle_of, tile_of }

fn layout_of(pairs: [(Size, Size)]) -> Layout {
  pairs.map(((tile, first_edge)) => Placement { tile, first_edge })
}

test "identical tiles are the same when upright, and mirror images aren't" {
  expect upright(turned(tile_of("ABAC"), each(0..4))) == tile_of("ABAC")
  expect upright(tile_of("CBA")) == tile_of("ACB")
}

// Space 0 is on the left, so its side 1 touches side 3 of space 1.
test "a solution has to match where tiles touch" {
  pair = puzzle_of("2x1", "ABCD EFGA")
  expect pair.is_solved_by(layout_of([(0, 3), (1, 0)]))
  expect pair.picture(layout_of([(0, 3), (1, 0)])) == tile_of("DABCEFGA")
  expect not pair.is_solved_by(layout_of([(0, each(0..3)), (1, 0)]))
}

test "a solution has to use each tile once" {
  pair = puzzle_of("2x1", "AAAA AAAA")
  expect pair.is_solved_by(layout_of([(1, 2), (0, 3)]))
  expect not pair.is_solved_by(layout_of([(0, 0), (0, 0)]))
  expect not pair.is_solved_by(layout_of([(0, 0), (2, 0)]))
  expect not pair.is_solved_by(layout_of([(0, 0), (1, 4)]))
  expect not pair.is_solved_by(layout_of([(0, 0)]))
}

test "layouts are alike if they turn the board or swap identical tiles, and not otherwise" {
  row = puzzle_of("3x1", "ABAB ABAB CBDB")

  // Space 0 is in the middle.
  answer = layout_of([(2, 0), (0, 0), (1, 0)])
  expect row.are_alike(answer, layout_of([(2, 0), (1, 2), (0, 0)]))
  expect row.are_alike(answer, layout_of([(2, 2), (0, 0), (1, 0)]))
  expect not row.are_alike(answer, layout_of([(0, 0), (2, 0), (1, 0)]))
}
