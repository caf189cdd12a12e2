import ./helpers { board_of, random_puzzle, shuffled }
import ./model
import ./puzzle { upright }

table Sample   | board_name: Str {
  one_square   | "1x1"
  strip        | "1x4"
  four         | "2x2"
  oblong       | "3x2"
  nine         | "3x3"
  one_triangle | "triangle-1"
  triangles    | "triangle-3"
  hexagon      | "hexagon-1"
}

fn designed(board_name: Str, colors: Size?, effort: Size, seed: u64) -> Design {
  design(board_of(board_name), colors, effort, seed) else panic("there's effort enough")
}

test "the model finds just one solution to a design" (sample: Sample, seed: u64) {
  made = designed(sample.board_name, none, 1_000_000, seed)
  expect made.puzzle.is_solved_by(made.answer)
  expect model.count_solutions(made.puzzle.board.outline, made.puzzle.tiles) == 1
}

test "the designer repaints its way to a unique set with the colors that were asked for" {
  made = designed("3x3", 7, 5_000_000, u64(each(1..=3)))
  expect Set.of(made.puzzle.tiles.flatten()).size == 7
  expect made.work.repainted_edges > 0
  expect model.count_solutions(made.puzzle.board.outline, made.puzzle.tiles) == 1
}

test "more effort gives a longer search than the first unique set has" {
  expect designed("3x3", none, 3_000_000, 1).measure > 5 * designed("3x3", none, 1000, 1).measure
}

test "only the last check of a design goes beyond the effort" (effort: u16) {
  made = design(board_of("3x3"), none, effort, 1) else return
  expect made.work.placements <= effort + made.measure
}

test "the designer gives up rather than offer a set that isn't shown to be unique" {
  expect design(board_of("3x3"), 2, 1_000_000, 1) is none  // Rivals keep coming.
  expect design(board_of("8x8"), 12, 100_000, 1) is none   // No search can finish.
}

test "the seed decides the design" {
  tiles = designed("3x3", none, 500_000, 1).puzzle.tiles
  expect designed("3x3", none, 500_000, 1).puzzle.tiles == tiles
  expect designed("3x3", none, 500_000, 2).puzzle.tiles != tiles
}

test "the box is the same wherever the answer had each tile, and whichever way up" (seed: u32) {
  puzzle = random_puzzle(each("3x3", "hexagon-1"), 4, seed)
  expect shuffled(puzzle, seed).boxed().tiles == puzzle.boxed().tiles
}

test "a design's tiles are boxed" (sample: Sample, seed: u64) {
  made = designed(sample.board_name, none, 100_000, seed)
  expect made.puzzle.tiles.is_sorted() and made.puzzle.tiles.all(tile => tile == upright(tile))
}
