import random
import ./helpers { board_of }
import ./search

table Sample | board_name: Str | colors: Int {
  strip      | "3x1"           | 5
  squares    | "3x3"           | 4
  triangles  | "triangle-3"    | 4
  hexagon    | "hexagon-1"     | 3
}

fn expect_answer_is_found_first(board: Board, coloring: Coloring) {
  puzzle = coloring.cut(board)
  outcome = search.solve(puzzle, board.size())
  expect outcome.verdict is :undecided(some(first)) and coloring.is_shown_by(puzzle, first)
}

test "the answer fits and uses every color, however it's stirred" (sample: Sample, seed: u32) {
  board = board_of(sample.board_name)
  var rng = random.new(seed), coloring = Coloring.random(board, sample.colors, edit rng)
  for _ in 0..5 {
    expect_answer_is_found_first(board, coloring)
    expect Set.of(coloring.picture).size == sample.colors
    coloring.stir(board, edit rng)
  }
}

test "spoiling a rival keeps the answer and every color" (sample: Sample, seed: u32) {
  board = board_of(sample.board_name)
  var rng = random.new(seed), coloring = Coloring.random(board, sample.colors, edit rng)
  for _ in 0..5 {
    :ambiguous(_, rival) = search.solve(coloring.cut(board), 1_000_000).verdict else return
    coloring.spoil(board, rival, edit rng)
    expect_answer_is_found_first(board, coloring)
    expect Set.of(coloring.picture).size == sample.colors
  }
}

// The answer joins the tiles by A, and the rival joins them by their Bs, on the rim.
test "spoiling repaints an edge that only the rival joins" (seed: u32) {
  board = board_of("2x1")
  var rng = random.new(seed)
  var coloring = Coloring { color_count: 7, picture: [1, 0, 2, 3, 4, 5, 1, 0] }
  :ambiguous(_, rival) = search.solve(coloring.cut(board), 100).verdict else panic("it has two")
  coloring.spoil(board, rival, edit rng)
  expect coloring.picture.sorted() == [0, 0, 1, 2, 3, 4, 5, 6]
  expect search.solve(coloring.cut(board), 100).verdict is :unique(_)
}

test "cutting again in place gives the same tiles" (sample: Sample, seed: u32) {
  board = board_of(sample.board_name)
  var rng = random.new(seed), coloring = Coloring.random(board, sample.colors, edit rng)
  var puzzle = coloring.cut(board)
  coloring.stir(board, edit rng)
  coloring.recut(edit puzzle)
  expect puzzle.tiles == coloring.cut(board).tiles
}

test "colors are used equally often at first, and stirring keeps that" (sample: Sample, seed: u32) {
  board = board_of(sample.board_name)
  var rng = random.new(seed), coloring = Coloring.random(board, sample.colors, edit rng)
  fewest = board.edge_count() / sample.colors
  for _ in 0..5 {
    for color in 0..sample.colors {
      expect fewest <= board.edges().count(slot => coloring.picture[slot] == color) <= fewest + 1
    }

    coloring.stir(board, edit rng)
  }
}

test "a rival doesn't show the answer" {
  coloring = Coloring { color_count: 7, picture: [1, 0, 2, 3, 4, 5, 1, 0] }
  puzzle = coloring.cut(board_of("2x1"))
  :ambiguous(one, other) = search.solve(puzzle, 100).verdict else panic("it has two")
  expect coloring.is_shown_by(puzzle, one) != coloring.is_shown_by(puzzle, other)
}

test "an edge is repainted with the rarest of the other colors" (sample: Sample, seed: u32) {
  board = board_of(sample.board_name)
  var rng = random.new(seed), coloring = Coloring.random(board, sample.colors, edit rng)
  uses = List.filled_by(sample.colors, color => coloring.picture.count(each => each == color))
  old_color = u16(rng.below(sample.colors))
  chosen = coloring.rarest_color_except(old_color, edit rng)
  expect chosen != old_color
  expect every color, count in uses { color == old_color or uses[chosen] <= count }
}
