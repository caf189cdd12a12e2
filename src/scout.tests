import ./helpers { puzzle_of, random_puzzle, symmetric_puzzle }
import ./model

fn scouted(puzzle: Puzzle, totals: [Int], wanted: Size = 2) -> Scout {
  var scout = Scout.new(puzzle.board, wanted)
  for total in totals { scout.search(puzzle, total) }
  scout
}

type Colors = Int where 1 <= it <= 12

test "a scout finds two solutions just when the model has more than one" (
  colors: Colors,
  seed: u32,
) {
  board_name = each("2x1", "2x2", "triangle-2")
  puzzle = each(random_puzzle(board_name, colors, seed), symmetric_puzzle(board_name, colors, seed))
  solutions = scouted(puzzle, [5000]).solutions
  expect solutions.all(layout => puzzle.is_solved_by(layout))
  expect solutions.size == min(model.count_solutions(puzzle.board.outline, puzzle.tiles), 2)
}

test "a scout stops at as many solutions as are wanted" {
  wanted = each(1..=4)
  expect scouted(random_puzzle("3x3", 2, 1), [5000], wanted).solutions.size == wanted
}

test "a scout counts every placement, and keeps within its total" {
  // Each trip here lays the two tiles once, and is then finished.
  expect scouted(puzzle_of("2x1", "AAAA BBBB"), [25]).placements == 6

  // Here each runs to its full length of 640.
  (total, expected) = each((639, 0), (640, 640), (1919, 1280))
  expect scouted(random_puzzle("8x8", 12, 1), [total]).placements == expected
}

test "pausing a scout changes nothing" (pause: u8, seed: u32) {
  puzzle = random_puzzle("5x5", 4, seed)
  (paused, whole) = (scouted(puzzle, [4 * Int(pause), 2000]), scouted(puzzle, [2000]))
  expect (paused.placements, paused.solutions) == (whole.placements, whole.solutions)
}
