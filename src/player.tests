import random
import ./helpers { even_puzzle, puzzle_of, symmetric_puzzle, uncut }
import ./hints_model
import ./puzzle { Clues }

fn tries_without_clues(board_name: Str, tiles: Str) -> Size? {
  puzzle = puzzle_of(board_name, tiles)
  Player.new(puzzle).tries(Clues.filled(puzzle.tiles.size, none), 1000)
}

test "fits that look the same count once" {
  expect tries_without_clues("2x2", "AAAA AAAA AAAA AAAA") == 4
}

test "a turned answer is a second board only if it looks different" {
  expect tries_without_clues("1x1", "ABAB") is none
  expect tries_without_clues("1x1", "AAAA") == 1
}

test "a player who finishes no board has no count" {
  expect tries_without_clues("2x1", "AAAA BBBB") is none
}

test "the tries are the model's, and a limit allows exactly that many" (seed: u32) {
  board_name = each("1x1", "5x1", "3x2", "3x3", "triangle-3", "hexagon-1")
  var rng = random.new(seed)
  colors = 1 + rng.below(9)
  puzzle = if each(true, false) {
    even_puzzle(board_name, colors, seed)
  } else {
    symmetric_puzzle(board_name, colors, seed)
  }

  clues: Clues = uncut(puzzle).map(placed => if rng.below(3) == 0 { placed } else { none })
  player = Player.new(puzzle)
  expected = hints_model.tries(puzzle, clues, 200)
  expect player.tries(clues, 200) == expected
  if expected is some(tries) {
    expect player.tries(clues, tries) == tries and player.tries(clues, tries - 1) is none
  }
}
