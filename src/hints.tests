import random
import ./helpers { even_puzzle, puzzle_of, symmetric_puzzle, uncut }
import ./hints_model

// Returns how many clues and tries each card has, for tiles that are given as they lie.
fn counts(board_name: Str, tiles: Str, limits: [Int], kept: [Int]) -> List<(Int, Int)> {
  puzzle = puzzle_of(board_name, tiles)
  cards(puzzle, uncut(puzzle), limits, kept)
    .map(card => { (card.clues.count(clue => clue is not none), card.tries) })
}

test "a lone tile stays if it can be turned to look different" {
  expect counts("1x1", "ABAB", [1, 1000], []) == [(1, 0)]
  expect counts("1x1", "AAAA", [1, 1000], []) == [(0, 1)]
}

test "limits may repeat and come in any order, and those with the same clues make one card" {
  expect counts("2x2", "AAAA AAAA AAAA AAAA", [2, 9, 1, 4, 2], []) == [(0, 4), (2, 2), (3, 1)]
}

test "kept tiles stay, even if that's all of them" {
  expect counts("2x2", "AAAA AAAA AAAA AAAA", [9], [2, 2]) == [(1, 3)]
  expect counts("2x2", "AAAA AAAA AAAA AAAA", [9, 1], [0, 1, 2, 3]) == [(4, 0)]
}

test "the cards are the model's" (seed: u32) {
  board_name = each("4x1", "3x2", "3x3", "triangle-3", "hexagon-1")
  var rng = random.new(seed)
  colors = 2 + rng.below(10)
  puzzle = if rng.below(4) > 0 {
    even_puzzle(board_name, colors, seed)
  } else {
    symmetric_puzzle(board_name, colors, seed)
  }

  limits = List.filled_by(3, _ => 1 + rng.below(1 + rng.below(60)))
  kept = List.filled_by(rng.below(3), _ => rng.below(puzzle.tiles.size))
  expect cards(puzzle, uncut(puzzle), limits, kept).map(card => (card.clues, Int(card.tries)))
    == hints_model.cards(puzzle, uncut(puzzle), limits, kept)
}
