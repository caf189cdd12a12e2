import ./helpers { board_of }

test "the check accepts a board's turns, and refuses them with any one left out" {
  board = board_of(each("3x3", "4x4", "triangle-3", "hexagon-2"))
  expect check_turns(board.turns, board.across, board.sides)

  var turns = copy board.turns
  _ = turns.remove(each(0..turns.size))
  expect not check_turns(turns, board.across, board.sides)
}

// Space 0 is on the left, so its side 1 touches side 3 of space 1.
test "the check refuses a mirror image, and spaces that trade places without turning" {
  across = board_of("2x1").across
  expect check_turns([[6, 7, 4, 5, 2, 3, 0, 1]], across, 4)
  expect not check_turns([[4, 7, 6, 5, 0, 3, 2, 1]], across, 4)
  expect not check_turns([[4, 5, 6, 7, 0, 1, 2, 3]], across, 4)
}
