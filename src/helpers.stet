// The helpers that the tests share with the scripts in test/, which can't import helpers.tests.
import ./board { Board }
import ./puzzle { Puzzle }

// Cuts up a board whose edges have the given colors, and leaves the tiles in the order of its
// spaces, as the designer does. A search of those soon reaches the last spaces.
pub fn cut_up(board: Board, edge_colors: [u16]) -> Puzzle {
  var picture = List.filled(board.slot_count(), u16(0))
  for edge, slot in board.edges() {
    picture[slot] = edge_colors[edge]
    picture[board.across[slot] else slot] = edge_colors[edge]
  }

  Puzzle { board, tiles: picture.chunks(board.sides).map(tile => copy tile) }
}
