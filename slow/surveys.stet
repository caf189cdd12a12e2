// Compares searches that have surveys with searches that make every placement singly, at sizes that
// need an optimized build:
//
//     stet build slow/surveys.stet -o tmp/surveys && tmp/surveys
import random
import /src/board { Board }
import /src/coloring { Coloring }
import /src/outline { Outline }
import /src/puzzle { Puzzle }
import /src/search { Outcome, Solver }

fn searched(puzzle: Puzzle, limit: Size, may_survey: Bool) -> Outcome {
  var solver = Solver.new(puzzle.board, may_survey)
  solver.solve(puzzle, limit)
}

// The tiles are in the order of their answer, and then sorted, which hides it.
fn check_board(outline: Outline) {
  board = Board.new(outline)
  var rng = random.new(1)
  cut = Coloring.random(board, min(8 + board.size() / 5, board.edge_count()), edit rng).cut(board)
  for puzzle in [cut, Puzzle { board, tiles: cut.tiles.sorted() }] {
    (fast, plain) = (searched(puzzle, 200_000, true), searched(puzzle, 200_000, false))
    if fast.verdict != plain.verdict or fast.placements != plain.placements {
      panic("surveys change a search of {outline.name()}")
    }
  }
}

fn main() {
  // Each board has a schedule of its own, so this tries all that are small enough to have one.
  for side in 1..=256 {
    rectangles = List.filled_by(256 / side, rows => Outline.rectangle(side, rows + 1))
    for outline in rectangles + [Outline.triangle(side), Outline.hexagon(side)] {
      if outline.tile_count() <= 256 { check_board(outline) }
    }
  }
}
