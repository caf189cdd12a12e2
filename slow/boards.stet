// Sets up every board that the program accepts, which runs the checks of its turns and contacts,
// and compares its rim and turns with those of its shape. It needs an optimized build:
//
//     stet build slow/boards.stet -o tmp/boards && tmp/boards
import parallel
import /src/board { Board }
import /src/outline { Outline, max_tiles }
import /src/walk { Course }

fn is_right(outline: Outline) -> Bool {
  (rim, turns) = match outline {
    :rectangle(columns, rows) => (2 * (columns + rows), if columns == rows { 4 } else { 2 })
    :triangle(side) => (3 * side, 3)
    :hexagon(side) => (6 * side, 6)
  }

  board = Course.new(Board.new(outline)).board
  board.spaces.size == outline.tile_count()
    and Set.of(board.spaces) == Set.of(outline.spaces())
    and board.across.count(other => other is none) == rim
    and board.turns.size + 1 == turns
}

fn main() {
  for side in 1..=max_tiles {
    rectangles = List.filled_by(max_tiles / side, rows => Outline.rectangle(side, rows + 1))
    outlines = (rectangles + [Outline.triangle(side), Outline.hexagon(side)]).filter(
      outline => outline.tile_count() <= max_tiles
    )
    parallel.each_index(outlines.size, at => {
      if not is_right(outlines[at]) { panic("{outlines[at].name()} is set up wrongly") }
    })
  }
}
