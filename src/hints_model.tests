// A slow, plain version of the rules for hints, written from the owner's words. It only takes the
// board's geometry from the program.
import ./puzzle { Placement, Puzzle }

type Colors = List<u16>

data Count { tries: Int = 0, boards: Int = 0 }

fn spun(tile: [u16], turns: Int) -> Colors {
  List.filled_by(tile.size, side => tile[(side + turns) % tile.size])
}

// Returns each different look that an unused tile can have on the space, with one such tile.
fn fits(puzzle: Puzzle, laid: [Colors?], is_used: [Bool], space: Int) -> List<(Colors, Int)> {
  sides = puzzle.board.sides
  needed = List.filled_by(sides, side => {
    slot = try puzzle.board.across[space * sides + side]
    laid[slot / sides].map(colors => colors[slot % sides])
  })

  var found = List<(Colors, Int)>()
  for index, tile in puzzle.tiles {
    if is_used[index] { continue }
    for turns in 0..sides {
      matches = every side, color in needed {
        color is none or color == tile[(side + turns) % sides]
      }

      if not matches { continue }
      look = spun(tile, turns)
      if found.all(fit => fit.0 != look) { found.push((look, index)) }
    }
  }

  found
}

fn go_on(
  puzzle: Puzzle,
  empty: [Int],
  limit: Int,
  edit laid: [Colors?],
  edit is_used: [Bool],
  edit count: Count,
) {
  space = empty.min_by(each => fits(puzzle, laid, is_used, each).size) else {
    count.boards += 1
    return
  }

  for (look, tile) in fits(puzzle, laid, is_used, space) {
    if count.tries > limit { return }
    count.tries += 1
    (laid[space], is_used[tile]) = (look, true)
    go_on(puzzle, empty.filter(each => each != space), limit, edit laid, edit is_used, edit count)
    (laid[space], is_used[tile]) = (none, false)
  }
}

// Returns the tries, if they're within the limit and the player finishes exactly one board.
pub fn tries(puzzle: Puzzle, clues: [Placement?], limit: Int) -> Int? {
  var laid =
    clues.map(clue => clue.map(placed => spun(puzzle.tiles[placed.tile], placed.first_edge)))
  var is_used = List.filled_by(clues.size, tile => clues.any(clue => clue?.tile == tile))
  var count = Count {}
  empty = puzzle.board.rows().flatten().filter(space => clues[space] is none)
  go_on(puzzle, empty, limit, edit laid, edit is_used, edit count)
  if count.tries <= limit and count.boards == 1 { count.tries } else { none }
}
