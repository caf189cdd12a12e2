// A slow, plain version of the rules for hints, written from the owner's words. It only takes the
// board's geometry from the program.
import ./puzzle { Clues, Placement, Puzzle }

type Colors = List<u16>

data Count { tries: Int = 0, boards: Int = 0 }

fn spun(tile: [u16], turns: Int) -> Colors {
  List.filled_by(tile.size, side => tile[(side + turns) % tile.size])
}

// Returns each different look that an unused tile can have on the space, with one such tile.
fn fits(puzzle: Puzzle, laid: [Colors?], is_used: [Bool], space: Int) -> List<(Colors, Int)> {
  sides = puzzle.board.sides
  needed = List.filled_by(sides, side => {
    slot = try puzzle.board.across[space * sides + side]
    laid[slot / sides].map(colors => colors[slot % sides])
  })

  var found = List<(Colors, Int)>()
  for index, tile in puzzle.tiles {
    if is_used[index] { continue }
    for turns in 0..sides {
      matches = every side, color in needed {
        color is none or color == tile[(side + turns) % sides]
      }

      if not matches { continue }
      look = spun(tile, turns)
      if found.all(fit => fit.0 != look) { found.push((look, index)) }
    }
  }

  found
}

fn go_on(
  puzzle: Puzzle,
  empty: [Int],
  limit: Int,
  edit laid: [Colors?],
  edit is_used: [Bool],
  edit count: Count,
) {
  space = empty.min_by(each => fits(puzzle, laid, is_used, each).size) else {
    count.boards += 1
    return
  }

  for (look, tile) in fits(puzzle, laid, is_used, space) {
    if count.tries > limit { return }
    count.tries += 1
    (laid[space], is_used[tile]) = (look, true)
    go_on(puzzle, empty.filter(each => each != space), limit, edit laid, edit is_used, edit count)
    (laid[space], is_used[tile]) = (none, false)
  }
}

// Returns the tries, if they're within the limit and the player finishes exactly one board.
pub fn tries(puzzle: Puzzle, clues: [Placement?], limit: Int) -> Int? {
  var laid =
    clues.map(clue => clue.map(placed => spun(puzzle.tiles[placed.tile], placed.first_edge)))
  var is_used = List.filled_by(clues.size, tile => clues.any(clue => clue?.tile == tile))
  var count = Count {}
  empty = puzzle.board.rows().flatten().filter(space => clues[space] is none)
  go_on(puzzle, empty, limit, edit laid, edit is_used, edit count)
  if count.tries <= limit and count.boards == 1 { count.tries } else { none }
}

fn card_for(puzzle: Puzzle, answer: [Placement], limit: Int, kept: [Int]) -> (Clues, Int) {
  sides = puzzle.board.sides
  var clues: Clues = answer.map(placed => some(placed)), count = 0
  loop {
    var may_go = List<(Int, Int, Int, Int)>()
    for position, space in puzzle.board.rows().flatten() {
      if clues[space] is none or kept.has(answer[space].tile) { continue }
      without: Clues = List.filled_by(clues.size, at => if at == space { none } else { clues[at] })
      left = tries(puzzle, without, limit) else continue
      beside = puzzle.board.across[space * sides..(space + 1) * sides].count(touching => {
        touching is some(slot) and clues[slot / sides] is not none
      })

      may_go.push((left, -beside, position, space))
    }

    (fewest, _, _, chosen) = may_go.min() else return (clues, count)
    (clues[chosen], count) = (none, fewest)
  }
}

// Returns each card's clues and tries. Every limit starts again from the whole answer.
pub fn cards(
  puzzle: Puzzle,
  answer: [Placement],
  limits: [Int],
  kept: [Int],
) -> List<(Clues, Int)> {
  var cards = List<(Clues, Int)>()
  for limit in limits.sorted().reversed() {
    cards.push_unique(card_for(puzzle, answer, limit, kept))
  }

  cards
}
