// A careful player, who starts from some clues and tries every way to finish the board. How often
// they lay a tile says how hard those clues are for a person.
import bitset { BitSet }
import ./looks { Looks, describes, has_look_for, number_for }
import ./puzzle {
  Layout, Placement, Puzzle, finishes, is_solution, shown, shows_the_same, times_used,
}

part proofs/player

pub type Player { pub readonly puzzle: Puzzle, looks: Looks, reading_order: List<Int> }
  claim describes(@looks, @puzzle)
  claim every space in 0..@puzzle.tiles.size { @reading_order.has(space) }

data Game {
  // The look on each space.
  laid: List<Size?>,
  // How many tiles of each kind are unused, and the looks that those can show.
  stock: List<Int>,
  unused: BitSet,
  // What `Player.matching` gives for each empty space, which is kept for choosing among them.
  matching: List<BitSet?>,
  tries: Size = 0,
  finished: List<Size?>? = none,
}

pub fn Player.new(puzzle: Puzzle) -> Player {
  claim identical(result.puzzle, puzzle)

  Player { puzzle, looks: Looks.new(puzzle), reading_order: puzzle.board.reading_order() }
}

// Returns the tries, if they're within the limit and the player finishes exactly one board.
pub fn Player.tries(self, clues: [Placement?], limit: Int) -> Size? {
  claim if result is some(tries) { tries <= limit and leave_no_choice(@puzzle, clues) }

  // Finishing a board takes a try for each empty space.
  if clues.count(clue => clue is none) > limit { return none }

  var game = @new_game()
  for space, clue in clues {
    invariant every at, look in game.laid {
      look is none
        or at < space and clues[at] is some(placed) and look == number_for(@looks, placed)
    }

    if clue is some(placed) { @lay(edit game, space, @looks.number_of(placed)) }
  }

  if not @play(edit game, limit) or game.finished is none { return none }
  proof one_board_leaves_no_choice(self, game.finished, clues)
  game.tries
}

// All the ways to finish the clues look the same, even without turning the board.
pub spec fn leave_no_choice(puzzle: Puzzle, clues: [Placement?]) -> Bool {
  opaque
  every one: Layout {
    every other: Layout {
      if finishes(puzzle, one, clues) and finishes(puzzle, other, clues) {
        shows_the_same(puzzle, one, other)
      }
    }
  }
}

fn Player.new_game(self) -> Game {
  claim is_stocked(@looks, result) and result.tries == 0 and result.laid.all(look => look is none)

  size = @puzzle.tiles.size
  var stock = List.filled(size, 0)
  for kind in @looks.kinds { stock[kind] += 1 }
  Game {
    laid: List<Size?>.filled(size, none),
    stock,
    unused: BitSet.new().complement(@looks.all.size),
    matching: List<BitSet?>.filled(size, none),
  }
}

// Tries every way to go on. Returns false as soon as it passes the limit or finishes a second
// board, and then leaves the tiles where they are.
fn Player.play(self, edit game: Game, limit: Int) -> Bool {
  proved require is_stocked(@looks, game)
  claim if old game.tries <= limit { game.tries <= limit }
  claim if old game.finished is not none { game.finished == old game.finished }
  claim if result { game.laid == old game.laid and is_stocked(@looks, game) }
  claim if result {
    every layout: Layout {
      if can_become(self, old game.laid, layout) { is_finished_as(@looks, game.finished, layout) }
    }
  }

  space = @tightest_space(game) else {
    if game.finished is not none { return false }
    game.finished = game.laid
    return true
  }

  fits = @fits(game, space)
  for done, look in fits {
    invariant game.laid == old game.laid and is_stocked(@looks, game)
    invariant every layout: Layout {
      if can_become(self, old game.laid, layout)
          and fits[..done].has(number_for(@looks, layout[space])) {
        is_finished_as(@looks, game.finished, layout)
      }
    }

    if game.tries >= limit { return false }
    game.tries += 1
    @lay(edit game, space, look)
    if not @play(edit game, limit) { return false }
    @take_back(edit game, space, look)
  }

  true
}

// Returns the first of the empty spaces with the fewest fits.
fn Player.tightest_space(self, game: Game) -> Int? {
  proved require is_stocked(@looks, game)
  claim if result is some(space) {
    game.laid.get(space) is some(none)
  } else {
    not game.laid.has(none)
  }

  unused_count = game.unused.count()
  var tightest: Int? = none, fewest = 0
  for at, space in @reading_order {
    invariant if tightest is some(found) {
      game.laid.get(found) is some(none)
    } else {
      every other, look in game.laid { look is not none or not @reading_order[..at].has(other) }
    }

    if game.laid[space] is not none { continue }
    count = game.matching[space]?.count_shared(game.unused) else unused_count
    if count == 0 { return space }
    if tightest is none or count < fewest { (tightest, fewest) = (space, count) }
  }

  tightest
}

fn Player.fits(self, game: Game, space: Size) -> List<Size> {
  proved require is_stocked(@looks, game), game.laid.get(space) is some(none)
  claim every layout: Layout {
    if can_become(self, game.laid, layout) { result.has(number_for(@looks, layout[space])) }
  } by {
    a_tile_that_is_needed_is_unused(self, game, layout, space)
  }

  var fits = @matching(game.laid, space) else return game.unused.list()
  fits.retain_all(game.unused)
  fits.list()
}

// Returns the looks that match every tile beside a space, or none if there's no tile beside it.
fn Player.matching(self, laid: [Size?], space: Size) -> BitSet? {
  proved require space < laid.size
  claim lets_each_solution_in(self, laid, space, result)

  sides = @puzzle.board.sides
  var matching: BitSet? = none
  for side in 0..sides {
    slot = @puzzle.board.across[space * sides + side] else continue
    look = laid[slot / sides] else continue
    color = @looks.all[look].colors[slot % sides]

    // A solution shows that color on this side too.
    prove every layout: Layout {
      if can_become(self, laid, layout) {
        @looks.with_edge.get((color, side)) is some(set)
          and set.has(number_for(@looks, layout[space]))
      }
    } by {
      a_look_is_what_its_space_shows(self, layout, space, side)
      a_look_is_what_its_space_shows(self, layout, slot / sides, slot % sides)
    }

    with_edge = @looks.with_edge.get((color, side)) else return BitSet.new()
    if edit matching is some(looks) { looks.retain_all(with_edge) } else { matching = with_edge }
  }

  matching
}

fn Player.lay(self, edit game: Game, space: Size, look: Size) {
  proved require is_stocked(@looks, game), game.laid.get(space) is not some(some(_))
  claim is_stocked(@looks, game) and game.laid == (old game.laid).with_item_at(space, some(look))

  kind = @looks.all[look].kind
  game.laid[space] = look
  game.stock[kind] -= 1
  if game.stock[kind] == 0 { game.unused.remove_all(@looks.of_kind[kind]) }
  @match_around(edit game.matching, game.laid, space)
}

fn Player.take_back(self, edit game: Game, space: Size, look: Size) {
  proved require is_stocked(@looks, game), space < game.laid.size and game.laid[space] == look
  claim is_stocked(@looks, game) and game.laid == (old game.laid).with_item_at(space, none)

  kind = @looks.all[look].kind
  game.laid[space] = none
  game.stock[kind] += 1
  game.unused.add_all(@looks.of_kind[kind])
  @match_around(edit game.matching, game.laid, space)
}

// A full space is skipped, since its neighbors will be as they were when its tile is taken back.
fn Player.match_around(self, edit matching: [BitSet?], laid: [Size?], space: Size) {
  for neighbor in @puzzle.board.neighbors(space) {
    if laid[neighbor] is none { matching[neighbor] = @matching(laid, neighbor) }
  }
}
