// A careful player, who starts from some clues and tries every way to finish the board. How often
// they lay a tile says how hard those clues are for a person.
import bitset { BitSet }
import ./faces { Faces }
import ./puzzle { Placement, Puzzle }

pub type Player { pub readonly puzzle: Puzzle, faces: Faces, reading_order: List<Int> }

data Game {
  // The face on each space.
  laid: List<Size?>,
  // How many tiles of each kind are unused, and the faces that those can show.
  stock: List<Int>,
  unused: BitSet,
  // What `Player.matching` gives for each empty space, which is kept for choosing among them.
  matching: List<BitSet?>,
  tries: Size = 0,
  finished: List<Size?>? = none,
}

pub fn Player.new(puzzle: Puzzle) -> Player {
  Player { puzzle, faces: Faces.new(puzzle), reading_order: puzzle.board.reading_order() }
}

// Returns the tries, if they're within the limit and the player finishes exactly one board.
pub fn Player.tries(self, clues: [Placement?], limit: Int) -> Size? {
  // Finishing a board takes a try for each empty space.
  if clues.count(clue => clue is none) > limit { return none }

  var game = @new_game()
  for space, clue in clues {
    if clue is some(placed) { @lay(edit game, space, @faces.number_of(placed)) }
  }

  if @play(edit game, limit) and game.finished is not none { game.tries } else { none }
}

fn Player.new_game(self) -> Game {
  size = @puzzle.tiles.size
  var stock = List.filled(size, 0)
  for kind in @faces.kinds { stock[kind] += 1 }
  Game {
    laid: List<Size?>.filled(size, none),
    stock,
    unused: BitSet.new().complement(@faces.all.size),
    matching: List<BitSet?>.filled(size, none),
  }
}

// Tries every way to go on. Returns false as soon as it passes the limit or finishes a second
// board, and then leaves the tiles where they are.
fn Player.play(self, edit game: Game, limit: Int) -> Bool {
  space = @tightest_space(game) else {
    if game.finished is not none { return false }
    game.finished = game.laid
    return true
  }

  for face in @fits(game, space) {
    if game.tries >= limit { return false }
    game.tries += 1
    @lay(edit game, space, face)
    if not @play(edit game, limit) { return false }
    @take_back(edit game, space, face)
  }

  true
}

// Returns the first of the empty spaces with the fewest fits.
fn Player.tightest_space(self, game: Game) -> Int? {
  unused_count = game.unused.count()
  var tightest: Int? = none, fewest = 0
  for space in @reading_order {
    if game.laid[space] is not none { continue }
    count = game.matching[space]?.count_shared(game.unused) else unused_count
    if count == 0 { return space }
    if tightest is none or count < fewest { (tightest, fewest) = (space, count) }
  }

  tightest
}

fn Player.fits(self, game: Game, space: Size) -> List<Size> {
  var fits = @matching(game.laid, space) else return game.unused.list()
  fits.retain_all(game.unused)
  fits.list()
}

// Returns the faces that match every tile beside a space, or none if there's no tile beside it.
fn Player.matching(self, laid: [Size?], space: Size) -> BitSet? {
  sides = @puzzle.board.sides
  var matching: BitSet? = none
  for side in 0..sides {
    slot = @puzzle.board.across[space * sides + side] else continue
    face = laid[slot / sides] else continue
    color = @faces.all[face].colors[slot % sides]
    with_edge = @faces.with_edge.get((color, side)) else return BitSet.new()
    if edit matching is some(faces) { faces.retain_all(with_edge) } else { matching = with_edge }
  }

  matching
}

fn Player.lay(self, edit game: Game, space: Size, face: Size) {
  kind = @faces.all[face].kind
  game.laid[space] = face
  game.stock[kind] -= 1
  if game.stock[kind] == 0 { game.unused.remove_all(@faces.of_kind[kind]) }
  @match_around(edit game.matching, game.laid, space)
}

fn Player.take_back(self, edit game: Game, space: Size, face: Size) {
  kind = @faces.all[face].kind
  game.laid[space] = none
  game.stock[kind] += 1
  game.unused.add_all(@faces.of_kind[kind])
  @match_around(edit game.matching, game.laid, space)
}

// A full space is skipped, since its neighbors will be as they were when its tile is taken back.
fn Player.match_around(self, edit matching: [BitSet?], laid: [Size?], space: Size) {
  for neighbor in @puzzle.board.neighbors(space) {
    if laid[neighbor] is none { matching[neighbor] = @matching(laid, neighbor) }
  }
}
