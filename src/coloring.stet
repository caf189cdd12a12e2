// The answer that the designer is working on: a color for each edge of the board. An *edge* is two
// slots that touch, or one on the rim. It's always colored as a whole, so the answer always fits.
import random { Rng }
import ./board { Board }
import ./puzzle { Color, Picture, Placement, Puzzle }

// Every color is in use. They start in equal shares, since a rare one would show where to begin,
// but repainting may leave one on a single edge.
pub type Coloring { pub readonly color_count: Size, picture: Picture }

pub fn Coloring.random(board: Board, color_count: Size, edit rng: Rng) -> Coloring {
  require 2 <= color_count <= board.edge_count()

  var edges = board.edges()
  rng.shuffle(edit edges)
  var coloring = Coloring { color_count, picture: List.filled(board.slot_count(), u16(0)) }
  for i, slot in edges { coloring.paint(board, slot, u16(i % color_count)) }
  coloring.turn_first(board)
  coloring
}

// Cuts the answer into tiles, in the order of its spaces. The search tries pieces in that order
// too, so it finds the answer at once, and backtracks to the rivals that differ least, which are
// many.
pub fn Coloring.cut(self, board: Board) -> Puzzle {
  Puzzle { board, tiles: @picture.chunks(board.sides).map(tile => copy tile) }
}

// Does what `cut` does, to the tiles of an earlier cut.
pub fn Coloring.recut(self, edit puzzle: Puzzle) {
  sides = puzzle.board.sides
  for tile in 0..puzzle.tiles.size {
    for side in 0..sides { puzzle.tiles[tile][side] = @picture[tile * sides + side] }
  }
}

pub fn Coloring.is_shown_by(self, puzzle: Puzzle, layout: [Placement]) -> Bool {
  sides = puzzle.board.sides
  for space, placed in layout {
    for side in 0..sides {
      color = puzzle.tiles[placed.tile][placed.edge_on(side, sides)]
      if color != @picture[space * sides + side] { return false }
    }
  }

  true
}

// Spoils a rival solution of the cut tiles, by repainting one of two edges that touch in the rival
// but not in the answer. The other keeps the old color, so no color goes out of use.
pub fn Coloring.spoil(edit self, board: Board, rival: [Placement], edit rng: Rng) {
  // The slot in the answer of the tile's edge that the rival has in each slot.
  var origins = List.filled(board.slot_count(), 0)
  for space, placed in rival {
    for side in 0..board.sides {
      origins[space * board.sides + side] =
        placed.tile * board.sides + placed.edge_on(side, board.sides)
    }
  }

  var strangers = List.filled(board.slot_count(), 0), count = 0
  for slot, touching in board.across {
    other = touching else continue
    strangers[count] = origins[slot]
    count += Int(board.across[origins[slot]] != origins[other])
  }

  slot = rng.choice(strangers[..count]) else panic("a rival joins edges that the answer doesn't")
  @paint(board, slot, @rarest_color_except(@picture[slot], edit rng))
  @turn_first(board)
}

// Exchanges the colors of two random edges.
pub fn Coloring.stir(edit self, board: Board, edit rng: Rng) {
  one = rng.below(board.slot_count())
  other = rng.below(board.slot_count())
  (its_color, other_color) = (@picture[one], @picture[other])
  @paint(board, one, other_color)
  @paint(board, other, its_color)
  @turn_first(board)
}

fn Coloring.paint(edit self, board: Board, slot: Size, color: Color) {
  @picture[slot] = color
  if board.across[slot] is some(other) { @picture[other] = color }
}

fn Coloring.rarest_color_except(self, old_color: Color, edit rng: Rng) -> Color {
  var uses = List.filled(@color_count, 0)
  for color in @picture { uses[color] += 1 }

  var others = List.filled_by(@color_count, color => u16(color)).filter(color => color != old_color)
  rng.shuffle(edit others)
  others.min_by(color => uses[color]) else panic("there are at least two colors")
}

// Turns the board so that the picture sorts first, since that's the turn that the search reports.
fn Coloring.turn_first(edit self, board: Board) {
  var first: Picture? = none
  for turn in board.turns {
    least = if first is some(turned) { turned[..] } else { @picture[..] }
    var slot = 0
    while slot < turn.size - 1 and @picture[turn[slot]] == least[slot] { slot += 1 }
    if @picture[turn[slot]] < least[slot] { first = turn.map(from => @picture[from]) }
  }

  if first is some(turned) { @picture = turned }
}
