// Tiles, the ways to lay them on a board, and the rule that says which of those are solutions.
import ./board { Board }

pub type Color = u16

// The colors of a tile's edges, clockwise.
pub type Tile = List<Color>

pub data Puzzle { board: Board, tiles: List<Tile> }
  where tiles.size == board.size(), every tile in tiles { tile.size == board.sides }

// A tile, turned so that the edge numbered `first_edge` lies on its space's first side.
pub data Placement { tile: Size, first_edge: Size }

// Returns the number of the tile's edge that lies on a side of its space.
pub fn Placement.edge_on(self, side: Size, sides: Size) -> Int {
  edge = @first_edge + side
  if edge < sides { edge } else { edge - sides }
}

// What lies on each of a board's spaces.
pub type Layout = List<Placement>

// The tiles that a player is shown in place, with none on each other space.
pub type Clues = List<Placement?>

// The color in each of a board's slots. Layouts that only swap identical tiles have one picture.
pub type Picture = List<Color>

// Returns the tile's colors clockwise from the given edge.
pub fn turned(tile: [Color], first_edge: Size) -> Tile { tile[first_edge..] + tile[..first_edge] }

// Returns the tile turned so that its colors sort first, which is the same for identical tiles.
pub fn upright(tile: [Color]) -> Tile {
  claim is_upright(result) and any edge in 0..tile.size { result == from_edge(tile, edge) }

  least = List.filled_by(tile.size, edge => turned(tile, edge)).min() else panic("a tile has edges")
  proof the_least_turn_is_upright(tile, least)
  least
}

pub spec fn is_upright(tile: [Color]) -> Bool {
  opaque
  every edge in 0..tile.size { not (from_edge(tile, edge) < tile) }
}

spec fn from_edge(tile: [Color], edge: Int) -> [Color] {
  if 0 <= edge < tile.size { tile[edge..] + tile[..edge] } else { tile }
}

proof fn the_least_turn_is_upright(tile: [Color], least: [Color]) {
  require any edge in 0..tile.size { least == from_edge(tile, edge) }
  require every edge in 0..tile.size { not (from_edge(tile, edge) < least) }
  claim is_upright(least)

  prove every edge in 0..tile.size {
    every more in 0..tile.size {
      from_edge(from_edge(tile, edge), more) == from_edge(
        tile,
        if edge + more < tile.size { edge + more } else { edge + more - tile.size },
      )
    }
  }
}

// Turns the tiles upright and sorts them. The result depends only on which tiles there are, so it
// can't hint at where they go.
pub fn Puzzle.boxed(self) -> Puzzle {
  claim identical(result.board, @board) and is_boxed(result.tiles)
  claim every color: Color {
    if has_color(result.tiles, color) { has_color(@tiles, color) }
  }

  Puzzle { ..self, tiles: @tiles.map(tile => upright(tile)).sorted() }
}

// There's only one way to box any set of tiles like this.
pub spec fn is_boxed(tiles: [Tile]) -> Bool {
  tiles.is_sorted() and every tile in tiles { is_upright(tile) }
}

pub spec fn has_color(tiles: [Tile], color: Color) -> Bool {
  any tile in tiles { tile.has(color) }
}

// Returns the colors that a placed tile shows, clockwise from its space's first side.
pub fn Puzzle.face(self, placement: Placement) -> Tile {
  turned(@tiles[placement.tile], placement.first_edge)
}

pub fn Puzzle.picture(self, layout: [Placement]) -> Picture {
  layout.flat_map(placement => @face(placement))
}

// The search proposes layouts, and this has the last word on them.
pub fn Puzzle.is_solved_by(self, layout: [Placement]) -> Bool {
  claim result == is_solution(self, layout)

  sides = @board.sides
  if layout.size != @tiles.size { return false }
  if not layout.all(placed => placed.tile < @tiles.size and placed.first_edge < sides) {
    return false
  }

  var uses = List.filled(@tiles.size, 0)
  for space, placed in layout {
    // This is what makes the counts mean that each tile is used once.
    invariant every tile, count in uses { count == times_used(layout[..space], tile) }

    uses[placed.tile] += 1
  }

  if uses.any(count => count != 1) { return false }

  for slot, touching in @board.across {
    other = touching else continue
    if @color_in(layout, slot) != @color_in(layout, other) { return false }
  }

  true
}

// Rivals mostly differ in their last spaces, so those are compared first.
pub fn Puzzle.are_alike(self, one: [Placement], other: [Placement]) -> Bool {
  claim result == is_same_solution(self, one, other)

  @looks_same(one, other) or @board.turns.any(turn => @looks_turned(one, other, turn))
}

fn Puzzle.looks_same(self, one: [Placement], other: [Placement]) -> Bool {
  claim result == shows_the_same(self, one, other)

  for slot in reverse 0..@board.slot_count() {
    if @color_in(one, slot) != @color_in(other, slot) { return false }
  }

  true
}

fn Puzzle.looks_turned(self, one: [Placement], other: [Placement], turn: [Size]) -> Bool {
  claim result == shows_it_turned(self, one, other, turn)

  for slot, to in turn {
    if @color_in(one, to) != @color_in(other, slot) { return false }
  }

  true
}

inline fn Puzzle.color_in(self, layout: [Placement], slot: Size) -> Color {
  claim shown(self, layout, slot) == result

  // Dividing by a constant is several times faster.
  if @board.sides == 3 {
    placed = layout[slot / 3]
    @tiles[placed.tile][(placed.first_edge + slot % 3) % 3]
  } else {
    placed = layout[slot / 4]
    @tiles[placed.tile][(placed.first_edge + slot % 4) % 4]
  }
}

// The spec's rule: every space has a tile, each tile is used once, and touching edges match.
pub spec fn is_solution(puzzle: Puzzle, layout: [Placement]) -> Bool {
  layout.size == puzzle.board.spaces.size
    and every placed in layout {
      placed.tile < puzzle.tiles.size and placed.first_edge < puzzle.board.sides
    }
    and every tile in 0..puzzle.tiles.size { times_used(layout, tile) == 1 }
    and every slot, touching in puzzle.board.across {
      if touching is some(other) { shown(puzzle, layout, slot) == shown(puzzle, layout, other) }
    }
}

// A solution that has each clue in its place and turn.
pub spec fn finishes(puzzle: Puzzle, layout: [Placement], clues: [Placement?]) -> Bool {
  is_solution(puzzle, layout)
    and clues.size == layout.size
    and every space, clue in clues { clue is none or clue == layout[space] }
}

pub spec fn times_used(layout: [Placement], tile: Int) -> Int {
  layout.count(placed => placed.tile == tile)
}

// The spec's other rule. Swapping identical tiles leaves every slot's color as it was, and turning
// the board moves all the colors together.
pub spec fn is_same_solution(puzzle: Puzzle, one: [Placement], other: [Placement]) -> Bool {
  shows_the_same(puzzle, one, other)
    or any turn in puzzle.board.turns { shows_it_turned(puzzle, one, other, turn) }
}

pub spec fn shows_the_same(puzzle: Puzzle, one: [Placement], other: [Placement]) -> Bool {
  every slot in 0..puzzle.board.across.size {
    shown(puzzle, one, slot) == shown(puzzle, other, slot)
  }
}

pub spec fn shows_it_turned(
  puzzle: Puzzle,
  one: [Placement],
  other: [Placement],
  turn: [Size],
) -> Bool {
  every slot, to in turn { shown(puzzle, one, to) == shown(puzzle, other, slot) }
}

pub spec fn shown(puzzle: Puzzle, layout: [Placement], slot: Int) -> Color? {
  sides = puzzle.board.sides
  placed = try layout.get(slot / sides)
  tile = try puzzle.tiles.get(placed.tile)
  tile.get((placed.first_edge + slot % sides) % sides)
}
