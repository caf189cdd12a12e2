// Numbers a set's *looks*, which are the different ways that its tiles can look on a space.
// Identical tiles share their looks, and so do the turns of a tile that leave it as it was.
import bitset { BitSet }
import ./puzzle { Color, Placement, Puzzle, Tile, upright }

// A tile's *kind* is the first tile that's identical to it.
pub data Look { kind: Size, colors: Tile }

pub type Looks {
  pub readonly all: List<Look>,
  // The kind of each tile.
  pub readonly kinds: List<Size>,
  pub readonly of_kind: List<BitSet>,
  // The looks that have a color on a side.
  pub readonly with_edge: Map<(Color, Size), BitSet>,
  // The look for each tile and first edge.
  pub readonly numbers: List<List<Size>>,
}

pub fn Looks.new(puzzle: Puzzle) -> Looks {
  claim describes(result, puzzle)

  uprights = puzzle.tiles.map(tile => upright(tile))
  kinds: List<Size> =
    uprights.map(tile => uprights.find(tile) else panic("a tile is identical to itself"))
  by_tile = List.filled_by(kinds.size, tile => List.filled_by(puzzle.board.sides, first_edge => {
    Look { kind: kinds[tile], colors: puzzle.face(Placement { tile, first_edge }) }
  }))

  all = Set.of(by_tile.flatten()).keys()
  numbers: List<List<Size>> =
    by_tile.map(turns => turns.map(look => all.find(look) else panic("it's listed")))
  Looks {
    all,
    kinds,
    of_kind: index_of_kinds(all, kinds.size),
    with_edge: index_of_edges(all),
    numbers,
  }
}

pub fn Looks.number_of(self, placed: Placement) -> Size {
  claim result == number_for(self, placed)

  @numbers[placed.tile][placed.first_edge]
}

fn index_of_kinds(looks: [Look], tile_count: Size) -> List<BitSet> {
  claim result.size == tile_count and indexes_kinds(result, looks)

  var of_kind = List.filled(tile_count, BitSet.new())
  for number, look in looks {
    invariant every set in of_kind {
      every later in number..looks.size { not set.has(later) }
    }

    of_kind[look.kind].add(number)
  }

  of_kind
}

fn index_of_edges(looks: [Look]) -> Map<(Color, Size), BitSet> {
  claim indexes_edges(result, looks)

  var with_edge = Map<(Color, Size), BitSet>()
  for number, look in looks {
    for side, color in look.colors {
      with_edge.get_or_insert((color, side), BitSet.new()).add(number)
    }
  }

  with_edge
}

// Each way to lay a tile has a look with its colors and its kind, and the bitsets leave none out.
pub spec fn describes(looks: Looks, puzzle: Puzzle) -> Bool {
  looks.kinds.size == puzzle.tiles.size
    and looks.of_kind.size == puzzle.tiles.size
    and indexes_kinds(looks.of_kind, looks.all)
    and indexes_edges(looks.with_edge, looks.all)
    and every placed: Placement {
      if placed.tile < puzzle.tiles.size and placed.first_edge < puzzle.board.sides {
        has_look_for(looks, puzzle, placed)
      }
    }
}

pub spec fn has_look_for(looks: Looks, puzzle: Puzzle, placed: Placement) -> Bool {
  looks.all.get(number_for(looks, placed)) is some(look)
    and looks.kinds.get(placed.tile) == look.kind
    and puzzle.tiles.get(placed.tile) is some(tile)
    and placed.first_edge < tile.size
    and look.colors == tile[placed.first_edge..] + tile[..placed.first_edge]
}

pub spec fn number_for(looks: Looks, placed: Placement) -> Size {
  (looks.numbers.get(placed.tile) else []).get(placed.first_edge) else 0
}

pub spec fn indexes_kinds(of_kind: [BitSet], looks: [Look]) -> Bool {
  every number, look in looks {
    look.kind < of_kind.size
      and every kind, set in of_kind { set.has(number) == (look.kind == kind) }
  }
}

pub spec fn indexes_edges(with_edge: Map<(Color, Size), BitSet>, looks: [Look]) -> Bool {
  every number, look in looks {
    every side, color in look.colors {
      with_edge.get((color, side)) is some(set) and set.has(number)
    }
  }
}
