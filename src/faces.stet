// Numbers the different ways that a set's tiles can look on a space. Identical tiles share their
// faces, and so do the turns of a tile that leave it looking the same.
import bitset { BitSet }
import ./puzzle { Color, Placement, Puzzle, Tile, upright }

// A tile's *kind* is the first tile that's identical to it.
pub data Face { kind: Size, colors: Tile }

pub type Faces {
  pub readonly all: List<Face>,
  // The kind of each tile.
  pub readonly kinds: List<Size>,
  pub readonly of_kind: List<BitSet>,
  // The faces that have a color on a side.
  pub readonly with_edge: Map<(Color, Size), BitSet>,
  // The face for each tile and first edge.
  pub readonly numbers: List<List<Size>>,
}

pub fn Faces.new(puzzle: Puzzle) -> Faces {
  claim describes(result, puzzle)

  uprights = puzzle.tiles.map(tile => upright(tile))
  kinds: List<Size> =
    uprights.map(tile => uprights.find(tile) else panic("a tile is identical to itself"))
  by_tile = List.filled_by(kinds.size, tile => List.filled_by(puzzle.board.sides, first_edge => {
    Face { kind: kinds[tile], colors: puzzle.face(Placement { tile, first_edge }) }
  }))

  all = Set.of(by_tile.flatten()).keys()
  numbers: List<List<Size>> =
    by_tile.map(turns => turns.map(face => all.find(face) else panic("it's listed")))
  Faces {
    all,
    kinds,
    of_kind: index_of_kinds(all, kinds.size),
    with_edge: index_of_edges(all),
    numbers,
  }
}

pub fn Faces.number_of(self, placed: Placement) -> Size {
  claim result == number_for(self, placed)

  @numbers[placed.tile][placed.first_edge]
}

fn index_of_kinds(faces: [Face], tile_count: Size) -> List<BitSet> {
  claim result.size == tile_count and indexes_kinds(result, faces)

  var of_kind = List.filled(tile_count, BitSet.new())
  for number, face in faces {
    invariant every set in of_kind {
      every later in number..faces.size { not set.has(later) }
    }

    of_kind[face.kind].add(number)
  }

  of_kind
}

fn index_of_edges(faces: [Face]) -> Map<(Color, Size), BitSet> {
  claim indexes_edges(result, faces)

  var with_edge = Map<(Color, Size), BitSet>()
  for number, face in faces {
    for side, color in face.colors {
      with_edge.get_or_insert((color, side), BitSet.new()).add(number)
    }
  }

  with_edge
}

// Each way to lay a tile has a face with its colors and its kind, and the bitsets leave none out.
pub spec fn describes(faces: Faces, puzzle: Puzzle) -> Bool {
  faces.kinds.size == puzzle.tiles.size
    and faces.of_kind.size == puzzle.tiles.size
    and indexes_kinds(faces.of_kind, faces.all)
    and indexes_edges(faces.with_edge, faces.all)
    and every placed: Placement {
      if placed.tile < puzzle.tiles.size and placed.first_edge < puzzle.board.sides {
        has_face_for(faces, puzzle, placed)
      }
    }
}

pub spec fn has_face_for(faces: Faces, puzzle: Puzzle, placed: Placement) -> Bool {
  faces.all.get(number_for(faces, placed)) is some(face)
    and faces.kinds.get(placed.tile) == face.kind
    and puzzle.tiles.get(placed.tile) is some(tile)
    and placed.first_edge < tile.size
    and face.colors == tile[placed.first_edge..] + tile[..placed.first_edge]
}

pub spec fn number_for(faces: Faces, placed: Placement) -> Size {
  (faces.numbers.get(placed.tile) else []).get(placed.first_edge) else 0
}

pub spec fn indexes_kinds(of_kind: [BitSet], faces: [Face]) -> Bool {
  every number, face in faces {
    face.kind < of_kind.size
      and every kind, set in of_kind { set.has(number) == (face.kind == kind) }
  }
}

pub spec fn indexes_edges(with_edge: Map<(Color, Size), BitSet>, faces: [Face]) -> Bool {
  every number, face in faces {
    every side, color in face.colors {
      with_edge.get((color, side)) is some(set) and set.has(number)
    }
  }
}
