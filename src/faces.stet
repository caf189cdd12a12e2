// Numbers the different ways that a set's tiles can look on a space. Identical tiles share their
// faces, and so do the turns of a tile that leave it looking the same.
import bitset { BitSet }
import ./puzzle { Color, Placement, Puzzle, Tile, upright }

// A tile's *kind* is the first tile that's identical to it.
pub data Face { kind: Size, colors: Tile }

pub type Faces {
  pub readonly all: List<Face>,
  // The kind of each tile.
  pub readonly kinds: List<Size>,
  pub readonly of_kind: List<BitSet>,
  // The faces that have a color on a side.
  pub readonly with_edge: Map<(Color, Size), BitSet>,
  // The face for each tile and first edge.
  pub readonly numbers: List<List<Size>>,
}

pub fn Faces.new(puzzle: Puzzle) -> Faces {
  uprights = puzzle.tiles.map(tile => upright(tile))
  kinds: List<Size> =
    uprights.map(tile => uprights.find(tile) else panic("a tile is identical to itself"))
  by_tile = List.filled_by(kinds.size, tile => List.filled_by(puzzle.board.sides, first_edge => {
    Face { kind: kinds[tile], colors: puzzle.face(Placement { tile, first_edge }) }
  }))

  all = Set.of(by_tile.flatten()).keys()
  numbers: List<List<Size>> =
    by_tile.map(turns => turns.map(face => all.find(face) else panic("it's listed")))
  Faces {
    all,
    kinds,
    of_kind: index_of_kinds(all, kinds.size),
    with_edge: index_of_edges(all),
    numbers,
  }
}

pub fn Faces.number_of(self, placed: Placement) -> Size { @numbers[placed.tile][placed.first_edge] }

fn index_of_kinds(faces: [Face], tile_count: Size) -> List<BitSet> {
  var of_kind = List.filled(tile_count, BitSet.new())
  for number, face in faces { of_kind[face.kind].add(number) }
  of_kind
}

fn index_of_edges(faces: [Face]) -> Map<(Color, Size), BitSet> {
  var with_edge = Map<(Color, Size), BitSet>()
  for number, face in faces {
    for side, color in face.colors {
      with_edge.get_or_insert((color, side), BitSet.new()).add(number)
    }
  }

  with_edge
}
