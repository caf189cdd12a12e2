// The bitsets that the search looks candidates up in.
//
// A *piece* is a tile in one rotation. Rotations that look the same are a single piece. A set of
// pieces is `words` u64s with a bit for each, and a table of sets keeps them end to end.
import ./puzzle { Color, Placement, Puzzle, Tile, turned, upright }

// A piece's color on each side. A triangle leaves the last one unused.
pub type Face = [Color; 4]

// Pieces are numbered in the order of their tiles, and then of their first edges.
pub type Pieces {
  pub readonly words: Size,
  pub readonly placements: List<Placement>,
  pub readonly faces: List<Face>,
  // The pieces that have a color on a side, at `edge_index(color, side)`.
  pub readonly with_edge: List<u64>,
  // The pieces that are available while the board is empty. Of identical tiles, only the first that
  // hasn't been placed is available, so the search never tries swapping them.
  pub readonly available_at_start: List<u64>,
  // For each piece, the bits that flip when it's placed: its tile's, and the next identical tile's.
  pub readonly flips: List<u64>,
}

pub inline fn edge_index(color: Color, side: u8) -> Size { 4 * Int(color) + Int(side) }

pub fn Pieces.new(puzzle: Puzzle) -> Pieces {
  placements = distinct_rotations(puzzle.tiles)
  words = placements.size.ceil_div(64)
  highest_color = puzzle.tiles.flatten().max() else panic("a board has a space")

  var faces = List<Face>(), of_tile = List.filled(puzzle.tiles.size * words, u64(0))
  var with_edge = List.filled((edge_index(highest_color, 3) + 1) * words, u64(0))
  for piece, placement in placements {
    var face: Face = [0; 4]
    for side, color in puzzle.face(placement) {
      face[side] = color
      add(edit with_edge.chunk(edge_index(color, u8(side)), words), piece)
    }

    faces.push(face)
    add(edit of_tile.chunk(placement.tile, words), piece)
  }

  var available_at_start = List.filled(words, u64(0)), tile_flips = copy of_tile
  var latest_of_kind = Map<Tile, Size>()
  for tile, colors in puzzle.tiles {
    kind = upright(colors)
    if latest_of_kind.get(kind) is some(twin) {
      add_all(edit tile_flips.chunk(twin, words), of_tile.chunk(tile, words))
    } else {
      add_all(edit available_at_start, of_tile.chunk(tile, words))
    }

    latest_of_kind[kind] = tile
  }

  var flips = List<u64>()
  for placement in placements { flips.extend(tile_flips.chunk(placement.tile, words)) }

  Pieces { words, placements, faces, with_edge, available_at_start, flips }
}

fn distinct_rotations(tiles: [Tile]) -> List<Placement> {
  var placements = List<Placement>()
  for tile, colors in tiles {
    for first_edge in 0..colors.size {
      if first_edge > 0 and turned(colors, first_edge) == colors { break }
      placements.push(Placement { tile, first_edge })
    }
  }

  placements
}

fn add(edit set: [u64], piece: Size) { set[piece / 64] |= u64(1) << (piece % 64) }

fn add_all(edit set: [u64], others: [u64]) {
  for word, bits in others { set[word] |= bits }
}
