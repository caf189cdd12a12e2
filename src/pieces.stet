// The bitsets that the search looks candidates up in.
//
// A *piece* is a tile in one rotation. Rotations that look the same are a single piece. A set of
// pieces is `words` u64s with a bit for each, and a table of sets keeps them end to end.
import ./puzzle { Color, Placement, Puzzle }

// A piece's color on each side. A triangle leaves the last one unused.
pub type Face = [Color; 4]

// Pieces are numbered in the order of their tiles, and then of their first edges.
pub type Pieces {
  pub readonly words: Size,
  pub readonly highest_color: Color,
  pub readonly placements: List<Placement>,
  pub readonly faces: List<Face>,
  // The pieces that have a color on a side, at `edge_index(color, side)`.
  pub readonly with_edge: List<u64>,
  // The pieces that are available while the board is empty. Of identical tiles, only the first that
  // hasn't been placed is available, so the search never tries swapping them.
  pub readonly available_at_start: List<u64>,
  // For each tile, the bits that flip when it's placed: its own, and the next identical tile's.
  pub readonly flips: List<u64>,
  pub readonly twins: List<Twins>,
}

// Two identical tiles, with no other between them.
pub data Twins { earlier: Size, later: Size }

pub inline fn edge_index(color: Color, side: u8) -> Size { 4 * Int(color) + Int(side) }

pub fn Pieces.new(puzzle: Puzzle) -> Pieces {
  if puzzle.board.sides == 3 { pieces_with(puzzle, 3) } else { pieces_with(puzzle, 4) }
}

inline fn pieces_with(puzzle: Puzzle, sides: Size) -> Pieces {
  tile_count = puzzle.tiles.size
  var placements = List<Placement>(), faces = List<Face>()
  placements.reserve(tile_count * sides)
  faces.reserve(tile_count * sides)
  var kinds = List.filled(tile_count, u64.max_value()), highest_color: Color = 0
  var first_pieces = List<Size>.filled(tile_count + 1, 0)
  for tile, colors in puzzle.tiles {
    unturned = face_of(colors, 0, sides)
    for first_edge in 0..sides {
      face = face_of(colors, first_edge, sides)
      if first_edge > 0 and number_of(face) == number_of(unturned) { break }
      placements.push(Placement { tile, first_edge })
      faces.push(face)
      kinds[tile] = min(kinds[tile], number_of(face))
      highest_color = max(highest_color, face[0])
    }

    first_pieces[tile + 1] = faces.size
  }

  words = faces.size.ceil_div(64)
  var with_edge = List.filled((edge_index(highest_color, 3) + 1) * words, u64(0))
  var flips = List.filled(tile_count * words, u64(0))
  var available_at_start = List.filled(words, u64(0))
  for piece, face in faces {
    for side in 0..sides {
      flip(edit with_edge, edge_index(face[side], u8(side)) * words, piece)
    }

    flip(edit flips, placements[piece].tile * words, piece)
    flip(edit available_at_start, 0, piece)
  }

  twins = twins_among(kinds)
  for Twins { earlier, later } in twins {
    for piece in first_pieces[later]..first_pieces[later + 1] {
      flip(edit flips, earlier * words, piece)
      flip(edit available_at_start, 0, piece)
    }
  }

  Pieces { words, highest_color, placements, faces, with_edge, available_at_start, flips, twins }
}

inline fn face_of(colors: [Color], first_edge: Size, sides: Size) -> Face {
  var face: Face = [0; 4]
  for side in 0..sides { face[side] = colors[(first_edge + side) % sides] }
  face
}

inline fn number_of(face: Face) -> u64 {
  u64(face[0]) | (u64(face[1]) << 16) | (u64(face[2]) << 32) | (u64(face[3]) << 48)
}

// Tiles are identical when they're of the same kind.
simd fn twins_among(kinds: [u64]) -> List<Twins> {
  var twins = List<Twins>()
  for later, kind in kinds {
    // Counting is vectorized, and most tiles are the only one of their kind.
    if kinds.count(other => other == kind) == 1 { continue }
    earlier = kinds[..later].find_last(kind) else continue
    twins.push(Twins { earlier, later })
  }

  twins
}

// Flips a piece's bit in the set that begins at `start`.
inline fn flip(edit sets: [u64], start: Size, piece: Size) {
  sets[start + piece / 64] ^= u64(1) << (piece % 64)
}
