// The bitsets that the search looks candidates up in.
//
// A *piece* is a tile in one rotation. Rotations that look the same are a single piece. A set of
// pieces is `words` u64s with a bit for each, and a table of sets keeps them end to end.
import ./puzzle { Color, Placement, Puzzle }

part proofs/pieces

// A piece's color on each side. A triangle leaves the last one unused.
pub type Face = [Color; 4]

// Pieces are numbered in the order of their tiles, and then of their first edges.
pub type Pieces {
  pub readonly words: Size,
  pub readonly highest_color: Color,
  pub readonly placements: List<Placement>,
  pub readonly faces: List<Face>,
  // The pieces that have a color on a side, at `edge_index(color, side)`.
  pub readonly with_edge: List<u64>,
  // The pieces that are available while the board is empty. Of identical tiles, only the first that
  // hasn't been placed is available, so the search never tries swapping them.
  pub readonly available_at_start: List<u64>,
  // For each tile, the bits that flip when it's placed: its own, and the next identical tile's.
  pub readonly flips: List<u64>,
  pub readonly twins: List<Twins>,
}

// Two identical tiles, with no other between them.
pub data Twins { earlier: Size, later: Size }

pub inline fn edge_index(color: Color, side: u8) -> Size { 4 * Int(color) + Int(side) }

pub fn Pieces.new(puzzle: Puzzle) -> Pieces {
  claim describes(result, puzzle)

  if puzzle.board.sides == 3 { pieces_with(puzzle, 3) } else { pieces_with(puzzle, 4) }
}

pub fn Pieces.tile_count(self) -> Size { @placements[@placements.size - 1].tile + 1 }

inline fn pieces_with(puzzle: Puzzle, sides: Size) -> Pieces {
  proved require sides == puzzle.board.sides
  claim describes(result, puzzle)

  Listing { placements, faces, kinds, first_pieces, highest_color } = listing_of(puzzle, sides)
  words = faces.size.ceil_div(64)
  with_edge = index_of_edges(faces, highest_color, words, sides)
  var flips = empty_sets(puzzle.tiles.size, words), available_at_start = empty_sets(1, words)
  add_pieces(edit flips, edit available_at_start, words, placements)

  twins = twins_among(kinds)
  prove every pair in twins { are_identical(puzzle, pair.earlier, pair.later) } by {
    one_kind_is_identical(puzzle, pair.earlier, pair.later, kinds[pair.later])
  }

  for at, pair in twins {
    invariant starts_with_first_twins(available_at_start, words, placements, twins[..at])
    invariant flips_tile_and_twin(flips, words, placements, twins[..at])

    (from, to) = (first_pieces[pair.later], first_pieces[pair.later + 1])
    flip_all(edit flips, words, pair.earlier, from, to)
    flip_all(edit available_at_start, words, 0, from, to)
  }

  Pieces { words, highest_color, placements, faces, with_edge, available_at_start, flips, twins }
}

// A tile's kind is the least number of any of its faces. Its pieces begin at `first_pieces[tile]`.
data Listing {
  placements: List<Placement>,
  faces: List<Face>,
  kinds: List<u64>,
  first_pieces: List<Size>,
  highest_color: Color,
}

inline fn listing_of(puzzle: Puzzle, sides: Size) -> Listing {
  proved require sides == puzzle.board.sides
  claim lists_tiles(result.placements, result.faces, puzzle, puzzle.tiles.size)
  claim finds_tiles(result.first_pieces, result.placements, puzzle.tiles.size)
  claim result.kinds.size == puzzle.tiles.size
  claim every tile, kind in result.kinds { is_kind_of(puzzle, tile, kind) }

  tile_count = puzzle.tiles.size
  var placements = List<Placement>(), faces = List<Face>()
  placements.reserve(tile_count * sides)
  faces.reserve(tile_count * sides)
  var kinds = List.filled(tile_count, u64(0)), highest_color: Color = 0
  var first_pieces = List<Size>.filled(tile_count + 1, 0)
  for tile in 0..tile_count {
    invariant finds_tiles(first_pieces, placements, tile) and first_pieces[tile] == faces.size

    kinds[tile] = list_tile(edit placements, edit faces, edit highest_color, puzzle, tile, sides)
    first_pieces[tile + 1] = faces.size
  }

  Listing { placements, faces, kinds, first_pieces, highest_color }
}

// Adds a tile's pieces, and returns its kind.
inline fn list_tile(
  edit placements: List<Placement>,
  edit faces: List<Face>,
  edit highest_color: Color,
  puzzle: Puzzle,
  tile: Size,
  sides: Size,
) -> u64 {
  proved require sides == puzzle.board.sides, lists_tiles(placements, faces, puzzle, tile)
  claim lists_tiles(placements, faces, puzzle, tile + 1) and is_kind_of(puzzle, tile, result)
  claim (old placements).is_prefix_of(placements)
  claim every piece in old placements.size..placements.size { placements[piece].tile == tile }

  spec (earlier_placements, earlier_faces) = (placements, faces)
  spec start = faces.size
  unturned = face_of(puzzle, tile, 0, sides)
  var kind = number_of(unturned)
  for first_edge in 0..sides {
    invariant placements.size == start + first_edge and faces.size == placements.size
    invariant earlier_placements.is_prefix_of(placements) and earlier_faces.is_prefix_of(faces)
    invariant every piece in start..faces.size {
      placements[piece].tile == tile
        and placements[piece].first_edge == piece - start
        and faces[piece] == face_for(puzzle, tile, piece - start)
    }

    invariant is_kind_of(puzzle, tile, kind)

    face = face_of(puzzle, tile, first_edge, sides)
    if first_edge > 0 and number_of(face) == number_of(unturned) {
      proof numbers_differ(face, unturned)
      proof faces_repeat(puzzle, tile, first_edge)
      break
    }

    placements.push(Placement { tile, first_edge })
    faces.push(face)
    kind = min(kind, number_of(face))
    highest_color = max(highest_color, face[0])
  }

  prove every edge in 0..sides {
    any turns in 0..faces.size - start { faces[start + turns] == face_for(puzzle, tile, edge) }
  }

  kind
}

inline fn face_of(puzzle: Puzzle, tile: Size, first_edge: Size, sides: Size) -> Face {
  proved require sides == puzzle.board.sides
  claim result == face_for(puzzle, tile, first_edge)

  colors = puzzle.tiles[tile][..]
  var face: Face = [0; 4]
  for side in 0..sides { face[side] = colors[(first_edge + side) % sides] }
  face
}

inline fn number_of(face: Face) -> u64 {
  u64(face[0]) | (u64(face[1]) << 16) | (u64(face[2]) << 32) | (u64(face[3]) << 48)
}

inline fn index_of_edges(
  faces: [Face],
  highest_color: Color,
  words: Size,
  sides: Size,
) -> List<u64> {
  proved require faces.size <= 64 * words, sides <= 4
  claim indexes_edges(result, words, faces, sides)

  var with_edge = empty_sets(edge_index(highest_color, 3) + 1, words)
  for piece, face in faces {
    for side in 0..sides {
      add(edit with_edge, words, edge_index(face[side], u8(side)), piece)
    }
  }

  with_edge
}

// Fills the tables as if no two tiles were identical.
inline fn add_pieces(
  edit flips: [u64],
  edit available: [u64],
  words: Size,
  placements: [Placement],
) {
  proved require placements.size <= 64 * words, available.size == words
  proved require are_empty(flips, words), are_empty(available, words)
  claim starts_with_first_twins(available, words, placements, [])
  claim flips_tile_and_twin(flips, words, placements, [])

  for piece, placed in placements {
    invariant every other, its in placements {
      every tile: Size {
        is_in(flips, words, tile, other) == (other < piece and its.tile == tile)
      }
    }

    add(edit flips, words, placed.tile, piece)
    add(edit available, words, 0, piece)
  }
}

// Tiles are identical when they're of the same kind.
simd fn twins_among(kinds: [u64]) -> List<Twins> {
  claim pairs_kinds(result, kinds, kinds.size)

  var twins = List<Twins>()
  for later, kind in kinds {
    invariant pairs_kinds(twins, kinds, later)

    // Counting is vectorized, and most tiles are the only one of their kind.
    if kinds.count(other => other == kind) == 1 { continue }
    earlier = kinds[..later].find_last(kind) else continue
    twins.push(Twins { earlier, later })
  }

  twins
}

inline fn empty_sets(count: Size, words: Size) -> List<u64> {
  claim result.size == count * words and are_empty(result, words)

  List.filled(count * words, u64(0))
}

inline fn add(edit sets: [u64], words: Size, set: Size, piece: Size) {
  proved require piece < 64 * words
  claim every other_set: Size {
    every other: Size {
      is_in(sets, words, other_set, other)
        == (is_in(old sets, words, other_set, other) or other_set == set and other == piece)
    }
  }

  sets[set * words + piece / 64] |= u64(1) << (piece % 64)
}

// Flips the bits of a range of pieces in one set.
inline fn flip_all(edit sets: [u64], words: Size, set: Size, from: Size, to: Size) {
  proved require to <= 64 * words
  claim is_flipped(sets, old sets, words, set, from, to)

  for piece in from..to {
    spec before = sets
    sets[set * words + piece / 64] ^= u64(1) << (piece % 64)
    proof one_bit_flips(sets, before, words, set, piece)
  }
}

// Nothing that fits is missing from the tables, and what they say of each piece is true.
pub spec fn describes(pieces: Pieces, puzzle: Puzzle) -> Bool {
  opaque
  pieces.faces.size <= 64 * pieces.words
    and lists_tiles(pieces.placements, pieces.faces, puzzle, puzzle.tiles.size)
    and indexes_edges(pieces.with_edge, pieces.words, pieces.faces, puzzle.board.sides)
    and pairs_identical_tiles(pieces.twins, puzzle)
    and starts_with_first_twins(
      pieces.available_at_start, pieces.words, pieces.placements, pieces.twins,
    )
    and flips_tile_and_twin(pieces.flips, pieces.words, pieces.placements, pieces.twins)
}

// Each piece is one of the first `count` tiles, and each way to turn one of those is a piece.
pub spec fn lists_tiles(
  placements: [Placement],
  faces: [Face],
  puzzle: Puzzle,
  count: Int,
) -> Bool {
  placements.size == faces.size
    and every piece, placed in placements {
      placed.tile < count
        and placed.first_edge < puzzle.board.sides
        and faces[piece] == face_for(puzzle, placed.tile, placed.first_edge)
    }
    and every tile in 0..count {
      every edge in 0..puzzle.board.sides {
        has_piece(placements, faces, tile, face_for(puzzle, tile, edge))
      }
    }
}

pub spec fn has_piece(placements: [Placement], faces: [Face], tile: Int, face: Face) -> Bool {
  any piece, placed in placements { placed.tile == tile and faces.get(piece) == face }
}

// Returns the face of a tile that's turned to the given edge.
pub spec fn face_for(puzzle: Puzzle, tile: Int, first_edge: Int) -> Face {
  opaque
  spun(puzzle.tiles.get(tile) else [], first_edge, puzzle.board.sides)
}

pub spec fn spun(colors: [Color], first_edge: Int, sides: Int) -> Face {
  if sides == 3 {
    [
      colors.get(first_edge % 3) else 0,
      colors.get((first_edge + 1) % 3) else 0,
      colors.get((first_edge + 2) % 3) else 0,
      0,
    ]
  } else {
    [
      colors.get(first_edge % 4) else 0,
      colors.get((first_edge + 1) % 4) else 0,
      colors.get((first_edge + 2) % 4) else 0,
      colors.get((first_edge + 3) % 4) else 0,
    ]
  }
}

pub spec fn is_in(sets: [u64], words: Int, set: Int, piece: Int) -> Bool {
  opaque
  0 <= piece < 64 * words and has_bit(sets.get(set * words + piece / 64) else 0, piece % 64)
}

pub spec fn indexes_edges(with_edge: [u64], words: Int, faces: [Face], sides: Int) -> Bool {
  every piece, face in faces {
    every side in 0..min(sides, 4) { is_in(with_edge, words, 4 * Int(face[side]) + side, piece) }
  }
}

// Returns the identical tile that has to be placed before this one.
pub spec fn twin_before(twins: [Twins], tile: Int) -> Size? {
  claim if result is some(earlier) {
    any pair in twins { pair.earlier == earlier and pair.later == tile }
  }

  last = twins.last() else return none
  if last.later == tile { last.earlier } else { twin_before(twins[..twins.size - 1], tile) }
}

pub spec fn pairs_identical_tiles(twins: [Twins], puzzle: Puzzle) -> Bool {
  every pair in twins {
    pair.earlier < pair.later and are_identical(puzzle, pair.earlier, pair.later)
  }
}

pub spec fn are_identical(puzzle: Puzzle, one: Int, other: Int) -> Bool {
  any edge in 0..puzzle.board.sides {
    any other_edge in 0..puzzle.board.sides {
      face_for(puzzle, one, edge) == face_for(puzzle, other, other_edge)
    }
  }
}

pub spec fn starts_with_first_twins(
  set: [u64],
  words: Int,
  placements: [Placement],
  twins: [Twins],
) -> Bool {
  set.size == words and every piece, placed in placements {
    is_in(set, words, 0, piece) == (twin_before(twins, placed.tile) is none)
  }
}

pub spec fn flips_tile_and_twin(
  flips: [u64],
  words: Int,
  placements: [Placement],
  twins: [Twins],
) -> Bool {
  every piece, placed in placements {
    every tile: Size {
      is_in(flips, words, tile, piece)
        == (placed.tile == tile or twin_before(twins, placed.tile) == tile)
    }
  }
}
