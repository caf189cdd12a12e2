// The bitsets of pieces again, laid out so that a survey can look up 64 layouts' candidates at
// once.
//
// For each side, the pieces are numbered by their color on that side, and each color's have
// a *word* of up to four bytes to themselves, in the order that a walk tries them. So the
// intersection with a color's set is just that color's word of the other set, and the rest needn't
// be read.
import ./pieces { Pieces }
import ./rows { Places, Row, width, zeros }

pub const max_word_bytes = 4

// A word for each lane, with each of its bytes in a row.
pub type Words = [Row; max_word_bytes]

// A piece for each lane: its tile, and its colors clockwise after the side that it's looked up by.
pub data Faces { tiles: Row = zeros, edges: [Row; 3] = [zeros; 3] }

pub data Lookups {
  word_bytes: Size,
  // In the lane of each color: its word of the set of all pieces, and the tile for each bit.
  all: Words,
  tiles: List<[Row; 8]>,
  // Where each color's pieces begin in `faces_by`, and where its words begin in `with_edge`.
  face_starts: Places,
  word_starts: Places,
  faces: List<Faces>,
  words: List<Words>,
  // For each piece and side, the piece's bit in its color's word.
  bits: List<[u8; 4]>,
}

// Returns none unless each color fits a lane, and its pieces fit a word.
pub fn Lookups.of(pieces: Pieces, sides: Size) -> Lookups? {
  if pieces.highest_color >= width { return none }
  if sides == 3 { lookups_with(pieces, 3) } else { lookups_with(pieces, 4) }
}

pub inline fn Lookups.faces_by(self, side: Size) -> [Faces] { @faces.chunk(side, @faces.size / 4) }

// Returns the sets of pieces that have each color on one of the edges clockwise after a side.
pub inline fn Lookups.with_edge(self, side: Size, edge: Size) -> [Words] {
  @words.chunk(3 * side + edge, @words.size / 12)
}

inline fn lookups_with(pieces: Pieces, sides: Size) -> Lookups? {
  colors = Int(pieces.highest_color) + 1

  // A color is on as many pieces' first side as on any other.
  var counts = [0; width]
  for face in pieces.faces { counts[face[0]] += 1 }

  var all = [zeros; max_word_bytes], face_starts = Places {}, word_starts = Places {}
  var start = 0, word_bytes = 0
  for color, count in counts[..colors] {
    word_bytes = max(word_bytes, count.ceil_div(8))
    if word_bytes > max_word_bytes { return none }
    for byte, bits in u32((u64(1) << count) - 1).le_bytes() { all[byte][color] = bits }
    face_starts.set(color, start)
    word_starts.set(color, color * colors)
    start += count
  }

  (face_rows, word_rows) = (pieces.faces.size.ceil_div(width), (colors * colors).ceil_div(width))
  var tiles = List.filled(word_bytes, [zeros; 8]), bits = List.filled(pieces.faces.size, [u8(0); 4])
  var faces = List.filled(4 * face_rows, Faces {})
  var words = List.filled(12 * word_rows, [zeros; max_word_bytes])
  var numbered = [zeros; 4]
  for piece, face in pieces.faces {
    tile = u8(pieces.placements[piece].tile)
    for side in 0..sides {
      color = Int(face[side])
      bit = numbered[side][color]
      numbered[side][color] += 1
      bits[piece][side] = bit
      if side == 0 { tiles[bit / 8][bit % 8][color] = tile }

      at = face_starts.get(color) + Int(bit)
      edit found = faces[side * face_rows + at / width]
      found.tiles[at % width] = tile
      for edge in 0..sides - 1 {
        other = u8(face[(side + 1 + edge) % sides])
        found.edges[edge][at % width] = other
        word = color * colors + Int(other)
        edit set = words[(3 * side + edge) * word_rows + word / width]
        set[bit / 8][word % width] |= u8(1) << (bit % 8)
      }
    }
  }

  Lookups { word_bytes, all, tiles, face_starts, word_starts, faces, words, bits }
}
