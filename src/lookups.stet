// The bitsets of pieces again, laid out so that a survey can look up 64 layouts' candidates at
// once.
//
// For each side, the pieces are numbered by their color on that side, and each color's have
// a *word* of up to four bytes to themselves, in the order that a walk tries them. So the
// intersection with a color's set is just that color's word of the other set, and the rest needn't
// be read.
import ./pieces { Face, Pieces }
import ./rows { Page, Row, Starts, page_size, width, zeros }

pub const max_word_bytes = 4
const max_word_bits = 8 * max_word_bytes

// A page of words, with each of their bytes apart.
pub type Words = [Page; max_word_bytes]

// A page of pieces: their tiles, and their colors clockwise after the side that they're numbered
// by.
pub data FacePage { tiles: Page = [0; page_size], edges: [Page; 3] = [[0; page_size]; 3] }

// In the lane of each color, where a bitset of tiles has the tile of one of the color's pieces.
pub data TileBits {
  bytes: Row = zeros,
  bits: Row = zeros,  // This is 0 for a color that has too few pieces.
}

pub data Lookups {
  word_bytes: Size,
  // For each bit of a word: its tiles, and the first and last of a bitset's bytes that they're in.
  tiles: List<TileBits>,
  first_bytes: [u8; max_word_bits],
  last_bytes: [u8; max_word_bits],
  // Where each color's pieces begin in `faces_by`, and where its words begin in `with_edge`.
  face_starts: Starts,
  word_starts: Starts,
  faces: List<FacePage>,
  words: List<Words>,
  // For each piece and side, the piece's bit in its color's word.
  bits: List<[u8; 4]>,
}

// Returns none unless each color fits a lane, and its pieces fit a word.
pub fn Lookups.of(pieces: Pieces, sides: Size) -> Lookups? {
  proved require 3 <= sides <= 4
  claim if result is some(lookups) { lays_out(lookups, pieces, sides) }

  if pieces.highest_color >= width { return none }
  if sides == 3 { lookups_with(pieces, 3) } else { lookups_with(pieces, 4) }
}

pub inline fn Lookups.faces_by(self, side: Size) -> [FacePage] {
  @faces.chunk(side, @faces.size / 4)
}

// Returns the sets of pieces that have each color on one of the edges clockwise after a side.
pub inline fn Lookups.with_edge(self, side: Size, edge: Size) -> [Words] {
  @words.chunk(3 * side + edge, @words.size / 12)
}

inline fn lookups_with(pieces: Pieces, sides: Size) -> Lookups? {
  proved require 3 <= sides <= 4
  claim if result is some(lookups) { lays_out(lookups, pieces, sides) }

  colors = Int(pieces.highest_color) + 1

  // A color is on as many pieces' first side as on any other.
  var counts = [0; width]
  for face in pieces.faces { counts[face[0]] += 1 }

  var face_starts = Starts {}, word_starts = Starts {}
  var start = 0, word_bits = 0
  for color, count in counts[..colors] {
    word_bits = max(word_bits, count)
    if count > max_word_bits { return none }
    face_starts.set(color, start)
    word_starts.set(color, color * colors)
    start += count
  }

  (face_pages, word_pages) =
    (pieces.faces.size.ceil_div(page_size), (colors * colors).ceil_div(page_size))
  var tiles = List.filled(word_bits, TileBits {}), bits = List.filled(pieces.faces.size, [u8(0); 4])
  var faces = List.filled(4 * face_pages, FacePage {})
  var words = List.filled(12 * word_pages, [[u8(0); page_size]; max_word_bytes])
  var numbered = [zeros; 4]
  var first_bytes = [u8(255); max_word_bits]
  var last_bytes = [u8(0); max_word_bits]
  for piece, face in pieces.faces {
    invariant every done in 0..piece {
      every side in 0..sides { has_side(words, bits, pieces, sides, done, side) }
    }

    tile = u8(pieces.placements[piece].tile)
    spec (words_before, bits_before) = (words, bits)
    for side in 0..sides {
      invariant keeps_bits(words_before, words)
      invariant bits.size == bits_before.size
        and every done in 0..piece { bits[done] == bits_before[done] }
      invariant every other in 0..sides {
        every color in 0..width {
          numbered[other][color] == rank(pieces.faces, piece + Int(other < side), other, color)
        }
      }

      invariant every done in 0..side { has_side(words, bits, pieces, sides, piece, done) }

      color = Int(face[side])
      bit = numbered[side][color]
      numbered[side][color] += 1
      bits[piece][side] = bit
      if side == 0 {
        tiles[bit].bytes[color] = tile / 8
        tiles[bit].bits[color] = u8(1) << (tile % 8)
        first_bytes[bit] = min(first_bytes[bit], tile / 8)
        last_bytes[bit] = tile / 8
      }

      at = face_starts.get(color) + Int(bit)
      edit found = faces[side * face_pages + at / page_size]
      found.tiles[at % page_size] = tile
      spec words_at_side = words
      for edge in 0..sides - 1 {
        invariant keeps_bits(words_at_side, words)
        invariant every done in 0..edge { has_edge(words, pieces, sides, face, side, done, bit) }

        other = u8(face[(side + 1 + edge) % sides])
        found.edges[edge][at % page_size] = other
        word = color * colors + Int(other)
        set_bit(
          edit words,
          (3 * side + edge) * word_pages + word / page_size,
          word % page_size,
          bit,
        )
      }
    }
  }

  Lookups {
    word_bytes: word_bits.ceil_div(8),
    tiles,
    first_bytes,
    last_bytes,
    face_starts,
    word_starts,
    faces,
    words,
    bits,
  }
}

inline fn set_bit(edit words: [Words], page: Size, at: Size, bit: u8) {
  claim is_set(words, page, at, bit) and keeps_bits(old words, words)

  words[page][bit / 8][at] |= u8(1) << (bit % 8)
}

// A piece's bit is its rank among those with its color on that side, which is the order that a
// walk tries them in. It's set in the word for that color and each of the piece's others.
spec fn lays_out(lookups: Lookups, pieces: Pieces, sides: Int) -> Bool {
  opaque
  every piece in 0..pieces.faces.size {
    every side in 0..min(sides, 4) {
      has_side(lookups.words, lookups.bits, pieces, sides, piece, side)
    }
  }
}

spec fn has_side(
  words: [Words],
  bits: [[u8; 4]],
  pieces: Pieces,
  sides: Int,
  piece: Int,
  side: Int,
) -> Bool {
  face = pieces.faces.get(piece) else return false
  bit = bits.get(piece)?.get(side) else return false
  bit == rank(pieces.faces, piece, side, face.get(side) else 0)
    and every edge in 0..sides - 1 { has_edge(words, pieces, sides, face, side, edge, bit) }
}

spec fn rank(faces: [Face], end: Int, side: Int, color: Int) -> Int {
  if end <= 0 { return 0 }
  rank(faces, end - 1, side, color) + Int((faces.get(end - 1) else [0; 4]).get(side) == color)
}

spec fn has_edge(
  words: [Words],
  pieces: Pieces,
  sides: Int,
  face: Face,
  side: Int,
  edge: Int,
  bit: u8,
) -> Bool {
  colors = Int(pieces.highest_color) + 1
  word = Int(face.get(side) else 0) * colors + (face.get((side + 1 + edge) % max(sides, 1)) else 0)
  is_set(words, (3 * side + edge) * (words.size / 12) + word / page_size, word % page_size, bit)
}

pub spec fn is_set(words: [Words], page: Int, at: Int, bit: u8) -> Bool {
  opaque
  bytes = words.get(page)?.get(bit / 8) else return false
  ((bytes.get(at) else 0) >> (bit % 8)) & 1 == 1
}

spec fn keeps_bits(before: [Words], after: [Words]) -> Bool {
  after.size == before.size and every page in 0..before.size {
    every at in 0..page_size {
      every bit: u8 {
        if is_set(before, page, at, bit) { is_set(after, page, at, bit) }
      }
    }
  }
}
