// Where a space has a lone contact, many of its candidates leave the next space needing two colors
// that no piece has. Those are *barren*, and a survey only counts them. A *screen* has the set of
// all the others, for each color at the next space's other contact.
import ./lookups { Lookups, Words, is_set, max_word_bytes }
import ./pieces { Face, Pieces }
import ./rows { Row, page_size, row, width, zeros }
import ./schedule { Corner }

part proofs/screens

// Each screen's words are laid out like those of `Lookups.with_edge`.
pub type Screens { pages: Size, words: List<Words> }

type Kept = [Row; max_word_bytes]

// Returns none if the colors are so few that most pairs of them have a piece.
pub simd fn Screens.of(
  corners: [Corner],
  pieces: Pieces,
  lookups: Lookups,
  sides: Size,
) -> Screens? {
  claim if result is some(screens) {
    every number, corner in corners {
      spares_the_fertile(screens.words, number * screens.pages, corner, pieces, lookups)
    }
  }

  colors = Int(pieces.highest_color) + 1
  if pieces.faces.size > colors * colors { return none }

  // Only placing a later twin shows whether it's available, so it's never screened out.
  var is_later_twin = List.filled(pieces.tile_count(), false)
  for pair in pieces.twins { is_later_twin[pair.later] = true }

  pages = (colors * colors).ceil_div(page_size)
  var words = List.filled(corners.size * pages, [[u8(0); page_size]; max_word_bytes])
  for number, corner in corners {
    kept = kept_for(corner, pieces, lookups, sides, is_later_twin)
    spec before = words
    edit screen = words.chunk(number, pages)
    lay_out(edit screen, kept, colors, lookups.word_bytes)
    proof one_more_screen(before, words, number, pages, corners, kept, pieces, lookups)
  }

  Screens { pages, words }
}

// Returns a word of the candidates to keep for each color, with a lane for each other color.
inline fn kept_for(
  corner: Corner,
  pieces: Pieces,
  lookups: Lookups,
  sides: Size,
  is_later_twin: [Bool],
) -> List<Kept> {
  claim result.size == pieces.highest_color + 1
  claim keeps_the_fertile(result, corner, pieces, lookups, pieces.faces.size)

  colors = Int(pieces.highest_color) + 1
  var partners = List.filled(colors, zeros)
  for piece, face in pieces.faces {
    invariant every done in 0..piece { lists_partner(partners, corner, pieces.faces[done]) }

    partners[face[0]][face[corner.next_gap]] = 255
  }

  var kept = List.filled(colors, [zeros; max_word_bytes])
  for piece, face in pieces.faces {
    invariant keeps_the_fertile(kept, corner, pieces, lookups, piece)

    always: u8 = if is_later_twin[pieces.placements[piece].tile] { 255 } else { 0 }
    fitting = partners[face[corner.next_side]]
    var is_kept = row(k => fitting[k] | always)

    // Here the other color is on the tile that was just placed, so a piece that has that color may
    // be of that very tile. Only placing it shows whether it's available, so it's kept.
    if corner.follows_tile {
      for side in 0..sides {
        invariant every k in 0..width { fitting[k] != 255 or is_kept[k] == 255 }

        color = u8(face[side])
        is_kept = row(k => if u8(k) == color { 255 } else { is_kept[k] })
      }
    }

    keep(edit kept, face[corner.side], lookups.bits[piece][corner.side], is_kept)
  }

  kept
}

inline fn keep(edit kept: [Kept], color: Size, bit: u8, is_kept: Row) {
  claim every k in 0..width {
    if is_kept[k] == 255 { has_kept(kept, color, k, bit) }
  }

  claim every any_color in 0..kept.size {
    every k in 0..width {
      every any_bit: u8 {
        if has_kept(old kept, any_color, k, any_bit) { has_kept(kept, any_color, k, any_bit) }
      }
    }
  }

  value = u8(1) << (bit % 8)
  bytes = kept[color][bit / 8]
  kept[color][bit / 8] = row(k => bytes[k] | (is_kept[k] & value))
}

inline fn lay_out(edit screen: [Words], kept: [Kept], colors: Size, word_bytes: Size) {
  proved require kept.size == colors
  claim has_laid_out(screen, kept, word_bytes, colors)

  for color, by_byte in kept {
    spec before = screen
    for byte in 0..word_bytes {
      for other in 0..colors {
        invariant every done in 0..byte {
          has_row(screen, color * colors, done, by_byte.get(done) else zeros, colors)
        }

        at = color * colors + other
        screen[at / page_size][byte][at % page_size] = by_byte[byte][other]
      }
    }

    proof earlier_colors_stay(before, screen, kept, word_bytes, color)
  }
}

pub inline fn Screens.get(self, corner: Size) -> [Words] { @words.chunk(corner, @pages) }

pub inline fn Screens.keeps(self, corner: Size, word: Size, bit: u8) -> Bool {
  (@get(corner)[word / page_size][bit / 8][word % page_size] >> (bit % 8)) & 1 == 1
}

// Some piece has the two colors that the next space would need.
spec fn is_fertile(corner: Corner, pieces: Pieces, piece: Int, other: Int) -> Bool {
  color = pieces.faces.get(piece)?.get(corner.next_side) else return false
  any next in pieces.faces { next[0] == color and next.get(corner.next_gap) == other }
}

// The screen that begins on a page keeps each such candidate that fits in a word.
spec fn spares_the_fertile(
  words: [Words],
  page: Int,
  corner: Corner,
  pieces: Pieces,
  lookups: Lookups,
) -> Bool {
  opaque
  colors = Int(pieces.highest_color) + 1
  every piece in 0..pieces.faces.size {
    every other in 0..min(colors, width) {
      (color, bit) = (color_of(corner, pieces, piece), bit_of(corner, lookups, piece))
      at = color * colors + other
      if is_fertile(corner, pieces, piece, other) and bit / 8 < lookups.word_bytes {
        color < colors and is_set(words, page + at / page_size, at % page_size, bit)
      }
    }
  }
}

spec fn color_of(corner: Corner, pieces: Pieces, piece: Int) -> Int {
  pieces.faces.get(piece)?.get(corner.side) else 0
}

spec fn bit_of(corner: Corner, lookups: Lookups, piece: Int) -> u8 {
  lookups.bits.get(piece)?.get(corner.side) else 0
}
