// Where a space has a lone contact, many of its candidates leave the next space needing two colors
// that no piece has. Those are *barren*, and a survey only counts them. A *screen* has the set of
// all the others, for each color at the next space's other contact.
import ./lookups { Lookups, Words, max_word_bytes }
import ./pieces { Pieces }
import ./rows { page_size, row, width, zeros }
import ./schedule { Corner }

// Each screen's words are laid out like those of `Lookups.with_edge`.
pub type Screens { pages: Size, words: List<Words> }

// Returns none if the colors are so few that most pairs of them have a piece.
pub simd fn Screens.of(
  corners: [Corner],
  pieces: Pieces,
  lookups: Lookups,
  sides: Size,
) -> Screens? {
  colors = Int(pieces.highest_color) + 1
  if pieces.faces.size > colors * colors { return none }

  // Only placing a later twin shows whether it's available, so it's never screened out.
  var is_later_twin = List.filled(pieces.faces.size, false)
  for pair in pieces.twins { is_later_twin[pair.later] = true }

  pages = (colors * colors).ceil_div(page_size)
  var words = List.filled(corners.size * pages, [[u8(0); page_size]; max_word_bytes])
  for number, corner in corners {
    var partners = List.filled(colors, zeros)
    for face in pieces.faces { partners[face[0]][face[corner.next_gap]] = 255 }

    var kept = List.filled(colors, [zeros; max_word_bytes])
    for piece, face in pieces.faces {
      always: u8 = if is_later_twin[pieces.placements[piece].tile] { 255 } else { 0 }
      fitting = partners[face[corner.next_side]]
      var is_kept = row(k => fitting[k] | always)

      // Nor is a piece that may be of the tile that was just placed, since it has that tile's
      // color.
      if corner.follows_tile {
        for side in 0..sides {
          color = u8(face[side])
          is_kept = row(k => if u8(k) == color { 255 } else { is_kept[k] })
        }
      }

      bit = lookups.bits[piece][corner.side]
      value = u8(1) << (bit % 8)
      edit bytes = kept[face[corner.side]][bit / 8]
      for k in 0..width { bytes[k] |= is_kept[k] & value }
    }

    edit screen = words.chunk(number, pages)
    for color, by_byte in kept {
      for byte in 0..lookups.word_bytes {
        for other in 0..colors {
          at = color * colors + other
          screen[at / page_size][byte][at % page_size] = by_byte[byte][other]
        }
      }
    }
  }

  Screens { pages, words }
}

pub inline fn Screens.get(self, corner: Size) -> [Words] { @words.chunk(corner, @pages) }

pub inline fn Screens.keeps(self, corner: Size, word: Size, bit: u8) -> Bool {
  (@get(corner)[word / page_size][bit / 8][word % page_size] >> (bit % 8)) & 1 == 1
}
