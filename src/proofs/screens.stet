part of screens

spec fn lists_partner(partners: [Row], corner: Corner, face: Face) -> Bool {
  face.get(corner.next_gap) is some(other) and partners.get(face[0])?.get(other) == 255
}

spec fn has_kept(kept: [Kept], color: Int, other: Int, bit: u8) -> Bool {
  byte = kept.get(color)?.get(bit / 8)?.get(other) else return false
  (byte >> (bit % 8)) & 1 == 1
}

spec fn keeps_the_fertile(
  kept: [Kept],
  corner: Corner,
  pieces: Pieces,
  lookups: Lookups,
  count: Int,
) -> Bool {
  every piece in 0..count {
    every other in 0..width {
      if is_fertile(corner, pieces, piece, other) {
        has_kept(kept, color_of(corner, pieces, piece), other, bit_of(corner, lookups, piece))
      }
    }
  }
}

spec fn byte_at(screen: [Words], at: Int, byte: Int) -> u8? {
  if at < 0 { return none }
  screen.get(at / page_size)?.get(byte)?.get(at % page_size)
}

spec fn has_row(screen: [Words], start: Int, byte: Int, bytes: Row, count: Int) -> Bool {
  every other in 0..min(count, width) { byte_at(screen, start + other, byte) == bytes[other] }
}

spec fn is_the_same_up_to(before: [Words], after: [Words], end: Int) -> Bool {
  every at in 0..end {
    every byte in 0..max_word_bytes { byte_at(after, at, byte) == byte_at(before, at, byte) }
  }
}

spec fn has_laid_out(screen: [Words], kept: [Kept], word_bytes: Int, count: Int) -> Bool {
  every color in 0..min(count, kept.size) {
    every byte in 0..min(word_bytes, max_word_bytes) {
      has_row(screen, color * kept.size, byte, kept[color][byte], kept.size)
    }
  }
}

proof fn earlier_colors_stay(
  before: [Words],
  after: [Words],
  kept: [Kept],
  word_bytes: Int,
  count: Size,
) {
  require has_laid_out(before, kept, word_bytes, count),
    is_the_same_up_to(before, after, count * kept.size)
  claim has_laid_out(after, kept, word_bytes, count)
}

proof fn one_more_screen(
  before: [Words],
  after: [Words],
  number: Size,
  pages: Size,
  corners: [Corner],
  kept: [Kept],
  pieces: Pieces,
  lookups: Lookups,
) {
  require number < corners.size,
    kept.size == pieces.highest_color + 1,
    kept.size * kept.size <= pages * page_size
  require after.size == before.size, (number + 1) * pages <= after.size
  require every page in 0..number * pages { after[page] == before[page] }
  require keeps_the_fertile(kept, corners[number], pieces, lookups, pieces.faces.size)
  require has_laid_out(
    after[number * pages..(number + 1) * pages],
    kept,
    lookups.word_bytes,
    kept.size,
  )
  require every done in 0..number {
    spares_the_fertile(before, done * pages, corners[done], pieces, lookups)
  }

  claim every done in 0..=number {
    spares_the_fertile(after, done * pages, corners[done], pieces, lookups)
  } by {
    if done < number {
      a_screen_stays(before, after, done * pages, pages, corners[done], pieces, lookups)
    } else {
      a_screen_is_laid_out(after, number * pages, pages, corners[number], kept, pieces, lookups)
    }
  }
}

proof fn a_screen_stays(
  before: [Words],
  after: [Words],
  first: Int,
  pages: Size,
  corner: Corner,
  pieces: Pieces,
  lookups: Lookups,
) {
  colors = Int(pieces.highest_color) + 1

  require colors * colors <= pages * page_size,
    0 <= first,
    first + pages <= before.size,
    after.size == before.size
  require every page in first..first + pages { after[page] == before[page] }
  require spares_the_fertile(before, first, corner, pieces, lookups)

  claim spares_the_fertile(after, first, corner, pieces, lookups)
}

proof fn a_screen_is_laid_out(
  words: [Words],
  first: Int,
  pages: Size,
  corner: Corner,
  kept: [Kept],
  pieces: Pieces,
  lookups: Lookups,
) {
  require kept.size == pieces.highest_color + 1, 0 <= first, first + pages <= words.size
  require keeps_the_fertile(kept, corner, pieces, lookups, pieces.faces.size)
  require has_laid_out(words[first..first + pages], kept, lookups.word_bytes, kept.size)
  claim spares_the_fertile(words, first, corner, pieces, lookups)
}
