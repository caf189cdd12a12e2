part of pieces

spec fn is_kind_of(puzzle: Puzzle, tile: Int, kind: u64) -> Bool {
  any edge in 0..puzzle.board.sides { kind == number_of(face_for(puzzle, tile, edge)) }
}

spec fn finds_tiles(first_pieces: [Size], placements: [Placement], count: Int) -> Bool {
  count < first_pieces.size
    and every tile in 0..=count { first_pieces[tile] <= placements.size }
    and every tile in 0..count {
      every piece, placed in placements {
        (first_pieces[tile] <= piece < first_pieces[tile + 1]) == (placed.tile == tile)
      }
    }
}

spec fn pairs_kinds(twins: [Twins], kinds: [u64], count: Int) -> Bool {
  every at, pair in twins {
    pair.earlier < pair.later < min(count, kinds.size)
      and kinds[pair.earlier] == kinds[pair.later]
      and every before in 0..at { twins[before].later < pair.later }
  }
}

spec fn are_empty(sets: [u64], words: Int) -> Bool {
  every set: Size {
    every piece: Size { not is_in(sets, words, set, piece) }
  }
}

spec fn is_flipped(sets: [u64], before: [u64], words: Int, set: Int, from: Int, to: Int) -> Bool {
  every other_set: Size {
    every piece: Size {
      is_in(sets, words, other_set, piece)
        == (is_in(before, words, other_set, piece) != (other_set == set and from <= piece < to))
    }
  }
}

proof fn numbers_differ(one: Face, other: Face) {
  claim if number_of(one) == number_of(other) { one == other }
}

proof fn one_kind_is_identical(puzzle: Puzzle, one: Int, other: Int, kind: u64) {
  require is_kind_of(puzzle, one, kind), is_kind_of(puzzle, other, kind)
  claim are_identical(puzzle, one, other)

  // A kind is the number of a face, and no other face has that number.
  prove every a: Face {
    every b: Face {
      if number_of(a) == number_of(b) { a == b }
    }
  }
}

// Once a tile looks as it did at first, turning it further shows nothing new.
proof fn faces_repeat(puzzle: Puzzle, tile: Int, period: Int) {
  require 0 < period < puzzle.board.sides
  require face_for(puzzle, tile, period) == face_for(puzzle, tile, 0)
  claim every edge in 0..puzzle.board.sides {
    face_for(puzzle, tile, edge) == face_for(puzzle, tile, edge % period)
  } by {
    cases puzzle.board.sides == 3, period, edge
  }
}

proof fn one_bit_flips(sets: [u64], before: [u64], words: Size, set: Size, piece: Size) {
  at = set * words + piece / 64

  require piece < 64 * words, at < before.size
  require sets == before.with_item_at(at, before[at] ^ (u64(1) << (piece % 64)))

  claim is_flipped(sets, before, words, set, piece, piece + 1)
}
