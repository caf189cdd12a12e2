import ./helpers { puzzle_of, random_puzzle }

fn word_at(words: [Words], place: Int) -> u32 {
  bytes = words[place / page_size].map(byte => byte[place % page_size])
  bytes.load_le32(0)
}

test "a word has the same pieces as the intersection of the walk's bitsets" (seed: u32) {
  puzzle = random_puzzle(each("5x5", "hexagon-2"), 9, seed)
  (pieces, sides) = (Pieces.new(puzzle), puzzle.board.sides)
  lookups = Lookups.of(pieces, sides) else return
  colors = Int(pieces.highest_color) + 1
  for side in 0..sides {
    for edge in 0..sides - 1 {
      var expected = List.filled(colors * colors, u32(0))
      for piece, face in pieces.faces {
        pair = Int(face[side]) * colors + Int(face[(side + 1 + edge) % sides])
        expected[pair] += u32(1) << lookups.bits[piece][side]
      }

      for pair, word in expected { expect word_at(lookups.with_edge(side, edge), pair) == word }
    }
  }
}

test "a color's pieces are in the order that a walk tries them" {
  lookups = Lookups.of(Pieces.new(puzzle_of("2x1", "ABAC DAEF")), 4) else panic("it's small")
  expect lookups.tiles.map(tiles => tiles.bits[0]) == [0b01, 0b01, 0b10]
  expect lookups.faces_by(0)[0].tiles[..3] == [0, 0, 1]
  expect lookups.faces_by(0)[0].edges[0][..3] == [1, 2, 4]
  expect lookups.faces_by(1)[0].edges[0][..3] == [2, 1, 4]
}

test "a word holds 32 pieces, and a row 64 colors" {
  expect Lookups.of(Pieces.new(puzzle_of("32x1", "AAAA ".repeat(32))), 4) is not none
  expect Lookups.of(Pieces.new(puzzle_of("33x1", "AAAA ".repeat(33))), 4) is none
  expect Lookups.of(Pieces.new(random_puzzle("5x5", 200, 1)), 4) is none
}
