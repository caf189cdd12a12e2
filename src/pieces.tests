import ./helpers { puzzle_of }

fn members(set: [u64]) -> List<Int> {
  List
    .filled_by(64 * set.size, piece => piece)
    .filter(piece => { (set[piece / 64] >> (piece % 64)) & 1 == 1 })
}

test "rotations that look the same are one piece" {
  pieces = Pieces.new(puzzle_of("3x1", "AAAA ABAB AABB"))
  expect pieces.placements.map(placement => placement.tile) == [0, 1, 1, 2, 2, 2, 2]
}

test "a color and a side give the pieces that have it there" {
  pieces = Pieces.new(puzzle_of("2x1", "ABAB ABCC"))
  expect members(pieces.with_edge.chunk(edge_index(1, 0), 1)) == [1, 3]
  expect members(pieces.with_edge.chunk(edge_index(2, 3), 1)) == [2, 5]
}

test "placing a tile makes the next identical one available" {
  pieces = Pieces.new(puzzle_of("4x1", "ABAB CCCC BABA ABAB"))
  expect members(pieces.available_at_start) == [0, 1, 2]
  expect members(pieces.flips.chunk(0, 1)) == [0, 1, 3, 4]
  expect members(pieces.flips.chunk(2, 1)) == [3, 4, 5, 6]
  expect members(pieces.flips.chunk(3, 1)) == [5, 6]
  expect pieces.twins == [Twins { earlier: 0, later: 2 }, Twins { earlier: 2, later: 3 }]
}

test "a set spills into a second word" {
  pieces = Pieces.new(puzzle_of("17x1", "ABBB ".repeat(16) + "CDDD"))
  expect pieces.words == 2
  expect members(pieces.available_at_start) == [0, 1, 2, 3, 64, 65, 66, 67]
  expect members(pieces.with_edge.chunk(edge_index(2, 0), 2)) == [64]
}
