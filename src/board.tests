import ./helpers { board_of }

// Returns how many earlier spaces each space touches.
fn Board.earlier_neighbors(self) -> List<Int> {
  List.filled_by(@size(), space => {
    first = space * @sides
    @across[first..first + @sides].count(other => other is some(slot) and slot < first)
  })
}

table Sample   | board_name: Str | rim: Int | turns: Int | core: Int | row_sizes: [Int] {
  one_square   | "1x1"           | 4        | 4          | 1         | [1]
  strip        | "4x1"           | 10       | 2          | 2         | [4]
  oblong       | "4x2"           | 12       | 2          | 4         | [4, 4]
  odd_square   | "3x3"           | 12       | 4          | 1         | [3, 3, 3]
  even_square  | "4x4"           | 16       | 4          | 4         | [4, 4, 4, 4]
  one_triangle | "triangle-1"    | 3        | 3          | 1         | [1]
  triangle_3   | "triangle-3"    | 9        | 3          | 6         | [1, 3, 5]
  triangle_4   | "triangle-4"    | 12       | 3          | 1         | [1, 3, 5, 7]
  hexagon      | "hexagon-2"     | 12       | 6          | 6         | [5, 7, 7, 5]
}

test "a board has the rim, turns, core and rows of its shape" (sample: Sample) {
  made = board_of(sample.board_name)
  expect made.across.count(other => other is none) == sample.rim
  expect made.turns.size + 1 == sample.turns
  expect made.core_size == sample.core
  expect made.rows().map(row => row.size) == sample.row_sizes
}

test "touching is mutual, and survives a turn" (sample: Sample) {
  made = board_of(sample.board_name)
  for slot, other in made.across {
    if other is some(touching) { expect made.across[touching] == slot }
    for turn in made.turns {
      expect made.across[turn[slot]] == other.map(each => turn[each])
    }
  }
}

test "a row is read from left to right" {
  made = board_of("triangle-2")
  expect made.rows()[1].map(space => made.spaces[space][0].x) == [-6, -3, 0]
}

// The search relies on the upper limit.
test "each space but the first touches one or two earlier ones" {
  side = each(1..=9)
  made = board_of(each("{side}x1", "2x{side}", "{side}x7", "triangle-{side}", "hexagon-{side}"))
  expect made.earlier_neighbors()[1..].all(count => 1 <= count <= 2)
}
