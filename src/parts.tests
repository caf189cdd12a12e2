import ./helpers { board_of }

fn sizes(board_name: Str, most_rows: Size, most_columns: Size) -> List<Int> {
  cut(board_of(board_name), most_rows, most_columns).map(spaces => spaces.size)
}

test "a board is cut evenly, so that no part is a sliver" {
  expect sizes("13x1", 4, 6) == [5, 4, 4]
  expect sizes("4x5", 4, 2) == [6, 6, 4, 4]
}

test "narrow rows take fewer parts than wide ones" { expect sizes("triangle-4", 2, 4) == [4, 7, 5] }
