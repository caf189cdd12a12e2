import ./helpers { random_puzzle }

fn complaint(text: Str) -> Text {
  _ = parse(text) catch invalid { return "{invalid}" }
  "none"
}

test "colors are named like a spreadsheet's columns" {
  expect [0, 25, 26, 701, 702, 18_277].map(color => color_name(u16(color)))
    == ["A", "Z", "AA", "ZZ", "AAA", "ZZZ"]
}

test "a set reads back as it was written" (seed: u32) {
  puzzle = random_puzzle(each("3x2", "triangle-2", "hexagon-1"), each(3, 18_278), seed)
  read = parse(write(puzzle))
  expect read.tiles == puzzle.tiles and read.board.outline == puzzle.board.outline
}

test "comments, blank lines, tabs and CR LF are allowed" {
  expect parse("# Mine\r\n\r\n board 1x1 # small\r\nA\tB  C AA\r\n").tiles == [[0, 1, 2, 26]]
}

test "a mistake is reported with its line" {
  expect complaint("") == "line 1: expected the board, as in: board 5x4"
  expect complaint("\nA B C D") == "line 2: expected the board, as in: board 5x4"
  expect complaint("board 0x1") == "line 1: a board is written like 5x4, triangle-4 or hexagon-2"
  expect complaint("board 1x1\nA B C")
    == "line 2: a tile for this board has 4 colors, with spaces between"
  expect complaint("board 1x1\nA B C {each("d", "AAAA", "1", "É")}")
    == "line 2: a color is one to three capital letters"
  expect complaint("board 2x1\nA B C D") == "line 2: too few tiles, since the board takes 2"
  expect complaint("board 1x1\nA B C D\nA B C D")
    == "line 3: too many tiles, since the board takes 1"
}

test "a damaged set is read or refused, and never panics" (position: u8, new_byte: u8?) {
  var text = copy "board 2x1\nA B C D  # 1\nA EF G H\n".bytes
  index = Int(position) % text.size
  if new_byte is some(byte) { text[index] = byte } else { text.truncate(index) }
  _ = complaint(text.utf8_lossy())
}
