import ./helpers { puzzle_of, random_puzzle }
import ./outline { Outline }
import ./search { solve }

data Cell { tile: Int, colors: List<Text> }

// Reads the layouts' cells, by their row and column on the page.
fn cells_in(rows: [Str]) -> Map<(Int, Int), Cell> {
  var cells = Map<(Int, Int), Cell>()
  for row, line in rows {
    var end = 0
    for piece in line.split(')') {
      end += piece.size + 1
      (number, some(colors)) = piece.trim().cut('(') else continue
      tile = (number.to_int() else panic("a cell begins with a number")) - 1
      cells[(row, end)] = Cell { tile, colors: colors.words().map(word => copy word) }
    }
  }

  cells
}

// Goes by the page alone, as someone who lays the tiles out would, and returns how many edges meet.
fn matches_on_the_page(outline: Outline, cells: Map<(Int, Int), Cell>) -> Int {
  places = cells.keys()
  var matches = 0
  for at, (row, column) in places {
    cell = cells.get((row, column)) else continue
    is_in_lower_half = outline is :hexagon(side) and row >= side
    points_up = places[..at].count(place => place.0 == row) % 2 == Int(is_in_lower_half)
    is_square = outline.has_square_tiles()
    if places.get(at + 1) is some(next) and next.0 == row and cells.get(next) is some(right) {
      expect cell.colors[1] == right.colors[if is_square { 3 } else if points_up { 2 } else { 0 }]
      matches += 1
    }

    if (is_square or points_up) and cells.get((row + 1, column)) is some(below) {
      expect cell.colors[2] == below.colors[0]
      matches += 1
    }
  }

  matches
}

test "the answer on the page uses each tile once, and matches wherever tiles meet" (seed: u32) {
  board_name = each("1x3", "4x3", "triangle-3", "triangle-4", "hexagon-1", "hexagon-2")
  puzzle = random_puzzle(board_name, 18_000, seed)
  outcome = solve(puzzle, 1_000_000)
  if outcome.verdict is not :unique(_) { return }

  cells = cells_in(text(puzzle, outcome).lines()[4..])
  expect cells.values().map(cell => cell.tile).sorted() == List.filled_by(puzzle.tiles.size, i => i)
  for _, cell in cells {
    colors = puzzle.tiles[cell.tile].map(color => notation.color_name(color))
    expect any edge in 0..colors.size { cell.colors == colors[edge..] + colors[..edge] }
  }

  expect matches_on_the_page(puzzle.board.outline, cells)
    == puzzle.board.slot_count() - puzzle.board.edge_count()
}

test "a search that's stopped after one solution shows it, but not as the answer" {
  puzzle = puzzle_of("2x1", "ABCD AEFG")
  lines =
    text(puzzle, solve(puzzle, solve(puzzle, 100).placements - 1)).lines().map(line => copy line)
  expect lines[1].starts_with("Undecided: ") and lines[3].starts_with("One solution, ")
}

fn expect_article(article: Str, board_name: Str) {
  expect description(random_puzzle(board_name, 1, 1))
    .ends_with(", for {article} {board_name} board.")
}

test "a board takes \"an\" if its width is 8, 11, 18, 80 to 89 or 800 to 899" {
  expect_article("an", "{each(8, 11, 18, 80, 85, 89, 800, 850, 899)}x1")
}

test "a board takes \"a\" if its name doesn't begin with a vowel sound" {
  for width in [1, 7, 9, 10, 12, 17, 19, 28, 79, 90, 108, 110, 180, 799, 900, 1100, 1800] {
    expect_article("a", "{width}x1")
  }

  for name in ["1x8", "2x11", "triangle-8", "hexagon-8"] { expect_article("a", name) }
}
