// A set of tiles as text, which people can read and edit:
//
//     board 2x1
//     A B C D  # 1
//     A E F G  # 2
//
// Each line after the board's is a tile's colors, clockwise. A # begins a comment.
import ./board { Board }
import ./outline { InvalidOutline, Outline }
import ./puzzle { Color, Puzzle, Tile }

// Three letters are enough to give every edge of the largest board a color of its own.
const max_letters = 3

pub type Problem =
  | no_board
  | bad_board(InvalidOutline)
  | bad_color
  | wrong_edge_count(Int)
  | too_many_tiles(Int)
  | too_few_tiles(Int)

pub data InvalidSet { line_number: Int, problem: Problem }

InvalidSet is Shown {
  fn text(self) -> LogLine {
    message: LogLine = match @problem {
      :no_board => "expected the board, as in: board 5x4"
      :bad_board(reason) => "{reason}"
      :bad_color => "a color is one to three capital letters"
      :wrong_edge_count(sides) => "a tile for this board has {sides} colors, with spaces between"
      :too_many_tiles(size) => "too many tiles, since the board takes {size}"
      :too_few_tiles(size) => "too few tiles, since the board takes {size}"
    }

    "line {@line_number}: {message}"
  }
}

// Colors are named like a spreadsheet's columns: A to Z, and then AA, AB and so on.
pub fn color_name(color: Color) -> Text {
  var name = "", rest = Int(color) + 1
  while rest > 0 {
    name = "{Char('A' + u8((rest - 1) % 26))}{name}"
    rest = (rest - 1) / 26
  }

  name
}

pub fn parse_color(name: Str) -> Color? {
  if not (1 <= name.size <= max_letters) { return none }
  var number = 0
  for letter in name.bytes {
    if letter is not 'A'..='Z' { return none }
    number = 26 * number + Int(letter - 'A') + 1
  }

  u16(number - 1)
}

pub fn tile_text(tile: [Color]) -> Text { tile.map(color => color_name(color)).join(" ") }

pub fn write(puzzle: Puzzle) -> Text {
  var text = "board {puzzle.board.outline.name()}\n"
  for index, tile in puzzle.tiles { text.add("{tile_text(tile)}  # {index + 1}\n") }
  text
}

pub fn parse(text: Str) -> Puzzle {
  var outline: Outline? = none, tiles = List<Tile>(), line_number = 1
  for index, line in text.lines() {
    line_number = index + 1
    words = line.cut('#').0.words().list()
    if words.is_empty() { continue }
    {
      if outline is some(known) {
        if tiles.size == known.tile_count() { fail Problem.too_many_tiles(tiles.size) }
        tiles.push(parse_tile(words, known.sides()))
      } else {
        outline = parse_board(words)
      }
    } catch problem {
      fail InvalidSet { line_number, problem }
    }
  }

  known = outline else fail InvalidSet { line_number, problem: :no_board }
  if tiles.size < known.tile_count() {
    fail InvalidSet { line_number, problem: :too_few_tiles(known.tile_count()) }
  }

  Puzzle { board: Board.new(known), tiles }
}

fn parse_board(words: [Str]) -> Outline {
  ["board", name] = words else fail Problem.no_board
  Outline.parse(name) catch reason { fail Problem.bad_board(reason) }
}

fn parse_tile(words: [Str], sides: Int) -> Tile {
  if words.size != sides { fail Problem.wrong_edge_count(sides) }
  words.map(word => parse_color(word) else fail Problem.bad_color)
}
