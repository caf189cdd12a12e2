// These tests read the drawing back from the SVG, and measure it as a person would.
import ./designer
import ./helpers { board_of, random_puzzle }
import ./notation

// The middle of a drawn edge, and what it shows.
data Wedge { x: F64, y: F64, fill: Text, letters: Text }

data Drawn {
  x: F64,
  y: F64,
  edge: F64,
  label: Text,
  smallest_type: F64,
  wedges: List<Wedge>,
  corners: List<(F64, F64)>,
}

fn between(text: Str, before: Str, after: Str) -> Text {
  rest = text.cut_text(before).1 else panic("no {before}")
  rest.cut_text(after).0
}

fn numbers(text: Str) -> List<F64> {
  text.replace(",", " ").words().map(word => word.to_float() else panic("not a number"))
}

fn last_text(svg: Str) -> Text {
  svg.cut_text("</text>").0.cut_last('>').1 else panic("no text")
}

fn smallest_font_size(svg: Str) -> F64 {
  sizes =
    svg.split_text("<text").list()[1..].map(text => numbers(between(text, "font-size=\"", "\""))[0])
  sizes.min_by(size => size) else panic("no text")
}

fn read_tile(line: Str) -> Drawn {
  center = numbers(between(line, "translate(", ")"))
  scale = numbers(between(line, "scale(", ")"))[0]
  var wedges = List<Wedge>(), corners = List<(F64, F64)>()
  for part in line.split_text("rotate(").list()[1..] {
    angle = numbers(part.cut(')').0)[0].to_radians()
    points = numbers(between(part, "points=\"", "\""))
    ends = [2, 4].map(
      at => (
        center[0] + scale * (points[at] * angle.cos() - points[at + 1] * angle.sin()),
        center[1] + scale * (points[at] * angle.sin() + points[at + 1] * angle.cos()),
      )
    )
    corners.push(ends[0])
    (x, y) = ((ends[0].0 + ends[1].0) / 2.0, (ends[0].1 + ends[1].1) / 2.0)
    wedges.push(Wedge { x, y, fill: between(part, "fill=\"", "\""), letters: last_text(part) })
  }

  label = last_text(between(line, "<circle", "</g>"))
  Drawn {
    x: center[0],
    y: center[1],
    edge: distance(corners[0], corners[1]),
    label,
    smallest_type: scale * smallest_font_size(line),
    wedges,
    corners,
  }
}

fn read_page(svg: Str) -> List<Drawn> {
  svg.lines().filter(line => line.contains("translate(")).map(line => read_tile(line))
}

fn distance(a: (F64, F64), b: (F64, F64)) -> F64 { (a.0 - b.0).hypot(a.1 - b.1) }

fn Drawn.letters(self) -> Text { @wedges.map(wedge => wedge.letters).join(" ") }

fn Drawn.is_on_the_page(self) -> Bool {
  @corners.all(((x, y)) => 0.0 < x < 190.0 and 12.0 < y < 250.0)
}

// Two tiles are apart if one of them has an edge with all of the other's corners beyond it.
fn Drawn.keeps_out(self, other: Drawn) -> Bool {
  @wedges.any(wedge => other.corners.all(((x, y)) => {
    (x - wedge.x) * (wedge.x - @x) + (y - wedge.y) * (wedge.y - @y) > 0.0
  }))
}

test "the sheets have each tile once, at its true size, with room to cut it out" {
  puzzle = random_puzzle(each("5x5", "hexagon-2"), 30, 1)
  size = each(1, 25, 40, 91, 180)
  pages = sheets(puzzle, size).map(sheet => read_page(sheet.text()))
  expect pages.flatten().map(tile => (tile.label, tile.letters()))
    == List.filled_by(puzzle.tiles.size, i => ("{i + 1}.", notation.tile_text(puzzle.tiles[i])))

  for tiles in pages {
    for i, tile in tiles {
      expect tile.is_on_the_page() and (tile.edge - F64(size)).abs() < 0.01
      expect tiles[..i].all(other => tile.keeps_out(other) or other.keeps_out(tile))
    }
  }
}

test "the drawn answer is made of the set's tiles, and its touching edges match" {
  board = board_of(each("1x1", "1x5", "4x3", "triangle-3", "triangle-4", "hexagon-2"))
  made = designer.design(board, none, 200_000, 1) else panic("there's effort enough")
  pages = document(made.puzzle, made.answer, made.measure, 40).text().split_text("<svg ").list()
  tiles = read_page(pages[pages.size - 1])
  expect tiles.size == board.size() and tiles.all(tile => tile.is_on_the_page())
  for i, colors in made.puzzle.tiles {
    tile = tiles.first_where(each => each.label == "{i + 1}.") else panic("a tile is missing")
    expect " {tile.letters()} {tile.letters()} ".contains(" {notation.tile_text(colors)} ")
  }

  var touching = 0
  wedges = tiles.flat_map(tile => tile.wedges)
  for i, wedge in wedges {
    for other in wedges[..i] {
      expect (wedge.fill == other.fill) == (wedge.letters == other.letters)
      if distance((wedge.x, wedge.y), (other.x, other.y)) > 0.05 { continue }
      expect wedge.fill == other.fill
      touching += 1
    }
  }

  expect touching == board.slot_count() - board.edge_count()
}

test "the answer for a long board ends in type that can be read" {
  made = designer.design(board_of("30x1"), none, 200_000, 1) else panic("there's effort enough")
  pages = document(made.puzzle, made.answer, made.measure, 40).text().split_text("<svg ").list()
  expect read_page(pages[pages.size - 1])[0].smallest_type >= 2.0
}
