// These tests read the drawing back from the SVG, and measure it as a person would.
import random
import ./designer
import ./helpers { board_of, random_puzzle, split_printout }
import ./notation

// The middle of a drawn edge, and what it shows.
data Wedge { x: F64, y: F64, fill: Text, letters: Text }

data Drawn {
  x: F64,
  y: F64,
  edge: F64,
  label: Text,
  smallest_type: F64,
  wedges: List<Wedge>,
  corners: List<(F64, F64)>,
}

fn between(text: Str, before: Str, after: Str) -> Text {
  rest = text.cut_text(before).1 else panic("no {before}")
  rest.cut_text(after).0
}

fn numbers(text: Str) -> List<F64> {
  text.replace(",", " ").words().map(word => word.to_float() else panic("not a number"))
}

fn last_text(svg: Str) -> Text {
  svg.cut_text("</text>").0.cut_last('>').1 else panic("no text")
}

fn smallest_font_size(svg: Str) -> F64 {
  sizes =
    svg.split_text("<text").list()[1..].map(text => numbers(between(text, "font-size=\"", "\""))[0])
  sizes.min_by(size => size) else panic("no text")
}

fn read_tile(line: Str) -> Drawn {
  center = numbers(between(line, "translate(", ")"))
  scale = numbers(between(line, "scale(", ")"))[0]
  var wedges = List<Wedge>(), corners = List<(F64, F64)>()
  for part in line.split_text("rotate(").list()[1..] {
    angle = numbers(part.cut(')').0)[0].to_radians()
    points = numbers(between(part, "points=\"", "\""))
    ends = [2, 4].map(
      at => (
        center[0] + scale * (points[at] * angle.cos() - points[at + 1] * angle.sin()),
        center[1] + scale * (points[at] * angle.sin() + points[at + 1] * angle.cos()),
      )
    )
    corners.push(ends[0])
    (x, y) = ((ends[0].0 + ends[1].0) / 2.0, (ends[0].1 + ends[1].1) / 2.0)
    wedges.push(Wedge { x, y, fill: between(part, "fill=\"", "\""), letters: last_text(part) })
  }

  label = last_text(between(line, "<circle", "</g>"))
  Drawn {
    x: center[0],
    y: center[1],
    edge: distance(corners[0], corners[1]),
    label,
    smallest_type: scale * smallest_font_size(line),
    wedges,
    corners,
  }
}

fn read_page(svg: Str) -> List<Drawn> {
  svg.lines().filter(line => line.contains("translate(")).map(line => read_tile(line))
}

fn distance(a: (F64, F64), b: (F64, F64)) -> F64 { (a.0 - b.0).hypot(a.1 - b.1) }

fn Drawn.letters(self) -> Text { @wedges.map(wedge => wedge.letters).join(" ") }

fn Drawn.is_on_the_page(self) -> Bool {
  @corners.all(((x, y)) => 0.0 < x < 190.0 and 12.0 < y < 250.0)
}

// Two tiles are apart if one of them has an edge with all of the other's corners beyond it.
fn Drawn.keeps_out(self, other: Drawn) -> Bool {
  @wedges.any(wedge => other.corners.all(((x, y)) => {
    (x - wedge.x) * (wedge.x - @x) + (y - wedge.y) * (wedge.y - @y) > 0.0
  }))
}

test "the sheets have each tile once, at its true size, with room to cut it out" {
  puzzle = random_puzzle(each("5x5", "hexagon-2"), 30, 1)
  size = each(1, 25, 40, 91, 180)
  pages = sheets(puzzle, size).map(sheet => read_page(sheet.text()))
  expect pages.flatten().map(tile => (tile.label, tile.letters()))
    == List.filled_by(puzzle.tiles.size, i => ("{i + 1}.", notation.tile_text(puzzle.tiles[i])))

  for tiles in pages {
    for i, tile in tiles {
      expect tile.is_on_the_page() and (tile.edge - F64(size)).abs() < 0.01
      expect tiles[..i].all(other => tile.keeps_out(other) or other.keeps_out(tile))
    }
  }
}

fn printed_pages(
  puzzle: Puzzle,
  answer: [Placement],
  cards: [Card] = [],
  tile_size: TileSize = 40,
) -> List<Text> {
  html = document(Contents { puzzle, answer, measure: 1, cards }, Style { tile_size })
  split_printout(html.text()).pages
}

test "the drawn answer is made of the set's tiles, and its touching edges match" {
  board = board_of(each("1x1", "1x5", "4x3", "triangle-3", "triangle-4", "hexagon-2"))
  made = designer.design(board, none, 200_000, 1) else panic("there's effort enough")
  pages = printed_pages(made.puzzle, made.answer)
  tiles = read_page(pages[pages.size - 1])
  expect tiles.size == board.size() and tiles.all(tile => tile.is_on_the_page())
  for i, colors in made.puzzle.tiles {
    tile = tiles.first_where(each => each.label == "{i + 1}.") else panic("a tile is missing")
    expect " {tile.letters()} {tile.letters()} ".contains(" {notation.tile_text(colors)} ")
  }

  var touching = 0
  wedges = tiles.flat_map(tile => tile.wedges)
  for i, wedge in wedges {
    for other in wedges[..i] {
      expect (wedge.fill == other.fill) == (wedge.letters == other.letters)
      if distance((wedge.x, wedge.y), (other.x, other.y)) > 0.05 { continue }
      expect wedge.fill == other.fill
      touching += 1
    }
  }

  expect touching == board.slot_count() - board.edge_count()
}

test "the answer for a long board ends in type that can be read" {
  made = designer.design(board_of("30x1"), none, 200_000, 1) else panic("there's effort enough")
  pages = printed_pages(made.puzzle, made.answer)
  expect read_page(pages[pages.size - 1])[0].smallest_type >= 2.0
}

// Returns the pages that follow the sheets of tiles.
fn printed_answer(puzzle: Puzzle, answer: [Placement], tile_size: TileSize = 40) -> List<Text> {
  printed_pages(puzzle, answer, tile_size: tile_size)[sheets(puzzle, tile_size).size..]
}

// Any layout can be drawn, so this one isn't searched for.
fn jumble(board_name: Str) -> (Puzzle, List<Placement>) {
  puzzle = random_puzzle(board_name, 1000, 1)
  var rng = random.new(1)
  var layout = List.filled_by(puzzle.tiles.size, tile => Placement {
    tile,
    first_edge: rng.below(puzzle.board.sides),
  })

  rng.shuffle(edit layout)
  (puzzle, layout)
}

// Returns how far a point is to the right of the tile's center, and below it, in edges.
fn Drawn.offset_of(self, point: (F64, F64)) -> (F64, F64) {
  ((point.0 - @x) / @edge, (point.1 - @y) / @edge)
}

fn Drawn.touches(self, other: Drawn) -> Bool {
  halfway = ((@x + other.x) / 2.0, (@y + other.y) / 2.0)
  @wedges.any(wedge => distance((wedge.x, wedge.y), halfway) < 0.05)
}

// A part shows some of the overview's tiles, all moved and enlarged together.
fn expect_enlargement(tiles: [Drawn], originals: [Drawn]) {
  for i, tile in tiles {
    expect tile.is_on_the_page()
    for side, wedge in originals[i].wedges {
      expect tile.wedges[side].letters == wedge.letters and tile.wedges[side].fill == wedge.fill
      corner = tiles[0].offset_of(tile.corners[side])
      expect distance(corner, originals[0].offset_of(originals[i].corners[side])) < 0.03
    }
  }
}

fn expect_readable_answer(board_name: Str, tile_size: TileSize) {
  (puzzle, answer) = jumble(board_name)
  pages = printed_answer(puzzle, answer, tile_size)
  overview = read_page(pages[0])
  expect last_text(pages[0]) == "The answer"
  expect overview.map(tile => (tile.label, tile.letters()))
    == answer.map(placed => ("{placed.tile + 1}.", notation.tile_text(puzzle.face(placed))))

  if overview.all(tile => tile.smallest_type >= 2.0) {
    expect pages.size == 1
    return
  }

  var unseen = Map.of(overview, tile => (tile.label, tile))
  for i, svg in pages[1..] {
    expect last_text(svg) == "The answer, part {i + 1} of {pages.size - 1}"
    tiles = read_page(svg)
    expect not tiles.is_empty() and tiles.all(tile => tiles.any(other => tile.touches(other)))
    expect smallest_font_size(svg) >= 2.0 and tiles.all(tile => tile.smallest_type >= 2.0)
    originals = tiles.map(tile => unseen.swap_remove(tile.label) else panic("it's drawn twice"))
    expect_enlargement(tiles, originals)
  }

  expect unseen.size == 0
}

type Side = Int where 1 <= it <= 18

fn each_shape(width: Side, height: Side) -> Text {
  each("{width}x{height}", "triangle-{width}", "hexagon-{width.ceil_div(3)}")
}

test "every tile of an answer can be read, in its place and turn" (
  width: Side,
  height: Side,
  tile_size: TileSize,
) {
  expect_readable_answer(each_shape(width, height), tile_size)
}

test "an answer can be read where numbers get longer, and where one page is only just enough" {
  squares = ["11x9", "12x1", "7x14", "1x15", "10x10", "37x27", "40x25", "1000x1", "1x1000"]
  triangles = ["triangle-8", "triangle-9", "triangle-10", "triangle-32", "hexagon-13"]
  for board_name in squares { expect_readable_answer(board_name, 40) }
  for board_name in triangles { expect_readable_answer(board_name, 40) }
}

test "an answer takes few parts, and none if one page can be read" {
  (board_name, count) =
    each(("8x8", 0), ("hexagon-4", 0), ("30x1", 3), ("16x16", 4), ("hexagon-5", 4))
  (puzzle, answer) = jumble(board_name)
  expect printed_answer(puzzle, answer).size == 1 + count
}

fn place_on(svg: Str) -> Text { last_text(svg.lines()[2]) }

test "a part says where it belongs" {
  (board_name, part, place) = each(
    ("30x1", 2, "Row 1 from the top, and columns 11 to 20 from the left."),
    ("1x15", 2, "Rows 9 to 15 from the top, and column 1 from the left."),
    ("16x16", 2, "Rows 1 to 8 from the top, and columns 9 to 16 from the left."),
    ("16x16", 3, "Rows 9 to 16 from the top, and columns 1 to 8 from the left."),
    ("hexagon-5", 2, "Rows 1 to 5 from the top. In row 1, spaces 7 to 11 from the left."),
    ("hexagon-5", 4, "Rows 6 to 10 from the top. In row 6, spaces 11 to 19 from the left."),
    ("triangle-9", 2, "Rows 2 to 9 from the top. In row 2, space 3 from the left."),
  )
  (puzzle, answer) = jumble(board_name)
  expect place_on(printed_answer(puzzle, answer)[part]) == place
}

// Returns each point as its fractions of the way across and down the smallest box around `whole`.
fn fractions(points: [(F64, F64)], whole: [(F64, F64)]) -> List<(F64, F64)> {
  xs = whole.map(point => point.0).sorted_by(x => x)
  ys = whole.map(point => point.1).sorted_by(y => y)
  (width, height) = (xs[xs.size - 1] - xs[0], ys[ys.size - 1] - ys[0])
  points.map(((x, y)) => ((x - xs[0]) / width, (y - ys[0]) / height))
}

fn read_paths(svg: Str) -> List<List<(F64, F64)>> {
  svg.split_text("<path ").list()[1..].map(path => {
    steps = between(path, "d=\"", "\"").replace("M", " ").replace("Z", " ")
    numbers(steps).chunks(2).map(pair => (pair[0], pair[1]))
  })
}

fn area(corners: [(F64, F64)]) -> F64 {
  var twice = 0.0
  for i, (x, y) in corners {
    next = corners[(i + 1) % corners.size]
    twice += x * next.1 - y * next.0
  }

  twice / 2.0
}

test "a part's map has the board's shape, and marks its tiles' places" (width: Side, height: Side) {
  (puzzle, answer) = jumble(each_shape(width, height))
  pages = printed_answer(puzzle, answer)
  overview = read_page(pages[0])
  whole = overview.flat_map(tile => tile.corners)
  board_area = F64(overview.size) * area(fractions(overview[0].corners, whole))
  corners = Map.of(overview, tile => (tile.label, tile.corners))
  for svg in pages[1..] {
    [rim, marked] = read_paths(svg) else panic("there's no map")
    expect (area(fractions(rim, rim)) - board_area).abs() < 0.001

    tiles = read_page(svg)
    places = fractions(
      tiles.flat_map(tile => corners.get(tile.label) else panic("it's in the overview")),
      whole,
    )
    expect marked.size == places.size
    for i, point in fractions(marked, rim) { expect distance(point, places[i]) < 0.001 }

    // It's clear of the heading and the tiles.
    expect rim.all(((x, y)) => 135.0 < x < 190.0 and 0.0 < y < 24.0)
    expect tiles.all(tile => tile.corners.all(((_, y)) => y > 24.0))
  }
}

fn card_of(answer: [Placement], is_clue: fn(Placement) -> Bool) -> Card {
  var clues = Clues()
  for placed in answer {
    clues.push(if is_clue(placed) { placed } else { none })
  }

  Card { clues, tries: 1234 }
}

test "cards come between the sheets and the answer, and change neither" {
  (puzzle, answer) = jumble("13x1")
  cards = [0, 1].map(count => card_of(answer, placed => placed.tile < count))
  pages = printed_pages(puzzle, answer, cards)
  expect pages[1..5].map(svg => last_text(svg)) == [
    "Card 1: 0 clues, 1,234 tries.",
    "Card 2: 1 clue, 1,234 tries.",
    "Card 2, part 1 of 2",
    "Card 2, part 2 of 2",
  ]
  expect pages[1..3].all(svg => place_on(svg).starts_with("Lay any clues exactly as shown, "))
  expect pages[..1] + pages[5..] == printed_pages(puzzle, answer, [])
}

fn read_outlines(svg: Str) -> List<List<(F64, F64)>> {
  svg.lines().filter(line => line.starts_with("<polygon ")).map(line => {
    expect between(line, "fill=\"", "\"") == "none"
    numbers(between(line, "points=\"", "\"")).chunks(2).map(pair => (pair[0], pair[1]))
  })
}

test "each page of a card has the answer's spaces, and of its tiles just the clues" (
  width: Side,
  height: Side,
  seed: u32,
) {
  (puzzle, answer) = jumble(each_shape(width, height))
  var rng = random.new(seed)
  tiles = List.filled_by(rng.below(6), _ => rng.below(answer.size))
  labels = tiles.map(tile => "{tile + 1}.")
  card = card_of(answer, placed => tiles.has(placed.tile))
  pages = card_pages(puzzle, 1, card).map(svg => copy svg.text())
  originals = answer_pages(puzzle, answer, 1).map(svg => copy svg.text())
  is_readable = read_page(pages[0]).all(tile => tile.smallest_type >= 2.0)
  expect pages.size == if is_readable { 1 } else { originals.size }

  for i, svg in pages {
    spaces = read_page(originals[i])
    expect read_page(svg) == spaces.filter(tile => labels.has(tile.label))
    expect read_paths(svg) == read_paths(originals[i])
    expect i == 0 or place_on(svg) == place_on(originals[i])

    outlines = read_outlines(svg)
    expect outlines.map(corners => corners.size) == spaces.map(tile => tile.corners.size)
    for at, corners in outlines {
      for side, corner in corners { expect distance(corner, spaces[at].corners[side]) < 0.02 }
    }
  }
}

test "a card has parts only if its own clues are too small to read" {
  (puzzle, answer) = jumble("10x10")
  expect card_pages(puzzle, 1, card_of(answer, placed => placed.tile < 99)).size == 1
  expect card_pages(puzzle, 1, card_of(answer, placed => placed.tile == 99)).size == 5
}

test "a card's pages are the same wherever the other tiles lie, and whatever the next card has" {
  (puzzle, answer) = jumble(each("4x3", "13x2", "hexagon-5"))
  other = answer[..2] + answer[2..].reversed()
  [one, another] = [answer, other].map(layout => {
    cards = [2, 5].map(count => card_of(layout, placed => layout[..count].has(placed)))
    printed_pages(puzzle, layout, cards).filter(svg => last_text(svg).starts_with("Card 1"))
  }) else panic("there are two")

  expect not one.is_empty() and one == another
}

// Returns a document with its edges' inks and letters taken out, and then those in order.
fn split_off_edges(html: Html) -> (Text, List<Text>) {
  pieces = html.text().split_text("rotate(").list()
  var rest = copy pieces[0], edges = List<Text>()
  for piece in pieces[1..] {
    (wedge, some(after)) = piece.cut_text("</text>") else panic("an edge has letters")
    [shape, ink, letters] = wedge.split_text("fill=\"").list() else panic("an edge has two inks")
    (fill, some(sizes)) = ink.cut('"') else panic("a quote is closed")
    rest.add("{shape}{sizes}{after}")
    edges.push("{fill} {letters.replace("\">", " ")}")
  }

  (rest, edges)
}

test "recoloring changes a color's ink and letters on every page, and nothing else" {
  puzzle = helpers.even_puzzle(each("13x2", "hexagon-5"), 11, 1)
  answer = helpers.uncut(puzzle).reversed().map(placed => Placement { ..placed, first_edge: 1 })
  cards = [3, 20].map(count => card_of(answer, placed => placed.tile < count))
  recolor = Recolor.parse("H=R,K=B,B=H,A=A,Z=C")
  contents = Contents { puzzle, answer, measure: 1, cards }
  (usual, edges) = split_off_edges(document(contents, Style { tile_size: 40 }))
  (recolored, new_edges) = split_off_edges(document(contents, Style { tile_size: 40, recolor }))
  expect ["sheet 2", "Card 2, part 2", "The answer, part 2"].all(title => usual.contains(title))
  expect recolored == usual
  expect new_edges != edges
    and new_edges == edges.map(edge => match edge {
      "#f8a5c8 #111 H" => copy "#7d0f27 #fff R"
      "#14235c #fff K" => copy "#fdd835 #111 B"
      "#fdd835 #111 B" => copy "#f8a5c8 #111 H"
      else => edge
    })
}
