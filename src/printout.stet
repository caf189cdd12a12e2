// The document to print: sheets of tiles at their true size, and then any hint cards and the
// answer, each on its own pages. Lengths are in millimeters.
import markup
import ./board { Board }
import ./drawing { Spot, pointing_up, triangle_height }
import ./hints { Card }
import ./outline { Point }
import ./parts
import ./puzzle { Clues, Placement, Puzzle }
import ./recolor { Recolor, is_recolored }
import ./report
import ./search { Outcome }

// The drawing fits on both A4 and US Letter paper, with margins of 10 mm.
const page_width = 190.0
const page_height = 250.0
const heading_height = 14.0
const gap = 3.0

// Nothing that's needed from a card or the answer is in smaller type than this.
const least_type_size = 2

// A part has a map of the board beside its heading, and its tiles below that.
const map_width = 50.0
const map_height = 22.0
const least_map_length = 3.0
const part_top = 1.0 + map_height + gap

// The length of a tile's edge. The largest just fits across the page.
pub type TileSize = Int where 1 <= it <= 180

// What a printout shows.
pub data Contents { puzzle: read Puzzle, answer: [Placement], measure: Size, cards: [Card] = [] }

// How it draws the tiles.
pub data Style { tile_size: TileSize, recolor: Recolor = Recolor {} }

// Every document begins with these, which is how an old one is told from a user's other files.
pub const first_lines: Html = "<!doctype html>\n<meta charset=\"utf-8\">\n"

const style_sheet: Html = """
  <style>
  @page \{ margin: 10mm }
  body \{ margin: 0 }
  svg \{ display: block; margin: auto; break-inside: avoid }
  svg + svg \{ break-before: page }
  </style>
  """

pub fn document(contents: Contents, style: Style) -> Html {
  // The sheets, the cards and the answer are all drawn from the same recolored tiles.
  claim before sheets(set, _) { is_recolored(set, contents.puzzle, style.recolor) }
  claim before view_pages(set, _) { is_recolored(set, contents.puzzle, style.recolor) }
  claim never uses drawing.tile except [sheets, view_pages]

  drawn = style.recolor.puzzle(contents.puzzle)
  var pages = sheets(drawn, style.tile_size)
  for i, card in contents.cards { pages += card_pages(drawn, i + 1, card) }
  pages += answer_pages(drawn, contents.answer, contents.measure)
  """
    {first_lines}<title>{report.description(contents.puzzle)}</title>
    {style_sheet}
    {pages}
    """
}

// The sheets keep the tiles' order, so those have to be boxed or they could give the answer away.
fn sheets(puzzle: Puzzle, tile_size: TileSize) -> List<Html> {
  edge = F64(tile_size)
  spots = if puzzle.board.sides == 4 { square_spots(edge) } else { triangle_spots(edge) }
  count = puzzle.tiles.size.ceil_div(spots.size)
  List.filled_by(count, sheet => {
    first = sheet * spots.size
    tiles = List.filled_by(min(spots.size, puzzle.tiles.size - first), i => {
      drawing.tile(first + i + 1, puzzle.tiles[first + i], spots[i])
    })

    note = "{report.description(puzzle)} Printed at 100%, each edge is {tile_size} mm."
    page("Tiles, sheet {sheet + 1} of {count}", note, tiles)
  })
}

// Returns the centers of the tiles on a full sheet.
fn square_spots(edge: F64) -> List<Spot> {
  var spots = List<Spot>(), top = heading_height
  while top + edge < page_height {
    var left = 1.0
    while left + edge < page_width {
      spots.push(Spot { x: left + edge / 2.0, y: top + edge / 2.0, edge, angle: 0 })
      left += edge + gap
    }

    top += edge + gap
  }

  spots
}

// Triangles point up and down in turn, to save paper.
fn triangle_spots(edge: F64) -> List<Spot> {
  height = edge * triangle_height
  var spots = List<Spot>(), top = heading_height
  while top + height < page_height {
    var left = 1.0, points_up = true
    while left + edge < page_width {
      (depth, angle) = if points_up { (2.0 / 3.0, pointing_up) } else { (1.0 / 3.0, 0) }
      spots.push(Spot { x: left + edge / 2.0, y: top + depth * height, edge, angle })
      left += edge / 2.0 + gap / triangle_height
      points_up = not points_up
    }

    top += height + gap
  }

  spots
}

// A board with some tiles on it, and the words above it. Its parts are headed with its name.
data View { name: Text, heading: Text, note: Text, tiles: Clues, has_outlines: Bool }

// This isn't given the answer, so it can't show more of that than the card's clues.
fn card_pages(puzzle: Puzzle, number: Int, card: Card) -> List<Html> {
  claim before drawing.tile(label, colors, _) {
    any clue in card.clues {
      clue is some(placed) and label == placed.tile + 1 and colors == puzzle.face(placed)
    }
  }

  view_pages(puzzle, View {
    name: "Card {number}",
    heading: report.card_heading(number, card),
    note: "Lay any clues exactly as shown, and then fill the board so that all touching edges match.",
    tiles: card.clues,
    has_outlines: true,
  })
}

fn answer_pages(puzzle: Puzzle, answer: [Placement], measure: Size) -> List<Html> {
  view_pages(puzzle, View {
    name: "The answer",
    heading: "The answer",
    note: report.conclusion(Outcome { verdict: :unique(answer), placements: measure }),
    tiles: answer.map(placed => some(placed)),
    has_outlines: false,
  })
}

// The whole board is scaled to fill a page. If that's too small to read, parts follow it.
fn view_pages(puzzle: Puzzle, view: View) -> List<Html> {
  board = puzzle.board
  (width, height) = size_in_edges(board)
  edge = min((page_width - 2.0) / width, (page_height - heading_height - 1.0) / height)
  spaces = List.filled_by(board.size(), space => space)
  whole = page(view.heading, view.note, draw_spaces(puzzle, view, spaces, edge, heading_height))

  highest = view.tiles.filter_map(placed => placed?.tile).max() else return [whole]
  type_size = drawing.smallest_type(highest + 1, board.sides)
  if edge * F64(type_size) >= F64(100 * least_type_size) { return [whole] }
  [whole] + part_pages(puzzle, view)
}

// Every view of a board is cut in the same places, whichever tiles it has.
fn part_pages(puzzle: Puzzle, view: View) -> List<Html> {
  board = puzzle.board
  edge = F64((100 * least_type_size).ceil_div(drawing.smallest_type(board.size(), board.sides)))
  (most_rows, most_columns) = room_on_a_part(board.sides, edge)
  cut = parts.cut(board, most_rows, most_columns)
  rows = board.rows()
  List.filled_by(cut.size, i => {
    tiles = draw_spaces(puzzle, view, cut[i], edge, part_top)
    place = parts.place_text(cut[i], rows, board.outline)
    page("{view.name}, part {i + 1} of {cut.size}", place, [map_of(board, cut[i])] + tiles)
  })
}

// Draws the board's outline with some spaces filled in. A thin board is widened so that they show.
fn map_of(board: Board, spaces: [Int]) -> Html {
  (width, height) = size_in_edges(board)
  edge = min(map_width / width, map_height / height)
  size = (max(edge * width, least_map_length), max(edge * height, least_map_length))
  bounds = bounds_of(board.outline.corners())
  rim = map_path(board.outline.corners(), bounds, size)
  filled = spaces.map(space => map_path(board.spaces[space], bounds, size)).join("")
  """
    <g stroke="#111" stroke-width="0.2" stroke-linejoin="round"><path d="{rim}" fill="none"/><path d="{filled}" fill="#888"/></g>

    """
}

// The map is in the page's top right corner, with the board's bounds stretched to the given size.
fn map_path(corners: [Point], bounds: Bounds, size: (F64, F64)) -> Text {
  points = corners.map(corner => {
    x = page_width - 1.0 - size.0 * F64(bounds.right - corner.x) / F64(bounds.right - bounds.left)
    y = 1.0 + size.1 * F64(corner.y - bounds.top) / F64(bounds.bottom - bounds.top)
    "{x.to_fixed(3)},{y.to_fixed(3)}"
  })

  "M{points.join(" ")}Z"
}

// Returns how many rows and columns of touching tiles fit below a part's heading.
fn room_on_a_part(sides: Int, edge: F64) -> (Int, Int) {
  (across, down) = ((page_width - 2.0) / edge, (page_height - part_top - 1.0) / edge)
  (rows, columns) = if sides == 4 {
    (down, across)
  } else {
    (down / triangle_height, 2.0 * across - 1.0)
  }

  (rounded_down(rows), rounded_down(columns))
}

fn rounded_down(count: F64) -> Int { count.floor().to_int() else panic("a page is finite") }

fn draw_spaces(puzzle: Puzzle, view: View, spaces: [Int], edge: F64, top: F64) -> List<Html> {
  var drawn = List<Html>()
  for i, spot in spots_of(puzzle.board, spaces, edge, top) {
    if view.has_outlines { drawn.push(drawing.outline(puzzle.board.sides, spot)) }
    if view.tiles[spaces[i]] is some(placed) {
      drawn.push(drawing.tile(placed.tile + 1, puzzle.face(placed), spot))
    }
  }

  drawn
}

// Returns where some spaces are drawn, centered across the page and reaching down from `top`.
fn spots_of(board: Board, spaces: [Int], edge: F64, top: F64) -> List<Spot> {
  (unit_x, unit_y) = grid_units(board)
  bounds = bounds_of(spaces.flat_map(space => board.spaces[space]))
  middle = F64(bounds.left + bounds.right) / 2.0
  sides = F64(board.sides)
  spaces.map(space => {
    corners = board.spaces[space]
    x = F64(corners.sum(corner => corner.x)) - sides * middle
    y = F64(corners.sum(corner => corner.y - bounds.top))
    Spot {
      x: page_width / 2.0 + edge * unit_x * x / sides,
      y: top + edge * unit_y * y / sides,
      edge,
      angle: if corners[0].y == corners[1].y { 0 } else { pointing_up },
    }
  })
}

// Returns how wide and how high a unit of the board's grid is, in edges.
fn grid_units(board: Board) -> (F64, F64) {
  if board.sides == 4 { (0.5, 0.5) } else { (1.0 / 6.0, triangle_height / 3.0) }
}

fn size_in_edges(board: Board) -> (F64, F64) {
  (unit_x, unit_y) = grid_units(board)
  bounds = bounds_of(board.outline.corners())
  (F64(bounds.right - bounds.left) * unit_x, F64(bounds.bottom - bounds.top) * unit_y)
}

data Bounds { left: Int, right: Int, top: Int, bottom: Int }

fn bounds_of(points: [Point]) -> Bounds {
  var left = points[0].x, right = left, top = points[0].y, bottom = top
  for point in points {
    (left, right) = (min(left, point.x), max(right, point.x))
    (top, bottom) = (min(top, point.y), max(bottom, point.y))
  }

  Bounds { left, right, top, bottom }
}

fn page(title: Str, note: Str, tiles: [Html]) -> Html {
  (width, height) = (page_width.to_fixed(0), page_height.to_fixed(0))
  """
    <svg xmlns="http://www.w3.org/2000/svg" width="{width}mm" height="{height}mm" viewBox="0 0 {width} {height}" font-family="sans-serif">
    <text x="1" y="5" font-size="5" font-weight="bold">{title}</text>
    <text x="1" y="10.5" font-size="3.2">{note}</text>
    {tiles}</svg>

    """
}
