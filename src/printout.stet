// The document to print: sheets of tiles at their true size, and then the answer on its own page.
// Lengths are in millimeters.
import markup
import ./board { Board }
import ./drawing { Spot, pointing_up, triangle_height }
import ./puzzle { Placement, Puzzle }
import ./report
import ./search { Outcome }

// The drawing fits on both A4 and US Letter paper, with margins of 10 mm.
const page_width = 190.0
const page_height = 250.0
const heading_height = 14.0
const gap = 3.0

// The length of a tile's edge. The largest just fits across the page.
pub type TileSize = Int where 1 <= it <= 180

const style: Html = """
  <style>
  @page \{ margin: 10mm }
  body \{ margin: 0 }
  svg \{ display: block; margin: auto; break-inside: avoid }
  svg + svg \{ break-before: page }
  </style>
  """

pub fn document(puzzle: Puzzle, answer: [Placement], measure: Size, tile_size: TileSize) -> Html {
  pages = sheets(puzzle, tile_size) + [answer_page(puzzle, answer, measure)]
  """
    <!doctype html>
    <meta charset="utf-8">
    <title>{report.contents(puzzle)}</title>
    {style}
    {pages}
    """
}

// The sheets keep the tiles' order, so those have to be boxed or they could give the answer away.
fn sheets(puzzle: Puzzle, tile_size: TileSize) -> List<Html> {
  edge = F64(tile_size)
  spots = if puzzle.board.sides == 4 { square_spots(edge) } else { triangle_spots(edge) }
  count = puzzle.tiles.size.ceil_div(spots.size)
  List.filled_by(count, sheet => {
    first = sheet * spots.size
    tiles = List.filled_by(min(spots.size, puzzle.tiles.size - first), i => {
      drawing.tile(first + i + 1, puzzle.tiles[first + i], spots[i])
    })

    note = "{report.contents(puzzle)} Printed at 100%, each edge is {tile_size} mm."
    page("Tiles, sheet {sheet + 1} of {count}", note, tiles)
  })
}

// Returns the centers of the tiles on a full sheet.
fn square_spots(edge: F64) -> List<Spot> {
  var spots = List<Spot>(), top = heading_height
  while top + edge < page_height {
    var left = 1.0
    while left + edge < page_width {
      spots.push(Spot { x: left + edge / 2.0, y: top + edge / 2.0, edge, angle: 0 })
      left += edge + gap
    }

    top += edge + gap
  }

  spots
}

// Triangles point up and down in turn, to save paper.
fn triangle_spots(edge: F64) -> List<Spot> {
  height = edge * triangle_height
  var spots = List<Spot>(), top = heading_height
  while top + height < page_height {
    var left = 1.0, points_up = true
    while left + edge < page_width {
      (depth, angle) = if points_up { (2.0 / 3.0, pointing_up) } else { (1.0 / 3.0, 0) }
      spots.push(Spot { x: left + edge / 2.0, y: top + depth * height, edge, angle })
      left += edge / 2.0 + gap / triangle_height
      points_up = not points_up
    }

    top += height + gap
  }

  spots
}

fn answer_page(puzzle: Puzzle, answer: [Placement], measure: Size) -> Html {
  spots = board_spots(puzzle.board)
  tiles = List.filled_by(answer.size, space => {
    drawing.tile(answer[space].tile + 1, puzzle.face(answer[space]), spots[space])
  })

  outcome = Outcome { verdict: :unique(answer), placements: measure }
  page("The answer", report.conclusion(outcome), tiles)
}

// Returns the centers of the board's spaces, scaled to fill the page.
fn board_spots(board: Board) -> List<Spot> {
  // These are the grid's units, in edges.
  (unit_x, unit_y) = if board.sides == 4 { (0.5, 0.5) } else { (1.0 / 6.0, triangle_height / 3.0) }
  var top = 0, bottom = 0, right = 0
  for corner in board.spaces.flatten() {
    (top, bottom, right) = (min(top, corner.y), max(bottom, corner.y), max(right, corner.x))
  }

  edge = min(
    (page_width - 2.0) / (2.0 * F64(right) * unit_x),
    (page_height - heading_height - 1.0) / (F64(bottom - top) * unit_y),
  )

  board.spaces.map(corners => Spot {
    x: page_width / 2.0 + edge * unit_x * F64(corners.sum(corner => corner.x)) / F64(board.sides),
    y: heading_height
      + edge * unit_y * F64(corners.sum(corner => corner.y - top)) / F64(board.sides),
    edge,
    angle: if corners[0].y == corners[1].y { 0 } else { pointing_up },
  })
}

fn page(title: Str, note: Str, tiles: [Html]) -> Html {
  (width, height) = (page_width.to_fixed(0), page_height.to_fixed(0))
  """
    <svg xmlns="http://www.w3.org/2000/svg" width="{width}mm" height="{height}mm" viewBox="0 0 {width} {height}" font-family="sans-serif">
    <text x="1" y="5" font-size="5" font-weight="bold">{title}</text>
    <text x="1" y="10.5" font-size="3.2">{note}</text>
    {tiles}</svg>

    """
}
