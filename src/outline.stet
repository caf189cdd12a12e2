// The shapes that a board can have, and the grids that their spaces lie on.

// The search's tables grow with the square of the number of tiles.
pub const max_tiles = 4096

pub type Length = Int where 1 <= it <= max_tiles

// A rectangle takes square tiles, and the others take triangular ones. Lengths are in tiles' edges.
pub type Outline = rectangle(columns: Length, rows: Length) | triangle(Length) | hexagon(Length)

// A place on the grid, measured from the middle of the board, with y growing downward. The units
// keep every corner at whole numbers: a square is 2 by 2, and a triangle is 6 wide and 3 high.
pub data Point { x: Int, y: Int }

// A space's corners, clockwise from the leftmost, which for a square is the upper one.
pub type Polygon = List<Point>

pub type InvalidOutline = unknown | too_large

InvalidOutline is Shown {
  fn text(self) -> LogLine {
    match self {
      :unknown => "a board is written like 5x4, triangle-4 or hexagon-2"
      :too_large => "a board can have at most {max_tiles} tiles"
    }
  }
}

pub fn Outline.parse(name: Str) -> Outline {
  outline: Outline = if name.strip_prefix("triangle-") is some(side) {
    :triangle(parse_length(side))
  } else if name.strip_prefix("hexagon-") is some(side) {
    :hexagon(parse_length(side))
  } else {
    (columns, some(rows)) = name.cut('x') else fail InvalidOutline.unknown
    :rectangle(parse_length(columns), parse_length(rows))
  }

  if outline.tile_count() > max_tiles { fail InvalidOutline.too_large }
  outline
}

fn parse_length(digits: Str) -> Length {
  if not digits.bytes.all(byte => byte.is_digit()) or digits.bytes.all(byte => byte == '0') {
    fail InvalidOutline.unknown
  }

  number = digits.to_int() else fail InvalidOutline.too_large
  Length.of(number) else fail InvalidOutline.too_large
}

pub fn Outline.name(self) -> Text {
  match self {
    :rectangle(columns, rows) => "{columns}x{rows}"
    :triangle(side) => "triangle-{side}"
    :hexagon(side) => "hexagon-{side}"
  }
}

pub fn Outline.tile_count(self) -> Int {
  match self {
    :rectangle(columns, rows) => columns * rows
    :triangle(side) => side * side
    :hexagon(side) => 6 * side * side
  }
}

pub fn Outline.has_square_tiles(self) -> Bool { self is :rectangle(_, _) }

pub fn Outline.sides(self) -> Int {
  if @has_square_tiles() { 4 } else { 3 }
}

// This is also how many spaces meet at a corner that isn't on the rim.
pub fn Outline.turns_in_a_circle(self) -> Int {
  if @has_square_tiles() { 4 } else { 6 }
}

// Turns a corner around the middle of the board, by a quarter or a sixth of a circle.
pub fn Outline.turn(self, point: Point) -> Point {
  claim (result.x, result.y) == turned_once(self, point.x, point.y)

  if @has_square_tiles() { return Point { x: -point.y, y: point.x } }
  Point { x: (point.x - 3 * point.y) / 2, y: (point.x + point.y) / 2 }
}

pub spec fn turned_point(outline: Outline, point: Point, times: Int) -> (Int, Int) {
  if times <= 0 { return (point.x, point.y) }
  (x, y) = turned_point(outline, point, times - 1)
  turned_once(outline, x, y)
}

spec fn turned_once(outline: Outline, x: Int, y: Int) -> (Int, Int) {
  if outline.has_square_tiles() { (-y, x) } else { ((x - 3 * y) / 2, (x + y) / 2) }
}

// A corner keeps its distance from the middle. On the grid of triangles, a unit of y is the square
// root of 3 times as long as one of x, and a turned corner is that far from where it was, too.
pub proof fn a_turn_is_rigid(outline: Outline, x: Int, y: Int, u: Int, v: Int) {
  require (x + y) % 2 == 0, (u, v) == turned_once(outline, x, y)
  claim (u + v) % 2 == 0
  claim if outline.has_square_tiles() {
    u * u + v * v == x * x + y * y and u * x + v * y == 0
  } else {
    u * u + 3 * v * v == x * x + 3 * y * y
      and (u - x) * (u - x) + 3 * (v - y) * (v - y) == x * x + 3 * y * y
  }
}

// The unit is arbitrary, so this is only good for comparing spaces.
pub fn Outline.squared_distance_from_middle(self, space: [Point]) -> Int {
  x = space.sum(corner => corner.x)
  y = space.sum(corner => corner.y)
  if @has_square_tiles() { x * x + y * y } else { x * x + 3 * y * y }
}

// Returns the corners of the whole board, clockwise.
pub fn Outline.corners(self) -> List<Point> {
  corners: List<(Int, Int)> = match self {
    :rectangle(columns, rows) => [
      (-columns, -rows),
      (columns, -rows),
      (columns, rows),
      (-columns, rows),
    ]
    :triangle(side) => [(-3 * side, side), (0, -2 * side), (3 * side, side)]
    :hexagon(side) => {
      [(-6, 0), (-3, -3), (3, -3), (6, 0), (3, 3), (-3, 3)].map(((x, y)) => (x * side, y * side))
    }
  }

  corners.map(((x, y)) => Point { x, y })
}

pub fn Outline.spaces(self) -> List<Polygon> {
  match self {
    :rectangle(columns, rows) => List.filled_by(columns * rows, space => {
      square_at(2 * (space % columns) - columns, 2 * (space / columns) - rows)
    })
    // A triangle's middle is two thirds of the way down.
    :triangle(side) => rows_of_triangles(-2 * side, List.filled_by(side + 1, line => line))
    :hexagon(side) => {
      rows_of_triangles(-3 * side, List.filled_by(2 * side + 1, y => 2 * side - (y - side).abs()))
    }
  }
}

fn square_at(x: Int, y: Int) -> Polygon {
  [Point { x, y }, Point { x: x + 2, y }, Point { x: x + 2, y: y + 2 }, Point { x, y: y + 2 }]
}

// Fills the bands between centered horizontal lines, whose lengths are given from the top down.
// Each edge of a band's upper line has a triangle below it, and each of its lower line one above.
fn rows_of_triangles(top: Int, lengths: [Int]) -> List<Polygon> {
  var spaces = List<Polygon>()
  for row in 0..lengths.size - 1 {
    y = top + 3 * row
    for x in -3 * lengths[row]..3 * lengths[row] by 6 {
      spaces.push([Point { x, y }, Point { x: x + 6, y }, Point { x: x + 3, y: y + 3 }])
    }

    for x in -3 * lengths[row + 1]..3 * lengths[row + 1] by 6 {
      spaces.push([Point { x, y: y + 3 }, Point { x: x + 3, y }, Point { x: x + 6, y: y + 3 }])
    }
  }

  spaces
}
