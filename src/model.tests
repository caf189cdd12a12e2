// A slow, plain count of a set's solutions, written from the spec. It has a geometry of its own,
// and calls nothing of the program's.
import ./outline { Outline }

// A square is [column, row]. A triangle is the three strips that it lies in, one for each
// direction.
type Cell = List<Int>
type Edge = (Cell, Int)
type Colors = Map<Edge, u16>

fn cells_of(outline: Outline) -> List<Cell> {
  match outline {
    :rectangle(columns, rows) => List.filled_by(columns * rows, i => [i % columns, i / columns])
    :triangle(side) => triangles(0, side - 1, side - 1)
    :hexagon(side) => triangles(1 - side, side, 2)
  }
}

// The strips of a triangle that points up add up to `up`, and of one that points down to one less.
fn triangles(low: Int, high: Int, up: Int) -> List<Cell> {
  var cells = List<Cell>()
  for a in low..=high {
    for b in low..=high {
      for c in [up - a - b, up - 1 - a - b] {
        if low <= c <= high { cells.push([a, b, c]) }
      }
    }
  }

  cells
}

fn opposite(outline: Outline, cell: Cell, side: Int) -> Edge {
  up = match outline {
    :rectangle(_, _) => {
      (dx, dy) = [(0, -1), (1, 0), (0, 1), (-1, 0)][side]
      return ([cell[0] + dx, cell[1] + dy], (side + 2) % 4)
    }
    :triangle(length) => length - 1
    :hexagon(_) => 2
  }

  var neighbor = copy cell
  neighbor[side] += if cell.sum() == up { -1 } else { 1 }
  (neighbor, side)
}

// Turns the board by the smallest angle that brings it back onto itself.
fn turn(outline: Outline, cell: Cell, side: Int) -> Edge {
  match outline {
    :rectangle(columns, rows) if columns == rows => ([rows - 1 - cell[1], cell[0]], (side + 1) % 4)
    :rectangle(columns, rows) => ([columns - 1 - cell[0], rows - 1 - cell[1]], (side + 2) % 4)
    :triangle(_) => ([cell[2], cell[0], cell[1]], (side + 1) % 3)
    :hexagon(_) => ([1 - cell[2], 1 - cell[0], 1 - cell[1]], (side + 1) % 3)
  }
}

// Lays each unused tile on the next cell, each way up, and records every board that it completes.
fn fill(
  outline: Outline,
  cells: [Cell],
  tiles: [List<u16>],
  edit laid: Colors,
  edit found: List<Colors>,
) {
  cell = cells.first() else {
    found.push(laid)
    return
  }

  sides = tiles[0].size
  needed = List.filled_by(sides, side => {
    (neighbor, its_side) = opposite(outline, cell, side)
    if cells.has(neighbor) { none } else { laid.get((neighbor, its_side)) }
  })

  var tried = List<List<u16>>()
  for index, tile in tiles {
    for turns in 0..sides {
      fits = every side, color in needed { color is none or color == tile[(side + turns) % sides] }
      if not fits { continue }
      face = List.filled_by(sides, side => tile[(side + turns) % sides])
      if tried.has(face) { continue }
      tried.push(face)
      for side, color in face { laid[(cell, side)] = color }
      fill(outline, cells[1..], tiles[..index] + tiles[index + 1..], edit laid, edit found)
    }
  }
}

pub fn count_solutions(outline: Outline, tiles: [List<u16>]) -> Int {
  var laid = Colors(), boards = List<Colors>()
  fill(outline, cells_of(outline), tiles, edit laid, edit boards)

  var seen = Set<List<u16>>(), count = 0
  for colors in boards {
    var edges = colors.keys()
    if not seen.has(colors.values()) { count += 1 }
    for _ in 0..6 {
      edges = edges.map(((cell, side)) => turn(outline, cell, side))
      seen.add(edges.map(edge => colors.get(edge) else panic("a turn stays on the board")))
    }
  }

  count
}
