// What a survey has to remember at each space of a board, and which column it keeps that in.
//
// The spaces after the first are divided into *runs*, which are roughly the sides of the spiral.
// The partial layouts that a run starts from are its *roots*. A root has a bitset of unused tiles,
// and every color that a later space touches. Within a run, a layout has only the number of its
// root and what it has added, so the many that come to a dead end there are cheap to make.
import ./board { Board }

// A root's first columns are the bytes of its unused tiles. These are a layout's within a run.
pub const root_column = 0
pub const rank_column = 1        // Which of its parent's candidates the layout took.
pub const color_column = 2       // The color at the next space's first contact.
pub const candidate_columns = 3  // Up to four bytes of the candidates for the next space.
pub const tile_column = 7
pub const edge_columns = 8      // The latest piece's colors, clockwise after its first contact.
pub const carried_columns = 11  // The run's earlier tiles, and then their colors that are needed.

const longest_run = 8

// On a larger board few tiles are used, so it only pays to filter where there's a lone contact.
const max_filtered_tiles = 64

// The column that has a color, among a layout's own or those of its root.
pub data Source { is_in_root: Bool, column: Size }

// A side of the space that's being filled, and the color that it has to match.
pub data Constraint { side: Size, color: Source }

// How a space with a lone contact meets the next, which has one more contact of its own.
pub data Corner {
  side: Size,          // The side of the lone contact.
  next_side: Size,     // The side that the next space touches.
  next_gap: Size,      // How many sides clockwise from there the next space has its other contact.
  follows_tile: Bool,  // Whether that's with the run's only earlier tile, or else the run has none.
}

// One of the schedule's corners, and the space, side and color that its other contact is with.
pub data Screening { corner: Size, space: Size, side: Size, color: Source }

// The filling of one space.
pub data Stage {
  space: Size,
  // If there's a contact with the root, it's the first, and a lone contact is always one of those.
  first: Constraint,
  second: Constraint?,
  second_edge: Size,  // How many sides lie between the two, going clockwise.
  // Whether the root's used tiles are left out of the candidates, or only caught once placed.
  is_filtered: Bool,
  screening: Screening?,
  earlier_tiles: Size,
  edges: List<Size>,  // Those of the new piece's edge columns that are needed later.
  // The parent's columns that become the carried ones.
  carried: List<Size>,
}

// The root's columns that have one of the core's colors, before and after a turn of the board.
pub data Comparison { column: Size, turned: Size }

pub data Run {
  // In the run that follows the core, each turn's comparisons, in the order of the core's slots.
  turns: List<List<Comparison>>,
  stages: List<Stage>,
  // The colors of the next run's roots are these columns of the root, and then these of the layout.
  // After those come the run's tiles, which have yet to be taken out of the bitset.
  kept: List<Size>,
  added: List<Size>,
}

// The first run's roots have the colors of the first space, in the order of its sides.
pub type Schedule {
  pub readonly tile_bytes: Size,
  pub readonly runs: List<Run>,
  pub readonly corners: List<Corner>,
  pub readonly stages: List<Stage>,  // Those of all the runs, from the second space on.
}

pub fn Schedule.new(board: Board) -> Schedule {
  tile_bytes = board.size().ceil_div(8)
  var runs = List<Run>(), space = 1, in_root = List.filled_by(board.sides, slot => slot)
  var corners = List<Corner>()
  while space < board.size() {
    var columns = Columns { first_slot: space * board.sides, tile_bytes, in_root }
    var stages: List<Stage> = [columns.fill(board, space, edit corners)]
    space += 1
    while stages.size < longest_run and columns.can_go_on(board, space, stages[stages.size - 1]) {
      stages.push(columns.fill(board, space, edit corners))
      space += 1
    }

    kept = columns.in_root.filter(slot => is_needed(board, slot, space))
    added = columns.own.filter(held => is_needed(board, held.slot, space))
    runs.push(Run {
      turns: if stages[0].space == board.core_size { columns.comparisons(board) } else { [] },
      stages,
      kept: kept.map(slot => columns.source(slot).column),
      added: added.map(held => held.column) + columns.tiles,
    })

    in_root = kept + added.map(held => held.slot)
  }

  Schedule { tile_bytes, corners, stages: runs.flat_map(run => run.stages), runs }
}

// Says whether a filled slot's color is still needed once the walk has reached a space.
fn is_needed(board: Board, slot: Int, space: Size) -> Bool {
  space <= board.core_size or (board.across[slot] is some(other) and other >= space * board.sides)
}

data Held { slot: Int, column: Size }

// Where each slot's color is, partway through the run that begins at `first_slot`.
data Columns {
  first_slot: Int,
  tile_bytes: Size,
  in_root: List<Int>,
  own: List<Held> = [],
  tiles: List<Size> = [],
}

// A run ends with the core, and wherever layouts have become few and are about to multiply.
fn Columns.can_go_on(self, board: Board, space: Size, latest: Stage) -> Bool {
  if space == board.size() or space == board.core_size { return false }
  [(_, only)] = board.contacts(space) else return true
  only < @first_slot and latest.second is none
}

fn Columns.fill(edit self, board: Board, space: Size, edit corners: List<Corner>) -> Stage {
  constraints =
    board.contacts(space).map(((side, slot)) => Constraint { side, color: @source(slot) })
  screening = if constraints.size == 1 {
    @screening(board, space, constraints[0].side, edit corners)
  } else {
    none
  }

  needed = @own.filter(held => is_needed(board, held.slot, space + 1))
  carried = @tiles + needed.map(held => held.column)
  earlier_tiles = @tiles.size

  @tiles = List<Size>.filled_by(earlier_tiles, i => carried_columns + i)
  @tiles.push(tile_column)
  @own = List.filled_by(needed.size, i => {
    Held { slot: needed[i].slot, column: carried_columns + earlier_tiles + i }
  })

  var edges = List<Size>()
  for edge in 0..board.sides - 1 {
    side = (constraints[0].side + 1 + edge) % board.sides
    if not is_needed(board, space * board.sides + side, space + 1) { continue }
    edges.push(edge)
    @own.push(Held { slot: space * board.sides + side, column: edge_columns + edge })
  }

  Stage {
    space,
    first: constraints[0],
    second: constraints.get(1),
    second_edge: if constraints.size == 1 {
      0
    } else {
      (constraints[1].side - constraints[0].side - 1).floor_mod(board.sides)
    },
    is_filtered: constraints.size == 1
      or (constraints[0].color.is_in_root and board.size() <= max_filtered_tiles),
    screening,
    earlier_tiles,
    edges,
    carried,
  }
}

fn Columns.screening(
  self,
  board: Board,
  space: Size,
  side: Size,
  edit corners: List<Corner>,
) -> Screening? {
  if space + 1 == board.size() { return none }
  [(other_side, slot), (facing_side, own_slot)] = board.contacts(space + 1) else return none
  if own_slot / board.sides != space { return none }
  color = @source(slot)
  if @tiles.size != Int(not color.is_in_root) { return none }

  corner = Corner {
    side,
    next_side: own_slot % board.sides,
    next_gap: (other_side - facing_side).floor_mod(board.sides),
    follows_tile: not color.is_in_root,
  }

  _ = corners.push_unique(corner)
  Screening {
    corner: corners.find(corner) else panic("it was just added"),
    space: slot / board.sides,
    side: slot % board.sides,
    color,
  }
}

fn Columns.source(self, slot: Int) -> Source {
  if @in_root.find(slot) is some(i) { return Source { is_in_root: true, column: @tile_bytes + i } }
  held = @own.first_where(own => own.slot == slot) else panic("a color is kept while it's needed")
  Source { is_in_root: false, column: held.column }
}

fn Columns.comparisons(self, board: Board) -> List<List<Comparison>> {
  // Of two slots that touch, only the earlier is sure to have a column.
  columns =
    List.filled_by(@first_slot, slot => { @source(min(slot, board.across[slot] else slot)).column })
  board.turns.map(turn => List.filled_by(columns.size, slot => {
    Comparison { column: columns[slot], turned: columns[turn[slot]] }
  }))
}
