// The geometry of a board: its spaces, which of their sides touch, and how it can be turned.
//
// A *slot* is one side of one space, and its number is `space * sides + side`. Sides are counted
// clockwise from the space's leftmost corner, which for a square is the upper one.
import ./outline { Outline, Point, Polygon }

// Spaces are numbered in the order that the search fills them, which spirals out from the middle.
pub type Board {
  pub readonly outline: Outline,
  pub readonly sides: Int,
  pub readonly spaces: List<Polygon>,
  // For each slot, the one that it touches, or none on the rim.
  pub readonly across: List<Size?>,
  // For each turn that leaves the outline as it was, where each slot goes. Not turning is left out.
  pub readonly turns: List<List<Size>>,
  // The first few spaces, which every turn only moves among themselves, are the *core*.
  pub readonly core_size: Size,
} where 3 <= sides <= 4

// A side of a space, from one corner to the next one clockwise.
type Segment = (Point, Point)

pub fn Board.new(outline: Outline) -> Board {
  spaces = in_spiral_order(outline, outline.spaces())
  segments = segments_of(spaces)
  slots = slots_by_segment(segments)
  turns = turns_of(outline, segments, slots)
  Board {
    outline,
    sides: outline.sides(),
    spaces,
    // Two spaces that touch run along their shared side in opposite directions.
    across: segments.map(((from, to)) => slots.get((to, from))),
    turns,
    core_size: core_size_of(turns, outline.sides()),
  }
}

pub fn Board.size(self) -> Size { @spaces.size }

pub fn Board.slot_count(self) -> Size { @across.size }

// Returns one slot for each pair that touch, and each slot on the rim.
pub fn Board.edges(self) -> List<Int> {
  List.filled_by(@slot_count(), slot => slot).filter(slot => slot <= (@across[slot] else slot))
}

pub fn Board.edge_count(self) -> Size { @edges().size }

// Returns each side of a space that touches an earlier space, with the slot that it touches, in
// the order of those slots.
pub fn Board.contacts(self, space: Size) -> List<(Size, Size)> {
  var contacts = List<(Size, Size)>()
  for side, touching in @across.chunk(space, @sides) {
    if touching is some(slot) and slot < space * @sides { contacts.push((side, slot)) }
  }

  contacts.sorted_by(((_, slot)) => slot)
}

// Returns the spaces of each row, from the top down and from left to right.
pub fn Board.rows(self) -> List<List<Int>> {
  top = @spaces.map(space => space.map(corner => corner.y).min() else panic("it has corners"))
  List
    .filled_by(@size(), space => space)
    .sorted_by(space => (top[space], @spaces[space][0].x))
    .chunks_by(space => top[space])
    .map(row => copy row)
}

fn segments_of(spaces: [Polygon]) -> List<Segment> {
  spaces.flat_map(corners => {
    List.filled_by(corners.size, side => (corners[side], corners[(side + 1) % corners.size]))
  })
}

fn slots_by_segment(segments: [Segment]) -> Map<Segment, Size> {
  var slots = Map<Segment, Size>()
  for slot, segment in segments { slots[segment] = slot }
  slots
}

// Tries each turn of the grid, and keeps those that land every slot on the board.
fn turns_of(outline: Outline, segments: [Segment], slots: Map<Segment, Size>) -> List<List<Size>> {
  var turns = List<List<Size>>(), turned = copy segments
  for _ in 1..outline.turns_in_a_circle() {
    turned = turned.map(((from, to)) => (outline.turn(from), outline.turn(to)))
    landed = turned.filter_map(segment => slots.get(segment))
    if landed.size == segments.size { turns.push(landed) }
  }

  turns
}

fn core_size_of(turns: [List<Size>], sides: Int) -> Size {
  var size = 1
  while turns.any(turn => turn[..size * sides].any(slot => slot >= size * sides)) { size += 1 }
  size
}

// Orders the spaces so that mistakes show up early. The next space is the one with the most filled
// neighbors, then the one that's closest to completing a ring around a corner, and then the one
// that's nearest the middle.
fn in_spiral_order(outline: Outline, spaces: [Polygon]) -> List<Polygon> {
  slots = slots_by_segment(segments_of(spaces))
  var spaces_around = Map<Point, Int>(), filled_around = Map<Point, Int>()
  for corners in spaces {
    for corner in corners { spaces_around.increment(corner) }
  }

  distances = spaces.map(corners => outline.squared_distance_from_middle(corners))
  middle = distances.find_min_by(distance => distance) else panic("a board has a space")
  var order = List<Polygon>(), filled_neighbors = List.filled(spaces.size, 0)
  var frontier: List<Int> = [middle]
  loop {
    best = frontier.find_min_by(space => {
      ring = spaces[space]
        .filter(corner => spaces_around.get(corner) == outline.turns_in_a_circle())
        .map(corner => filled_around.get(corner) else 0)
      (-filled_neighbors[space], -(ring.max() else 0), distances[space])
    }) else return order

    corners = spaces[frontier.remove(best)]
    order.push(corners)
    for (from, to) in segments_of([corners]) {
      filled_around.increment(from)
      neighbor = (slots.get((to, from)) else continue) / corners.size
      if filled_neighbors[neighbor] == 0 and neighbor != middle { frontier.push(neighbor) }
      filled_neighbors[neighbor] += 1
    }
  }
}
