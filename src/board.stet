// The geometry of a board: its spaces, which of their sides touch, and how it can be turned.
//
// A *slot* is one side of one space, and its number is `space * sides + side`. Sides are counted
// clockwise from the space's leftmost corner, which for a square is the upper one.
import ./outline { Outline, Point, Polygon, turned_point }
import ./symmetry { are_symmetries, check_turns }

// Spaces are numbered in the order that the search fills them, which spirals out from the middle.
pub type Board {
  pub readonly outline: Outline,
  pub readonly sides: Int,
  pub readonly spaces: List<Polygon>,
  // For each slot, the one that it touches, or none on the rim.
  pub readonly across: List<Size?>,
  // For each turn that leaves the outline as it was, where each slot goes. Not turning is left out.
  pub readonly turns: List<List<Size>>,
  // The first few spaces, which every turn only moves among themselves, are the *core*.
  pub readonly core_size: Size,
} where 3 <= sides <= 4
  claim @spaces.size > 0
  claim @sides == @outline.sides() and @across.size == @spaces.size * @sides
  claim tells_what_touches(@across, segments_in(@spaces, @sides))
  claim are_the_turns(@turns, @outline, segments_in(@spaces, @sides))
  claim are_symmetries(@turns, @across, @sides)

// A side of a space, from one corner to the next one clockwise.
type Segment = (Point, Point)

// Returns where each slot is on the grid.
spec fn segments_in(spaces: [Polygon], sides: Int) -> [Segment] {
  range_list(0, spaces.size * sides).map(slot => {
    (
      corner_of(spaces, slot / max(sides, 1), slot % max(sides, 1)),
      corner_of(spaces, slot / max(sides, 1), (slot + 1) % max(sides, 1)),
    )
  })
}

spec fn corner_of(spaces: [Polygon], space: Int, corner: Int) -> Point {
  (spaces.get(space) else []).get(corner) else Point { x: 0, y: 0 }
}

// Two slots touch exactly when they run between the same corners, in opposite directions.
spec fn tells_what_touches(across: [Size?], segments: [Segment]) -> Bool {
  opaque
  across.size == segments.size and every slot, (from, to) in segments {
    if across[slot] is some(other) { other < segments.size }
      and every other, segment in segments { (across[slot] == other) == (segment == (to, from)) }
  }
}

// Each is a turn of the grid, and no turn of the grid that keeps the board in place is left out.
spec fn are_the_turns(turns: [List<Size>], outline: Outline, segments: [Segment]) -> Bool {
  opaque
  circle = outline.turns_in_a_circle()
  (every turn in turns {
    any times in 1..circle { turns_by(turn, times, outline, segments) }
  })
    and every times in 1..circle {
      if stays_on_board(times, outline, segments) {
        any turn in turns { turns_by(turn, times, outline, segments) }
      }
    }
}

spec fn turns_by(turn: [Size], times: Int, outline: Outline, segments: [Segment]) -> Bool {
  turn.size == segments.size and every slot, segment in segments {
    turn[slot] < segments.size and lands_on(segment, segments[turn[slot]], times, outline)
  }
}

spec fn stays_on_board(times: Int, outline: Outline, segments: [Segment]) -> Bool {
  every segment in segments {
    any other in segments { lands_on(segment, other, times, outline) }
  }
}

spec fn lands_on(segment: Segment, other: Segment, times: Int, outline: Outline) -> Bool {
  turned_point(outline, segment.0, times) == (other.0.x, other.0.y)
    and turned_point(outline, segment.1, times) == (other.1.x, other.1.y)
}

pub fn Board.new(outline: Outline) -> Board {
  claim result.outline == outline

  spaces = in_spiral_order(outline, outline.spaces())
  segments = segments_of(spaces, outline.sides())
  slots = slots_by_segment(segments)
  across = across_of(segments, slots)
  turns = turns_of(outline, segments, slots)
  if not check_turns(turns, across, outline.sides()) { panic("a turn changes the board") }
  Board {
    outline,
    sides: outline.sides(),
    spaces,
    across,
    turns,
    core_size: core_size_of(turns, outline.sides()),
  }
}

pub fn Board.size(self) -> Size { @spaces.size }

pub fn Board.slot_count(self) -> Size { @across.size }

// Returns one slot for each pair that touch, and each slot on the rim.
pub fn Board.edges(self) -> List<Int> {
  List.filled_by(@slot_count(), slot => slot).filter(slot => slot <= (@across[slot] else slot))
}

pub fn Board.edge_count(self) -> Size { @edges().size }

// Returns each side of a space that touches an earlier space, with the slot that it touches, in
// the order of those slots.
pub fn Board.contacts(self, space: Size) -> List<(Size, Size)> {
  claim every (side, slot) in result {
    side < @sides
      and slot < space * @sides
      and @across.get(space * @sides + side) is some(some(other))
      and other == slot
  }

  var contacts = List<(Size, Size)>()
  for side, touching in @across.chunk(space, @sides) {
    if touching is some(slot) and slot < space * @sides { contacts.push((side, slot)) }
  }

  contacts.sorted_by(((_, slot)) => slot)
}

// Returns the spaces that share an edge with this one.
pub fn Board.neighbors(self, space: Size) -> List<Int> {
  @across.chunk(space, @sides).filter_map(touching => touching.map(slot => slot / @sides))
}

// Returns the y of each space's top, which is the same all along a row.
pub fn Board.tops(self) -> List<Int> {
  @spaces.map(space => space.map(corner => corner.y).min() else panic("it has corners"))
}

// Returns the spaces of each row, from the top down and from left to right.
pub fn Board.rows(self) -> List<List<Int>> {
  claim is_permutation(result.flat_map(row => row), range_list(0, @size()))

  top = @tops()
  spaces = List.filled_by(@size(), space => space)
  in_order = spaces.sorted_by(space => (top[space], @spaces[space][0].x))
  runs = in_order.chunks_by(space => top[space])
  rows = runs.map(row => copy row)
  prove runs.flat_map(row => row) == in_order
  prove rows.flat_map(row => row) == runs.flat_map(row => row)
  rows
}

pub fn Board.reading_order(self) -> List<Int> {
  claim is_permutation(result, range_list(0, @size()))

  @rows().flatten()
}

fn segments_of(spaces: [Polygon], sides: Int) -> List<Segment> {
  require 3 <= sides <= 4, every corners in spaces { corners.size == sides }
  claim result == segments_in(spaces, sides)

  List.filled_by(spaces.size * sides, slot => {
    (spaces[slot / sides][slot % sides], spaces[slot / sides][(slot + 1) % sides])
  })
}

spec fn finds_each(slots: Map<Segment, Size>, segments: [Segment]) -> Bool {
  (every slot, segment in segments { slots.get(segment) == slot })
    and every segment, slot in slots { segments.get(slot) == segment }
}

fn slots_by_segment(segments: [Segment]) -> Map<Segment, Size> {
  claim finds_each(result, segments)

  var slots = Map<Segment, Size>()
  for slot, segment in segments {
    if slots.has(segment) { panic("two spaces overlap") }
    slots[segment] = slot
  }

  slots
}

fn across_of(segments: [Segment], slots: Map<Segment, Size>) -> List<Size?> {
  proved require finds_each(slots, segments)
  claim result.size == segments.size and tells_what_touches(result, segments)

  segments.map(((from, to)) => slots.get((to, from)))
}

// Tries each turn of the grid, and keeps those that land every slot on the board.
fn turns_of(outline: Outline, segments: [Segment], slots: Map<Segment, Size>) -> List<List<Size>> {
  proved require finds_each(slots, segments)
  claim are_the_turns(result, outline, segments)

  var turns = List<List<Size>>(), turned = copy segments
  for times in 1..outline.turns_in_a_circle() {
    invariant turned.size == segments.size
    invariant every slot, segment in segments {
      lands_on(segment, turned[slot], times - 1, outline)
    }

    // Each turn that's kept is one of those that were tried.
    invariant every turn in turns {
      any done in 1..times { turns_by(turn, done, outline, segments) }
    }

    turned = turned.map(((from, to)) => (outline.turn(from), outline.turn(to)))
    if turned.all(segment => slots.has(segment)) {
      landed = turned.map(segment => slots.get(segment) else panic("it's on the board"))
      turns.push(landed)
    }
  }

  turns
}

fn core_size_of(turns: [List<Size>], sides: Int) -> Size {
  var size = 1
  while turns.any(turn => turn[..size * sides].any(slot => slot >= size * sides)) { size += 1 }
  size
}

// Orders the spaces so that mistakes show up early. The next space is the one with the most filled
// neighbors, then the one that's closest to completing a ring around a corner, and then the one
// that's nearest the middle.
fn in_spiral_order(outline: Outline, spaces: [Polygon]) -> List<Polygon> {
  claim result.size > 0

  slots = slots_by_segment(segments_of(spaces, outline.sides()))
  var spaces_around = Map<Point, Int>(), filled_around = Map<Point, Int>()
  for corners in spaces {
    for corner in corners { spaces_around.increment(corner) }
  }

  distances = spaces.map(corners => outline.squared_distance_from_middle(corners))
  middle = distances.find_min_by(distance => distance) else panic("a board has a space")
  var order = List<Polygon>(), filled_neighbors = List.filled(spaces.size, 0)
  var frontier: List<Int> = [middle]
  loop {
    best = frontier.find_min_by(space => {
      ring = spaces[space]
        .filter(corner => spaces_around.get(corner) == outline.turns_in_a_circle())
        .map(corner => filled_around.get(corner) else 0)
      (-filled_neighbors[space], -(ring.max() else 0), distances[space])
    }) else return order

    corners = spaces[frontier.remove(best)]
    order.push(corners)
    for (from, to) in segments_of([corners], outline.sides()) {
      filled_around.increment(from)
      neighbor = (slots.get((to, from)) else continue) / corners.size
      if filled_neighbors[neighbor] == 0 and neighbor != middle { frontier.push(neighbor) }
      filled_neighbors[neighbor] += 1
    }
  }
}
