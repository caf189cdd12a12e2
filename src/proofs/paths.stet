// What a walk has to find, and what it means for a walk to have something still ahead of it.
part of walk

// The piece on each of a board's spaces.
pub type Path = List<Size>

// A walk has to find each path whose pieces are candidates in turn, unless turning the board makes
// a picture that sorts before its own.
pub spec fn is_wanted(plan: Plan, path: [Size]) -> Bool {
  opaque
  path.size == plan.course.steps.size
    and every space in 0..path.size { is_candidate(plan, path, space) }
    and sorts_first(plan.course.board, picture_of(plan, path))
}

spec fn is_candidate(plan: Plan, path: [Size], space: Int) -> Bool {
  piece = path.get(space) else return false
  piece < 64 * plan.pieces.words
    and has_bit(available_after(plan.pieces, path, space, piece / 64), piece % 64)
    and if plan.course.steps.get(space - 1) is some(step) {
      meets(plan.pieces, path, piece, step.first) and meets(plan.pieces, path, piece, step.second)
    }
}

// Returns a word of the pieces that are available once the first `count` of a path's are placed.
spec fn available_after(pieces: Pieces, path: [Size], count: Int, word: Int) -> u64 {
  if count <= 0 { return pieces.available_at_start.get(word) else 0 }
  flips = pieces.flips.get(placement_on(pieces, path, count - 1).tile * pieces.words + word) else 0
  available_after(pieces, path, count - 1, word) ^ flips
}

spec fn meets(pieces: Pieces, path: [Size], piece: Int, contact: Contact) -> Bool {
  color = face_on(pieces, path, contact.other_space).get(contact.other_side) else 0
  is_in(pieces.with_edge, pieces.words, 4 * Int(color) + contact.side, piece)
}

spec fn placement_on(pieces: Pieces, path: [Size], space: Int) -> Placement {
  pieces.placements.get(path.get(space) else 0) else Placement { tile: 0, first_edge: 0 }
}

spec fn face_on(pieces: Pieces, path: [Size], space: Int) -> Face {
  pieces.faces.get(path.get(space) else 0) else [0; 4]
}

pub spec fn layout_of(plan: Plan, path: [Size]) -> [Placement] {
  range_list(0, path.size).map(space => placement_on(plan.pieces, path, space))
}

spec fn picture_of(plan: Plan, path: [Size]) -> [Color] {
  sides = plan.course.board.sides
  range_list(0, path.size * sides)
    .map(slot => face_on(plan.pieces, path, slot / sides).get(slot % sides) else 0)
}

spec fn sorts_first(board: Board, picture: [Color]) -> Bool {
  opaque
  every turn in board.turns { not is_before(turned_picture(picture, turn), picture) }
}

spec fn turned_picture(picture: [Color], turn: [Size]) -> [Color] {
  turn.map(slot => picture.get(slot) else 0)
}

spec fn is_before(one: [Color], other: [Color]) -> Bool {
  any at in 0..min(one.size, other.size) {
    one[at] < other[at] and every earlier in 0..at { one[earlier] == other[earlier] }
  }
}

spec fn is_step_after(board: Board, space: Int, step: Step) -> Bool {
  if space + 1 == board.spaces.size {
    step.is_checkpoint
  } else {
    is_contact_of(board, space + 1, step.first) and is_contact_of(board, space + 1, step.second)
  }
}

spec fn is_contact_of(board: Board, space: Int, contact: Contact) -> Bool {
  contact.other_space < space
    and contact.side < board.sides
    and contact.other_side < board.sides
    and board.across.get(space * board.sides + contact.side) is some(some(other))
    and other == contact.other_space * board.sides + contact.other_side
}

// The part of a walk that says where it is.
spec data Trail { frames: List<Frame>, available: List<u64>, placed: List<u16>, faces: List<Face> }

spec fn Walk.trail(self) -> Trail {
  Trail { frames: @stack[..@depth], available: @available, placed: @placed, faces: @faces }
}

pub spec fn Walk.has_ahead(self, plan: Plan, path: [Size]) -> Bool {
  is_ahead(plan.pieces, @trail(), path)
}

// The walk has followed the path as far as some space, and has yet to try the path's piece there.
spec fn is_ahead(pieces: Pieces, trail: Trail, path: [Size]) -> Bool {
  opaque
  any frame in trail.frames {
    leads_to(frame, path)
      and has_placed(pieces, trail.placed, trail.faces, path, frame.space)
      and has_available(pieces, trail.available, path, frame.space)
  }
}

spec fn leads_to(frame: Frame, path: [Size]) -> Bool {
  path.get(frame.space) is some(piece)
    and piece / 64 == frame.word
    and has_bit(frame.candidates, piece % 64)
}

spec fn has_placed(pieces: Pieces, placed: [u16], faces: [Face], path: [Size], count: Int) -> Bool {
  opaque
  count <= path.size and placed.size == path.size and every space in 0..count {
    placed[space] == path[space] and faces.get(space) == face_on(pieces, path, space)
  }
}

spec fn has_available(pieces: Pieces, available: [u64], path: [Size], space: Int) -> Bool {
  opaque
  every word in 0..pieces.words {
    available.get(space * pieces.words + word) == available_after(pieces, path, space, word)
  }
}

// Each wanted path that was ahead still is, unless it's the solution that was found.
spec fn keeps_paths(plan: Plan, before: Trail, after: Trail, solution: Layout?) -> Bool {
  every path: Path {
    if is_wanted(plan, path) and is_ahead(plan.pieces, before, path) {
      is_ahead(plan.pieces, after, path)
        or solution is some(layout) and layout == layout_of(plan, path)
    }
  }
}

// Only a leap could lose a path, and only a plan that has surveys leaps.
pub spec fn has_lost_nothing(plan: Plan, before: Walk, after: Walk) -> Bool {
  opaque
  if after.leaps_were_safe {
    keeps_paths(plan, before.trail(), after.trail(), after.solution)
  } else {
    plan.has_surveys()
  }
}

pub spec fn is_shared_by(whole: Walk, one: Walk, other: Walk) -> Bool {
  opaque
  every pieces: Pieces {
    every path: Path {
      if is_ahead(pieces, whole.trail(), path) {
        is_ahead(pieces, one.trail(), path) or is_ahead(pieces, other.trail(), path)
      }
    }
  }
}
