// Why starting, stepping and splitting a walk lose no path.
part of walk

// A deeper frame is never for an earlier space, so a placement spoils nothing that one relies on.
spec fn is_in_order(frames: [Frame]) -> Bool {
  every level, frame in frames {
    every below in 0..level { frames[below].space <= frame.space }
  }
}

spec fn offers(frames: [Frame], space: Int, word: Int, candidates: u64) -> Bool {
  candidates == 0 or any frame in frames {
    frame.space == space and frame.word == word and frame.candidates == candidates
  }
}

proof fn all_are_ahead_at_first(plan: Plan, trail: Trail) {
  require trail.placed.size == plan.course.steps.size
  require every word, candidates in plan.pieces.available_at_start {
    trail.available.get(word) == candidates and offers(trail.frames, 0, word, candidates)
  }

  claim every path: Path {
    if is_wanted(plan, path) { is_ahead(plan.pieces, trail, path) }
  } by {
    prove is_candidate(plan, path, 0)
  }
}

// Each candidate of some frames is in one of two stacks, which are in the same order.
spec fn are_dealt(frames: [Frame], one: [Frame], other: [Frame]) -> Bool {
  opaque
  is_in_order(one)
    and is_in_order(other)
    and every frame in one { frames.last() is some(last) and frame.space <= last.space }
    and every frame in other { frames.last() is some(last) and frame.space <= last.space }
    and every frame in frames {
      every bit in 0..64 {
        if has_bit(frame.candidates, bit) { holds(one, frame, bit) or holds(other, frame, bit) }
      }
    }
}

spec fn holds(frames: [Frame], like: Frame, bit: Int) -> Bool {
  any frame in frames {
    frame.space == like.space and frame.word == like.word and has_bit(frame.candidates, bit)
  }
}

spec fn pushed(frames: [Frame], like: Frame, candidates: u64) -> [Frame] {
  if candidates == 0 { frames } else { frames + [Frame { ..like, candidates }] }
}

// The walk has just placed the path's piece on a space, and has offered nothing for the next.
spec fn is_at(pieces: Pieces, trail: Trail, path: [Size], space: Int) -> Bool {
  has_placed(pieces, trail.placed, trail.faces, path, space + 1)
    and has_available(pieces, trail.available, path, space)
}

// This is `keeps_paths` in the middle of a step.
spec fn keeps_or_is_on_paths(plan: Plan, start: Trail, trail: Trail, space: Int) -> Bool {
  opaque
  every path: Path {
    if is_wanted(plan, path) and is_ahead(plan.pieces, start, path) {
      is_ahead(plan.pieces, trail, path) or is_at(plan.pieces, trail, path, space)
    }
  }
}

spec fn places(pieces: Pieces, before: Trail, after: Trail, space: Int, piece: Int) -> Bool {
  top = before.frames.last() else return false
  is_in_order(before.frames)
    and space == top.space
    and piece == 64 * top.word + top.candidates.trailing_zeros()
    and after.frames == pushed(
      before.frames[..before.frames.size - 1],
      top,
      top.candidates & (top.candidates -% 1),
    )
    and after.available == before.available
    and space < before.placed.size
    and space < before.faces.size
    and piece < min(pieces.faces.size, 1 << 16)
    and after.placed == before.placed.with_item_at(space, u16(piece))
    and after.faces == before.faces.with_item_at(space, pieces.faces[piece])
}

proof fn placing_keeps_paths(
  plan: Plan,
  start: Trail,
  before: Trail,
  after: Trail,
  space: Size,
  piece: Size,
) {
  require keeps_paths(plan, start, before, none), places(plan.pieces, before, after, space, piece)
  claim keeps_or_is_on_paths(plan, start, after, space)
  claim is_in_order(after.frames) and every frame in after.frames { frame.space <= space }
  claim after.placed.get(space) is some(placed) and placed == piece

  prove every path: Path {
    if is_ahead(plan.pieces, before, path) {
      is_ahead(plan.pieces, after, path) or is_at(plan.pieces, after, path, space)
    }
  } by {
    placing_keeps_a_path(plan.pieces, before, after, space, piece, path)
  }
}

proof fn only_the_lowest_bit_is_cleared(word: u64, bit: Int) {
  require has_bit(word, bit), bit != word.trailing_zeros()
  claim has_bit(word & (word -% 1), bit) and word & (word -% 1) != 0
}

proof fn placing_keeps_a_path(
  pieces: Pieces,
  before: Trail,
  after: Trail,
  space: Size,
  piece: Size,
  path: [Size],
) {
  require places(pieces, before, after, space, piece), is_ahead(pieces, before, path)
  claim is_ahead(pieces, after, path) or is_at(pieces, after, path, space)

  prove every count in 0..=space {
    if has_placed(pieces, before.placed, before.faces, path, count) {
      has_placed(pieces, after.placed, after.faces, path, count)
    }
  }

  top = before.frames[before.frames.size - 1]
  if leads_to(top, path)
      and has_placed(pieces, before.placed, before.faces, path, space)
      and has_available(pieces, before.available, path, space) {
    if path[space] == piece {
      prove has_placed(pieces, after.placed, after.faces, path, space + 1)
    } else {
      only_the_lowest_bit_is_cleared(top.candidates, path[space] % 64)
    }
  }
}

// No picture that begins with these faces sorts first.
spec fn rules_out(board: Board, faces: [Face]) -> Bool {
  opaque
  every picture: List<Color> {
    if begins_with(picture, faces, board.sides) { not sorts_first(board, picture) }
  }
}

spec fn color_at(faces: [Face], sides: Int, slot: Int) -> Color? {
  if sides < 1 or slot < 0 { return none }
  (try faces.get(slot / sides)).get(slot % sides)
}

spec fn begins_with(picture: [Color], faces: [Face], sides: Int) -> Bool {
  every slot: Size {
    if color_at(faces, sides, slot) is some(color) { picture.get(slot) == color }
  }
}

spec fn is_alike_up_to(faces: [Face], sides: Int, turn: [Size], end: Int) -> Bool {
  end <= turn.size and every slot in 0..end {
    color_at(faces, sides, slot) is some(color) and color_at(faces, sides, turn[slot]) == color
  }
}

proof fn a_lesser_turn_rules_out(board: Board, faces: [Face], turn: [Size], slot: Size) {
  require board.turns.has(turn), is_alike_up_to(faces, board.sides, turn, slot), slot < turn.size
  require color_at(faces, board.sides, slot) is some(color)
    and color_at(faces, board.sides, turn[slot]) is some(turned)
    and turned < color
  claim rules_out(board, faces)
}

proof fn turned_paths_are_not_wanted(plan: Plan, start: Trail, trail: Trail, space: Size) {
  require keeps_or_is_on_paths(plan, start, trail, space)
  require space < trail.faces.size, rules_out(plan.course.board, trail.faces[..space + 1])
  claim keeps_paths(plan, start, trail, none)
}

proof fn a_full_board_is_its_path(plan: Plan, start: Trail, trail: Trail, space: Size) {
  require keeps_or_is_on_paths(plan, start, trail, space), space + 1 == plan.course.steps.size
  claim every path: Path {
    if is_wanted(plan, path) and is_ahead(plan.pieces, start, path) {
      is_ahead(plan.pieces, trail, path)
        or trail.placed.size == path.size and every at, piece in path { trail.placed[at] == piece }
    }
  }
}

spec fn is_set_for(set: [u64], pieces: Pieces, faces: [Face], contact: Contact) -> Bool {
  color = (faces.get(contact.other_space) else [0; 4]).get(contact.other_side) else 0
  is_row(set, pieces.with_edge, pieces.words, 4 * Int(color) + contact.side)
}

spec fn is_row(row: [u64], sets: [u64], words: Int, set: Int) -> Bool {
  row.size == words and every word, bits in row { sets.get(set * words + word) == bits }
}

spec fn adds_frames(before: [Frame], after: [Frame], space: Int) -> Bool {
  before.is_prefix_of(after)
    and every level in before.size..after.size { after[level].space == space }
}

spec fn keeps_rows(before: [u64], after: [u64], end: Int) -> Bool {
  after.size == before.size and every at in 0..min(end, before.size) { after[at] == before[at] }
}

spec fn is_offered(
  frames: [Frame],
  available: [u64],
  space: Int,
  words: Int,
  word: Int,
  flips: [u64],
  first: [u64],
  second: [u64],
) -> Bool {
  unused = (available.get(space * words + word) else 0) ^ (flips.get(word) else 0)
  available.get((space + 1) * words + word) == unused
    and offers(
      frames,
      space + 1,
      word,
      unused & (first.get(word) else 0) & (second.get(word) else 0),
    )
}

spec fn offers_next(
  plan: Plan,
  before: Trail,
  after: Trail,
  space: Int,
  flips: [u64],
  first: [u64],
  second: [u64],
) -> Bool {
  (pieces, words) = (plan.pieces, plan.pieces.words)
  step = plan.course.steps.get(space) else return false
  placed = pieces.placements.get(before.placed.get(space) else 0) else return false
  space + 1 < plan.course.steps.size
    and every frame in before.frames { frame.space <= space }
    and after.placed == before.placed
    and after.faces == before.faces
    and is_row(flips, pieces.flips, words, placed.tile)
    and is_set_for(first, pieces, before.faces, step.first)
    and is_set_for(second, pieces, before.faces, step.second)
    and adds_frames(before.frames, after.frames, space + 1)
    and keeps_rows(before.available, after.available, (space + 1) * words)
    and every word in 0..words {
      is_offered(after.frames, after.available, space, words, word, flips, first, second)
    }
}

proof fn offering_keeps_paths(
  plan: Plan,
  start: Trail,
  before: Trail,
  after: Trail,
  space: Size,
  flips: [u64],
  first: [u64],
  second: [u64],
) {
  require keeps_or_is_on_paths(plan, start, before, space), is_in_order(before.frames)
  require offers_next(plan, before, after, space, flips, first, second)
  claim keeps_paths(plan, start, after, none) and is_in_order(after.frames)

  prove every path: Path {
    if is_ahead(plan.pieces, before, path) { is_ahead(plan.pieces, after, path) }
  }

  prove every path: Path {
    if is_wanted(plan, path) and is_at(plan.pieces, before, path, space) {
      is_ahead(plan.pieces, after, path)
    }
  } by {
    the_next_piece_is_offered(plan, before, after, space, flips, first, second, path)
  }
}

proof fn rows_stay(
  pieces: Pieces,
  before: [u64],
  after: [u64],
  path: [Size],
  space: Size,
  last: Size,
) {
  require space <= last, keeps_rows(before, after, (last + 1) * pieces.words)
  claim if has_available(pieces, before, path, space) { has_available(pieces, after, path, space) }
}

proof fn the_next_piece_is_offered(
  plan: Plan,
  before: Trail,
  after: Trail,
  space: Size,
  flips: [u64],
  first: [u64],
  second: [u64],
  path: [Size],
) {
  require is_wanted(plan, path), is_at(plan.pieces, before, path, space)
  require offers_next(plan, before, after, space, flips, first, second)
  claim is_ahead(plan.pieces, after, path)

  pieces = plan.pieces
  rows_stay(pieces, before.available, after.available, path, space, space)
  prove has_available(pieces, after.available, path, space + 1)
  prove is_candidate(plan, path, space + 1)
  word = path[space + 1] / 64
  bit = path[space + 1] % 64
  unused = available_after(pieces, path, space + 1, word)
  prove is_step_after(plan.course.board, space, plan.course.steps[space])
  prove has_bit(first[word], bit) and has_bit(second[word], bit)
  prove has_bit(unused & first[word] & second[word], bit)
  prove offers(after.frames, space + 1, word, unused & first[word] & second[word])
}
