// The backtracking loop. A walk fills the board's spaces in order, and can be paused and resumed.
// Where it can, it has a survey make the placements ahead of it in bulk, and leaps past them.
import ./board { Board }
import ./pieces {
  Face, Pieces, are_identical, describes, edge_index, face_for, has_piece, is_in, spun, twin_before,
}
import ./puzzle {
  Color, Layout, Placement, Puzzle, is_same_solution, is_solution, shown, shows_it_turned,
  shows_the_same, times_used,
}
import ./schedule { Schedule }
import ./survey { Atlas, Outlook, Surveyor }
import ./symmetry { are_symmetries, is_one_after_another, is_symmetry, undoes }

part proofs/paths, proofs/solutions, proofs/walk

// Other sets are searched one step at a time. A smaller one's searches are too short to repay a
// survey's tables, and a survey keeps a tile's number in a byte.
const min_surveyed_tiles = 13
const max_surveyed_tiles = 256

// Even the smallest survey takes about as long as this many steps.
const steps_per_survey = 300

// Once its leaps have lost the time of this many steps, a walk just steps for some times as long.
const tolerable_loss = 5000
const steps_for_each_lost = 8

// A survey is wasted beyond a solution, so a walk's first one is short, and later ones grow.
const first_aim = 4000
const largest_aim = 120_000

// A side of the space that's being filled, and the side of an earlier space that it touches.
data Contact { side: u8, other_space: u16, other_side: u8 }

// What follows once a space is filled. If the next has only one earlier neighbor, it's there twice.
data Step { first: Contact, second: Contact, is_checkpoint: Bool }

// What's the same for every search on one board.
pub type Course { pub readonly board: Board, steps: List<Step>, schedule: Schedule? }
  claim @steps.size == @board.spaces.size
  claim every space, step in @steps { is_step_after(@board, space, step) }

// This is the only place where surveys can be turned off.
pub fn Course.new(board: Board, may_survey: Bool = true) -> Course {
  claim identical(result.board, board)
  claim if result.has_surveys() { may_survey and may_be_surveyed(board) }

  Course {
    board,
    steps: List.filled_by(board.size(), space => step_after(board, space)),
    schedule: if may_survey and may_be_surveyed(board) { Schedule.new(board) } else { none },
  }
}

pub fn Course.has_surveys(self) -> Bool { @schedule is not none }

fn may_be_surveyed(board: Board) -> Bool {
  min_surveyed_tiles <= board.size() <= max_surveyed_tiles
}

// All that a search reads and never changes.
pub type Plan { course: read Course, pieces: Pieces, atlas: Atlas? }
  claim @pieces.available_at_start.size == @pieces.words

pub fn Plan.new(course: Course, puzzle: Puzzle) -> Plan {
  claim if identical(course.board, puzzle.board) { is_plan_for(result, puzzle) }
  claim if result.has_surveys() { course.has_surveys() }

  pieces = Pieces.new(puzzle)
  atlas = if course.schedule is some(schedule) {
    Atlas.of(schedule, pieces, course.board.sides)
  } else {
    none
  }

  Plan { course, pieces, atlas }
}

pub fn Plan.has_surveys(self) -> Bool { @atlas is not none }

fn step_after(board: Board, space: Size) -> Step {
  claim is_step_after(board, space, result)

  next = space + 1
  if next == board.size() {
    unused = Contact { side: 0, other_space: 0, other_side: 0 }
    return Step { first: unused, second: unused, is_checkpoint: true }
  }

  contacts = board.contacts(next).map(((side, other)) => Contact {
    side: u8(side),
    other_space: u16(other / board.sides),
    other_side: u8(other % board.sides),
  })

  if not (1 <= contacts.size <= 2) { panic("a space touches one or two earlier ones") }
  last = contacts[contacts.size - 1]
  Step { first: contacts[0], second: last, is_checkpoint: next == board.core_size }
}

// One word of the pieces that are still to be tried on a space. A frame on the stack is never
// empty.
data Frame { candidates: u64, space: u16, word: u16 }

pub type Walk {
  stack: List<Frame>,
  depth: Size,
  // For each space, the set of pieces that were available when the walk reached it.
  available: List<u64>,
  placed: List<u16>,
  faces: List<Face>,
  made: Size = 0,  // The placements so far, with those of the walk that it was split from.
  lost: Size = 0,
  // What the latest call of `advance` made and found.
  pub readonly placements: Size = 0,
  pub readonly solution: Layout? = none,
  // Whether its leaps left the walk every path that it had to find. Surveys aren't proved.
  pub readonly leaps_were_safe: ProofOnly<Bool> = proof_only(true),
}
  claim @depth <= @stack.size and is_in_order(@stack[..@depth])

// Pieces are tried from the lowest number up.
pub fn Walk.new(plan: Plan) -> Walk {
  claim every path: Path {
    if is_wanted(plan, path) { result.has_ahead(plan, path) }
  }

  words = plan.pieces.words
  spaces = plan.course.board.size()
  var stack = List.filled(spaces * words, Frame { candidates: 0, space: 0, word: 0 }), depth = 0
  var available = List.filled(spaces * words, u64(0))
  for word, candidates in reverse plan.pieces.available_at_start {
    invariant depth <= stack.size and every frame in stack[..depth] { frame.space == 0 }

    available[word] = candidates
    stack[depth] = Frame { candidates, space: 0, word: u16(word) }
    depth += Int(candidates != 0)
  }

  placed = List.filled(spaces, u16(0))
  faces = List<Face>.filled(spaces, [0; 4])
  proof all_are_ahead_at_first(plan, Trail { frames: stack[..depth], available, placed, faces })
  Walk { stack, depth, available, placed, faces }
}

pub fn Walk.is_finished(self) -> Bool { @depth == 0 }

// Gives every other untried candidate to a new walk, so that between them the two make just the
// placements that this one would have made.
pub fn Walk.split(edit self) -> Walk {
  claim is_shared_by(old self, self, result)

  spec frames = @stack[..@depth]
  var other = Walk { ..self, depth: 0 }
  var kept = 0, is_given = false
  for level in 0..@depth {
    // The stack is rewritten in place, but never ahead of the frame that's being dealt.
    invariant every later in level..frames.size { @stack[later] == frames[later] }
    invariant are_dealt(frames[..level], @stack[..kept], other.stack[..other.depth])

    frame = @stack[level]
    var given: u64 = 0, left = frame.candidates
    while left != 0 {
      others = left & (left - 1)
      given |= (left ^ others) * u64(Int(is_given))
      left = others
      is_given = not is_given
    }

    other.stack[other.depth] = Frame { ..frame, candidates: given }
    other.depth += Int(given != 0)
    @stack[kept] = Frame { ..frame, candidates: frame.candidates ^ given }
    kept += Int(frame.candidates != given)
  }

  @depth = kept
  other
}

// Goes on until the walk is finished, has made `allowance` more placements, or finds a solution.
// The surveyor is only made once it's needed.
pub fn Walk.advance(edit self, plan: Plan, allowance: Size, edit surveyor: Surveyor?) {
  claim has_lost_nothing(plan, old self, self)

  atlas = plan.atlas else return @advance_by_steps(plan, allowance)
  (@placements, @solution) = (0, none)
  @leaps_were_safe = proof_only(true)

  // A designer's tiles are in the order of its answer, so the first steps often solve them.
  var steps = if @made == 0 { plan.course.steps.size } else { 0 }
  loop {
    invariant if @leaps_were_safe { keeps_paths(plan, (old self).trail(), @trail(), none) }

    @placements += @step(plan, min(steps, allowance - @placements))
    left = allowance - @placements
    if @is_finished() or @solution is not none or left == 0 { break }
    if left < steps_per_survey {
      steps = left
    } else {
      spec (before, were_safe) = (@trail(), @leaps_were_safe)
      steps = @leap(plan, atlas, left, edit surveyor)
      @leaps_were_safe = proof_only(were_safe and keeps_paths(plan, before, @trail(), none))
    }
  }

  @made += @placements
}

// Does what `advance` does for a plan that has no surveys, and so needs no surveyor.
pub fn Walk.advance_by_steps(edit self, plan: Plan, allowance: Size) {
  require not plan.has_surveys()
  claim has_lost_nothing(plan, old self, self)

  (@solution, @leaps_were_safe) = (none, proof_only(true))
  @placements = @step(plan, allowance)
}

// Makes up to `most` placements by a survey, and stops short of any that fills the board. Returns
// how many steps should come before the next leap, which is many if leaps aren't paying.
fn Walk.leap(edit self, plan: Plan, atlas: Atlas, most: Size, edit hired: Surveyor?) -> Size {
  if hired is none { hired = Surveyor.new(atlas.schedule) }
  edit surveyor = hired else panic("it was just made")

  // A survey starts from the empty board, so it also counts the pieces that are already placed.
  placed = @reached()
  aim = min(min(most, largest_aim), first_aim + (@made + @placements) * 3 / 4)
  cost = surveyor.survey(atlas, plan.pieces, @outlook(atlas), aim)
  route = surveyor.route(placed + most)
  barren = @follow(plan, atlas, route.skips)

  // A route that ends before the last of those pieces leaves the walk where it is.
  gained = max(route.placements - placed, 0) + barren
  @placements += gained

  @lost = max(@lost + cost - gained, 0)
  if @lost < tolerable_loss { 1 } else { steps_for_each_lost * replace(edit @lost, 0) }
}

// Returns the space that the next placement is on.
fn Walk.reached(self) -> Int { @stack[@depth - 1].space }

fn Walk.outlook(self, atlas: Atlas) -> Outlook {
  reached = @reached()
  var first_pieces = List<Int>(), words = List.filled(reached, u32(0))
  first_pieces.reserve(atlas.lookups.bits.size)
  if reached > 0 { first_pieces.push(@placed[0]) }
  for space in 1..reached {
    words[space - 1] = u32(1) << atlas.bit(@placed[space], space)
  }

  for frame in reverse @stack[..@depth] {
    var bits = frame.candidates
    while bits != 0 {
      piece = 64 * Int(frame.word) + bits.trailing_zeros()
      bits &= bits - 1
      if frame.space == 0 {
        first_pieces.push(piece)
      } else {
        words[frame.space - 1] |= u32(1) << atlas.bit(piece, frame.space)
      }
    }
  }

  Outlook { first_pieces, words }
}

// Returns how many barren candidates it passed along the way.
fn Walk.follow(edit self, plan: Plan, atlas: Atlas, skips: [Size]) -> Int {
  var reached = @reached(), barren = 0
  for space, count in skips {
    var left = count
    if space < reached {
      // The first candidate here is the piece that's already placed.
      if count == 0 { continue }
      while @depth > 0 and @reached() > space { @depth -= 1 }
      (reached, left) = (space, count - 1)
    }

    goes_on = space + 1 < skips.size
    while left > 0 or goes_on {
      Frame { candidates, word, .. } = @stack[@depth - 1]
      piece = 64 * Int(word) + candidates.trailing_zeros()
      is_barren = atlas.is_barren(plan.pieces, piece, @faces[..space])
      if left == 0 and not is_barren { break }
      left -= Int(not is_barren)
      barren += Int(is_barren)
      others = candidates & (candidates - 1)
      @stack[@depth - 1].candidates = others
      @depth -= Int(others == 0)
    }

    if goes_on { _ = @step(plan, 1) }
  }

  barren
}

// Makes one placement at a time, stops where `advance` would, and returns how many it made.
fn Walk.step(edit self, plan: Plan, allowance: Size) -> Size {
  claim keeps_paths(plan, (old self).trail(), @trail(), @solution)
  claim @leaps_were_safe == old @leaps_were_safe

  // Each of the usual sizes gets a copy of the loop, with its inner loop unrolled.
  match plan.pieces.words {
    1 => @step_with(plan, allowance, 1)
    2 => @step_with(plan, allowance, 2)
    3 => @step_with(plan, allowance, 3)
    4 => @step_with(plan, allowance, 4)
    else => @step_with(plan, allowance, plan.pieces.words)
  }
}

// Each pass makes one placement. Whether it leads anywhere can't be predicted, so no branch asks:
// frames are always written, and the stack's depth only moves past those that aren't empty.
inline fn Walk.step_with(edit self, plan: Plan, allowance: Size, words: Size) -> Size {
  proved require words == plan.pieces.words
  claim keeps_paths(plan, (old self).trail(), @trail(), @solution)
  claim @leaps_were_safe == old @leaps_were_safe

  var depth = @depth, left = allowance, is_solved = false
  spec var trail = @trail()
  while depth > 0 and left > 0 {
    // The top frame is for the latest space, so its placement disturbs no other frame's paths.
    invariant is_in_order(trail.frames)
    invariant trail
      == Trail { frames: @stack[..depth], available: @available, placed: @placed, faces: @faces }
    invariant keeps_paths(plan, (old self).trail(), trail, none)

    left -= 1
    Frame { candidates, space: at, word: piece_word } = @stack[depth - 1]
    space = Int(at)
    piece = 64 * Int(piece_word) + candidates.trailing_zeros()
    others = candidates & (candidates -% 1)
    @stack[depth - 1].candidates = others
    depth -= Int(others == 0)
    @placed[space] = u16(piece)
    @faces[space] = plan.pieces.faces[piece]
    spec before = trail
    spec trail = Trail {
      frames: @stack[..depth],
      available: @available,
      placed: @placed,
      faces: @faces,
    }

    proof placing_keeps_paths(plan, (old self).trail(), before, trail, space, piece)

    step = plan.course.steps[space]
    if step.is_checkpoint {
      if not is_first_of_its_turns(plan.course.board, @faces[..space + 1]) {
        proof turned_paths_are_not_wanted(plan, (old self).trail(), trail, space)
        continue
      }

      is_solved = space + 1 == plan.course.steps.size
      if is_solved {
        proof a_full_board_is_its_path(plan, (old self).trail(), trail, space)
        break
      }
    }

    first = fitting(plan.pieces, @faces, step.first, words)
    second = fitting(plan.pieces, @faces, step.second, words)
    flips = plan.pieces.flips.chunk(plan.pieces.placements[piece].tile, words)
    depth = offer(edit @stack, depth, edit @available, at, words, flips, first, second)
    spec placed = trail
    spec trail = Trail { ..placed, frames: @stack[..depth], available: @available }
    proof offering_keeps_paths(plan, (old self).trail(), placed, trail, space, flips, first, second)
  }

  @depth = depth
  if is_solved {
    @solution = @placed.map(piece => plan.pieces.placements[piece])
  }

  allowance - left
}

// Pushes the candidates for the space that follows `at`, and returns the stack's new depth.
inline fn offer(
  edit stack: [Frame],
  depth: Size,
  edit available: [u64],
  at: u16,
  words: Size,
  flips: [u64],
  first: [u64],
  second: [u64],
) -> Size {
  proved require depth <= stack.size
  claim depth <= result <= stack.size
  claim adds_frames(old stack[..depth], stack[..result], at + 1)
  claim keeps_rows(old available, available, (at + 1) * words)
  claim every word in 0..words {
    is_offered(stack[..result], available, at, words, word, flips, first, second)
  }

  space = Int(at)
  var top = depth
  for word in reverse 0..words {
    unused = available[space * words + word] ^ flips[word]
    available[(space + 1) * words + word] = unused
    next = unused & first[word] & second[word]
    stack[top] = Frame { candidates: next, space: at + 1, word: u16(word) }
    top += Int(next != 0)
  }

  top
}

// Returns the pieces that would match an earlier neighbor.
inline fn fitting(pieces: Pieces, faces: [Face], contact: Contact, words: Size) -> [u64] {
  proved require words == pieces.words
  claim is_set_for(result, pieces, faces, contact)

  color = faces[contact.other_space][contact.other_side]
  pieces.with_edge.chunk(edge_index(color, contact.side), words)
}

// Of the pictures that differ only by turning the board, the search keeps the one that sorts first.
// The faces are those of the whole board, or of its core, which rules most of the others out early.
fn is_first_of_its_turns(board: Board, faces: [Face]) -> Bool {
  claim if not result { rules_out(board, faces) }

  for turn in board.turns {
    for slot in 0..faces.size * board.sides {
      // The first slot that differs decides, whatever is placed later.
      invariant is_alike_up_to(faces, board.sides, turn, slot)

      color = faces[slot / board.sides][slot % board.sides]
      turned = faces[turn[slot] / board.sides][turn[slot] % board.sides]
      if turned < color {
        proof a_lesser_turn_rules_out(board, faces, turn, slot)
        return false
      }

      if turned > color { break }
    }
  }

  true
}
