// Why every solution is the same as a path that a walk has to find. Turn the board until its
// picture sorts first, and then swap identical tiles until they're in order.
part of walk

pub spec fn is_plan_for(plan: Plan, puzzle: Puzzle) -> Bool {
  identical(plan.course.board, puzzle.board) and describes(plan.pieces, puzzle)
}

pub proof fn each_solution_has_a_path(plan: Plan, puzzle: Puzzle, layout: [Placement]) {
  require is_plan_for(plan, puzzle), is_solution(puzzle, layout)
  claim any path: Path {
    is_wanted(plan, path) and is_same_solution(puzzle, layout, layout_of(plan, path))
  }

  board = puzzle.board
  picture = range_list(0, board.across.size).map(slot => shown(puzzle, layout, slot) else 0)
  order = layout.map(placed => placed.tile)
  a_solution_is_a_tiling(puzzle, layout, picture, order)

  first = first_turned(picture, board.turns)
  the_first_turn_sorts_first(board, picture)
  if first == picture {
    twins_can_be_put_in_order(plan, puzzle, picture, order, 0)
  } else if board.turns.first_where(turn => first == turned_picture(picture, turn)) is some(turn) {
    a_turned_tiling_is_one(puzzle, picture, order, turn)
    twins_can_be_put_in_order(plan, puzzle, first, turned_order(order, turn, board.sides), 0)
    prove is_symmetry(turn, board.across, board.sides)
    prove every path: Path {
      if is_path_of(plan, puzzle, first, path) {
        shows_it_turned(puzzle, layout, layout_of(plan, path), turn)
      }
    }
  }
}

// A solution, as a picture and the tile on each space.
spec fn is_tiling(puzzle: Puzzle, picture: [Color], order: [Size]) -> Bool {
  is_matched(puzzle.board, picture)
    and uses_each_once(order, puzzle.tiles.size)
    and every space, tile in order {
      can_show(puzzle, tile, face_in(picture, puzzle.board.sides, space))
    }
}

spec fn is_matched(board: Board, picture: [Color]) -> Bool {
  picture.size == board.across.size and every slot, touching in board.across {
    if touching is some(other) { picture.get(other) == picture[slot] }
  }
}

spec fn uses_each_once(order: [Size], count: Int) -> Bool {
  order.size == count
    and every tile in 0..count { order.has(tile) }
    and every space, tile in order {
      tile < count and every other in 0..space { order[other] != tile }
    }
}

spec fn can_show(puzzle: Puzzle, tile: Int, face: Face) -> Bool {
  opaque
  any edge in 0..puzzle.board.sides { face_for(puzzle, tile, edge) == face }
}

spec fn face_in(picture: [Color], sides: Int, space: Int) -> Face {
  opaque
  at = space * sides
  last = if sides == 4 { picture.get(at + 3) else 0 } else { 0 }
  [picture.get(at) else 0, picture.get(at + 1) else 0, picture.get(at + 2) else 0, last]
}

proof fn a_solution_is_a_tiling(
  puzzle: Puzzle,
  layout: [Placement],
  picture: [Color],
  order: [Size],
) {
  require is_solution(puzzle, layout), order == layout.map(placed => placed.tile)
  require picture
    == range_list(0, puzzle.board.across.size).map(slot => shown(puzzle, layout, slot) else 0)
  claim is_tiling(puzzle, picture, order)
  claim every slot, color in picture { shown(puzzle, layout, slot) == color }

  sides = puzzle.board.sides
  prove every slot, color in picture { shown(puzzle, layout, slot) == color }

  prove every space, tile in order {
    every other in 0..space { order[other] != tile }
  } by {
    no_tile_is_on_two_spaces(puzzle, layout, other, space)
  }

  prove every space, placed in layout {
    face_for(puzzle, placed.tile, placed.first_edge) == face_in(picture, sides, space)
  } by {
    a_space_shows_its_tile(puzzle, layout, picture, space)
  }
}

proof fn no_tile_is_on_two_spaces(puzzle: Puzzle, layout: [Placement], one: Int, other: Int) {
  require is_solution(puzzle, layout), 0 <= one < other < layout.size
  claim layout[one].tile != layout[other].tile

  tile = layout[other].tile
  prove times_used(layout, tile) == 1
}

proof fn a_space_shows_its_tile(puzzle: Puzzle, layout: [Placement], picture: [Color], space: Int) {
  sides = puzzle.board.sides

  require 0 <= space < layout.size, picture.size == layout.size * sides
  require every slot, color in picture { shown(puzzle, layout, slot) == color }

  claim face_for(puzzle, layout[space].tile, layout[space].first_edge)
    == face_in(picture, sides, space)
}

// Returns the first in sorted order of the picture and what the turns make of it.
spec fn first_turned(picture: [Color], turns: [List<Size>]) -> [Color] {
  claim result == picture or any turn in turns { result == turned_picture(picture, turn) }

  last = turns.last() else return picture
  best = first_turned(picture, turns[..turns.size - 1])
  if is_before(turned_picture(picture, last), best) { turned_picture(picture, last) } else { best }
}

proof fn nothing_is_before_the_first(picture: [Color], turns: [List<Size>]) {
  claim not is_before(picture, first_turned(picture, turns))
  claim every turn in turns {
    not is_before(turned_picture(picture, turn), first_turned(picture, turns))
  }

  if turns.last() is some(last) {
    others = turns[..turns.size - 1]
    nothing_is_before_the_first(picture, others)
  }
}

// Turning it again only gives another of the pictures that it was chosen from.
proof fn the_first_turn_sorts_first(board: Board, picture: [Color]) {
  require picture.size == board.across.size
  claim sorts_first(board, first_turned(picture, board.turns))

  first = first_turned(picture, board.turns)
  nothing_is_before_the_first(picture, board.turns)
  if board.turns.first_where(turn => first == turned_picture(picture, turn)) is some(turn) {
    prove every again in board.turns { not is_before(turned_picture(first, again), first) } by {
      two_turns_are_one(board, picture, turn, again)
    }
  }
}

proof fn two_turns_are_one(board: Board, picture: [Color], turn: [Size], again: [Size]) {
  twice = turned_picture(turned_picture(picture, turn), again)

  require picture.size == board.across.size, board.turns.has(turn), board.turns.has(again)

  claim twice == picture or any both in board.turns { twice == turned_picture(picture, both) }

  prove is_symmetry(turn, board.across, board.sides)
    and is_symmetry(again, board.across, board.sides)
  if undoes(turn, again) {
    prove twice == picture
  } else if board.turns.first_where(both => is_one_after_another(both, turn, again)) is some(both) {
    prove is_symmetry(both, board.across, board.sides)
    prove twice == turned_picture(picture, both)
  }
}

spec fn turned_space(turn: [Size], sides: Int, space: Int) -> Int {
  (turn.get(space * sides) else 0) / max(sides, 1)
}

spec fn turned_order(order: [Size], turn: [Size], sides: Int) -> [Size] {
  range_list(0, order.size).map(space => order.get(turned_space(turn, sides, space)) else 0)
}

proof fn a_turned_tiling_is_one(puzzle: Puzzle, picture: [Color], order: [Size], turn: [Size]) {
  (board, sides) = (puzzle.board, puzzle.board.sides)

  require is_tiling(puzzle, picture, order), board.turns.has(turn)

  claim is_tiling(puzzle, turned_picture(picture, turn), turned_order(order, turn, sides))

  prove is_symmetry(turn, board.across, sides)
  prove is_matched(board, turned_picture(picture, turn))
  if board.turns.first_where(back => undoes(back, turn) and undoes(turn, back)) is some(back) {
    prove is_symmetry(back, board.across, sides)
    prove every space in 0..order.size {
      0 <= turned_space(turn, sides, space) < order.size
        and turned_space(back, sides, turned_space(turn, sides, space)) == space
    } by {
      a_space_turns_back(board, turn, back, space)
    }

    prove every space in 0..order.size {
      0 <= turned_space(back, sides, space) < order.size
        and turned_order(order, turn, sides)[turned_space(back, sides, space)] == order[space]
    } by {
      a_space_turns_back(board, back, turn, space)
    }

    prove uses_each_once(turned_order(order, turn, sides), order.size)
    prove every space, tile in turned_order(order, turn, sides) {
      can_show(puzzle, tile, face_in(turned_picture(picture, turn), sides, space))
    } by {
      a_tile_turns_with_its_space(puzzle, picture, turn, space, tile)
    }
  }
}

proof fn a_space_turns_back(board: Board, turn: [Size], back: [Size], space: Int) {
  sides = board.sides

  require is_symmetry(turn, board.across, sides), is_symmetry(back, board.across, sides)
  require undoes(back, turn), 0 <= space < board.spaces.size

  claim 0 <= turned_space(turn, sides, space) < board.spaces.size
  claim turned_space(back, sides, turned_space(turn, sides, space)) == space
}

proof fn a_spun_face_can_be_shown(puzzle: Puzzle, tile: Int, edge: Int, more: Int) {
  sides = puzzle.board.sides

  require 0 <= edge < sides, 0 <= more < sides

  claim can_show(puzzle, tile, spun(face_for(puzzle, tile, edge), more, sides))

  prove face_for(puzzle, tile, (edge + more) % sides)
      == spun(face_for(puzzle, tile, edge), more, sides) by {
    cases sides == 3, edge, more
  }
}

proof fn a_tile_turns_with_its_space(
  puzzle: Puzzle,
  picture: [Color],
  turn: [Size],
  space: Int,
  tile: Int,
) {
  (board, sides) = (puzzle.board, puzzle.board.sides)

  require is_symmetry(turn, board.across, sides),
    picture.size == board.across.size,
    0 <= space < board.spaces.size
  require can_show(puzzle, tile, face_in(picture, sides, turned_space(turn, sides, space)))

  claim can_show(puzzle, tile, face_in(turned_picture(picture, turn), sides, space))

  prove (space + 1) * sides <= turn.size
  face = face_in(picture, sides, turned_space(turn, sides, space))
  more = turn[space * sides] % sides
  prove every side in 0..sides {
    turn[space * sides + side] == turned_space(turn, sides, space) * sides + (more + side) % sides
  } by {
    cases sides == 3
  }

  prove face_in(turned_picture(picture, turn), sides, space) == spun(face, more, sides)

  prove every edge in 0..sides {
    can_show(puzzle, tile, spun(face_for(puzzle, tile, edge), more, sides))
  } by {
    a_spun_face_can_be_shown(puzzle, tile, edge, more)
  }
}

proof fn identical_tiles_show_the_same(puzzle: Puzzle, one: Int, other: Int, face: Face) {
  sides = puzzle.board.sides

  require are_identical(puzzle, one, other), can_show(puzzle, one, face)

  claim can_show(puzzle, other, face)

  prove every edge in 0..sides {
    every its_edge in 0..sides {
      every shown_edge in 0..sides {
        if face_for(puzzle, one, edge) == face_for(puzzle, other, its_edge) {
          can_show(puzzle, other, face_for(puzzle, one, shown_edge))
        }
      }
    }
  } by {
    more = (shown_edge + sides - edge) % sides
    prove face_for(puzzle, one, shown_edge) == spun(face_for(puzzle, one, edge), more, sides) by {
      cases sides == 3, edge, shown_edge
    }

    a_spun_face_can_be_shown(puzzle, other, its_edge, more)
  }
}

// On the first `count` spaces, no tile comes before the identical one that it waits for.
spec fn has_twins_in_order(pieces: Pieces, order: [Size], count: Int) -> Bool {
  every space in 0..min(count, order.size) {
    if twin_before(pieces.twins, order[space]) is some(twin) {
      any earlier in 0..space { order[earlier] == twin }
    }
  }
}

spec fn is_path_of(plan: Plan, puzzle: Puzzle, picture: [Color], path: [Size]) -> Bool {
  is_wanted(plan, path)
    and every slot, color in picture { shown(puzzle, layout_of(plan, path), slot) == color }
}

spec fn has_path(plan: Plan, puzzle: Puzzle, picture: [Color]) -> Bool {
  any path: Path { is_path_of(plan, puzzle, picture, path) }
}

proof fn twins_can_be_put_in_order(
  plan: Plan,
  puzzle: Puzzle,
  picture: [Color],
  order: [Size],
  space: Size,
) {
  require is_plan_for(plan, puzzle),
    is_tiling(puzzle, picture, order),
    sorts_first(puzzle.board, picture)
  require space <= order.size, has_twins_in_order(plan.pieces, order, space)
  decreases (order.size - space, order.get(space) else 0)
  claim has_path(plan, puzzle, picture)

  if space == order.size {
    an_ordered_tiling_has_a_path(plan, puzzle, picture, order)
  } else if twin_before(plan.pieces.twins, order[space]) is some(twin)
      and order.find(twin) is some(later)
      and later > space {
    tile = order[space]
    swapped = order.with_item_at(space, twin).with_item_at(later, tile)

    // Each can show what the other did, so the picture stays, and this space gets an earlier tile.
    identical_tiles_show_the_same(puzzle, tile, twin, face_in(picture, puzzle.board.sides, space))

    // And the other way around.
    identical_tiles_show_the_same(puzzle, twin, tile, face_in(picture, puzzle.board.sides, later))
    twins_can_be_put_in_order(plan, puzzle, picture, swapped, space)
  } else {
    prove if twin_before(plan.pieces.twins, order[space]) is some(twin) {
      twin < order[space] and order.has(twin) and order[..space].has(twin)
    }

    twins_can_be_put_in_order(plan, puzzle, picture, order, space + 1)
  }
}

spec fn piece_for(pieces: Pieces, tile: Int, face: Face) -> Size {
  opaque

  claim if has_piece(pieces.placements, pieces.faces, tile, face) {
    pieces.placements.get(result)?.tile == tile and pieces.faces.get(result) == face
  }

  range_list(0, pieces.placements.size).find_where(
    piece => pieces.placements.get(piece)?.tile == tile and pieces.faces.get(piece) == face
  ) else 0
}

// The path has the tiling's tile and face on each space.
spec fn follows(pieces: Pieces, sides: Int, picture: [Color], order: [Size], path: [Size]) -> Bool {
  path.size == order.size and every space, piece in path {
    pieces.placements.get(piece)?.tile == order[space]
      and pieces.faces.get(piece) == face_in(picture, sides, space)
  }
}

proof fn an_ordered_tiling_has_a_path(plan: Plan, puzzle: Puzzle, picture: [Color], order: [Size]) {
  require is_plan_for(plan, puzzle),
    is_tiling(puzzle, picture, order),
    sorts_first(puzzle.board, picture)
  require has_twins_in_order(plan.pieces, order, order.size)
  claim has_path(plan, puzzle, picture)

  (pieces, sides) = (plan.pieces, puzzle.board.sides)
  path = range_list(0, order.size)
    .map(space => piece_for(pieces, order.get(space) else 0, face_in(picture, sides, space)))

  a_path_shows_its_picture(plan, puzzle, picture, order, path)
  prove every space in 0..path.size { is_candidate(plan, path, space) } by {
    a_piece_is_a_candidate(plan, puzzle, picture, order, path, space)
  }

  prove is_path_of(plan, puzzle, picture, path)
}

proof fn a_path_shows_its_picture(
  plan: Plan,
  puzzle: Puzzle,
  picture: [Color],
  order: [Size],
  path: [Size],
) {
  sides = puzzle.board.sides

  require is_plan_for(plan, puzzle), follows(plan.pieces, sides, picture, order, path)
  require picture.size == puzzle.board.across.size, order.size == puzzle.tiles.size

  claim picture_of(plan, path) == picture
  claim every slot, color in picture { shown(puzzle, layout_of(plan, path), slot) == color }

  prove every slot, color in picture {
    slot / sides < path.size and face_on(plan.pieces, path, slot / sides)[slot % sides] == color
  }

  prove every slot, color in picture { shown(puzzle, layout_of(plan, path), slot) == color } by {
    placed = placement_on(plan.pieces, path, slot / sides)
    prove placed.tile < puzzle.tiles.size
      and face_on(plan.pieces, path, slot / sides)
        == face_for(puzzle, placed.tile, placed.first_edge)
  }
}

proof fn a_piece_is_a_candidate(
  plan: Plan,
  puzzle: Puzzle,
  picture: [Color],
  order: [Size],
  path: [Size],
  space: Int,
) {
  (pieces, board) = (plan.pieces, puzzle.board)

  require is_plan_for(plan, puzzle), is_tiling(puzzle, picture, order), 0 <= space < path.size
  require follows(pieces, board.sides, picture, order, path),
    has_twins_in_order(pieces, order, order.size)

  claim is_candidate(plan, path, space)

  a_piece_waits_only_for_its_twin(pieces, puzzle, order, path, path[space], space)
  if plan.course.steps.get(space - 1) is some(step) {
    a_piece_meets_its_neighbor(plan, puzzle, picture, order, path, space, step.first)
    a_piece_meets_its_neighbor(plan, puzzle, picture, order, path, space, step.second)
  }
}

proof fn a_piece_meets_its_neighbor(
  plan: Plan,
  puzzle: Puzzle,
  picture: [Color],
  order: [Size],
  path: [Size],
  space: Int,
  contact: Contact,
) {
  (pieces, sides) = (plan.pieces, puzzle.board.sides)

  require is_plan_for(plan, puzzle), is_matched(puzzle.board, picture), 0 <= space < path.size
  require follows(pieces, sides, picture, order, path), is_contact_of(puzzle.board, space, contact)

  claim meets(pieces, path, path[space], contact)
}

// While its own tile isn't placed, a piece is available unless its twin has yet to be placed.
proof fn a_piece_waits_only_for_its_twin(
  pieces: Pieces,
  puzzle: Puzzle,
  order: [Size],
  path: [Size],
  piece: Size,
  count: Int,
) {
  require describes(pieces, puzzle), piece < pieces.placements.size, 0 <= count <= order.size
  require uses_each_once(order, order.size), path.size == order.size
  require every space in 0..count {
    placement_on(pieces, path, space).tile == order[space]
      and order[space] != pieces.placements[piece].tile
  }

  claim has_bit(available_after(pieces, path, count, piece / 64), piece % 64)
    == if twin_before(pieces.twins, pieces.placements[piece].tile) is some(twin) {
      any earlier in 0..count { order[earlier] == twin }
    } else {
      true
    }

  if count > 0 {
    a_piece_waits_only_for_its_twin(pieces, puzzle, order, path, piece, count - 1)
    prove has_bit(available_after(pieces, path, count, piece / 64), piece % 64)
      == (has_bit(available_after(pieces, path, count - 1, piece / 64), piece % 64)
        != is_in(pieces.flips, pieces.words, order[count - 1], piece))
  }
}
