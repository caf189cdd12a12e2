// Why the player reaches every solution that has the clues. Whichever empty space they take, the
// look that the solution has there matches the tiles beside it, and a tile for it is still unused.
part of player

spec fn can_become(player: Player, laid: [Size?], layout: [Placement]) -> Bool {
  is_solution(player.puzzle, layout) and laid.size == layout.size and every space, look in laid {
    look is none or look == number_for(player.looks, layout[space])
  }
}

spec fn is_finished_as(looks: Looks, finished: List<Size?>?, layout: [Placement]) -> Bool {
  finished is some(laid)
    and laid.size == layout.size
    and every space, placed in layout { laid[space] == number_for(looks, placed) }
}

spec fn lets_each_solution_in(
  player: Player,
  laid: [Size?],
  space: Size,
  matching: BitSet?,
) -> Bool {
  every layout: Layout {
    if matching is some(set) and can_become(player, laid, layout) and space < layout.size {
      set.has(number_for(player.looks, layout[space]))
    }
  }
}

// The stock is the tiles that aren't laid.
spec fn is_stocked(looks: Looks, game: Game) -> Bool {
  game.laid.size == looks.kinds.size
    and game.stock.size == looks.kinds.size
    and every kind, left in game.stock {
      left + count_laid(looks, game.laid, kind) == looks.kinds.count(each => each == kind)
    }
    and every number, look in looks.all {
      if (game.stock.get(look.kind) else 0) > 0 { game.unused.has(number) }
    }
}

spec fn count_laid(looks: Looks, laid: [Size?], kind: Int) -> Int {
  laid.count(
    each => each is some(number) and looks.all.get(number) is some(look) and look.kind == kind
  )
}

spec fn count_used(looks: Looks, layout: [Placement], kind: Int) -> Int {
  layout.count(placed => looks.kinds.get(placed.tile) == kind)
}

proof fn a_tile_that_is_needed_is_unused(
  player: Player,
  game: Game,
  layout: [Placement],
  space: Size,
) {
  require is_stocked(player.looks, game), can_become(player, game.laid, layout)
  require game.laid.get(space) is some(none)
  claim game.unused.has(number_for(player.looks, layout[space]))

  looks = player.looks
  kind = looks.kinds[layout[space].tile]
  a_solution_uses_each_kind_up(player, layout, kind)
}

proof fn a_solution_uses_each_kind_up(player: Player, layout: [Placement], kind: Int) {
  require is_solution(player.puzzle, layout)
  claim count_used(player.looks, layout, kind) == player.looks.kinds.count(each => each == kind)

  the_first_tiles_are_used_once(player.looks.kinds, layout, kind, layout.size)
}

proof fn the_first_tiles_are_used_once(kinds: [Size], layout: [Placement], kind: Int, count: Int) {
  require 0 <= count <= kinds.size, every tile in 0..count { times_used(layout, tile) == 1 }
  claim layout.count(placed => placed.tile < count and kinds.get(placed.tile) == kind)
    == kinds[..count].count(each => each == kind)

  if count > 0 {
    the_first_tiles_are_used_once(kinds, layout, kind, count - 1)
    prove times_used(layout, count - 1) == 1
  }
}

proof fn a_look_is_what_its_space_shows(
  player: Player,
  layout: [Placement],
  space: Int,
  side: Int,
) {
  sides = player.puzzle.board.sides

  require is_solution(player.puzzle, layout), 0 <= space < layout.size, 0 <= side < sides

  claim player.looks.all.get(number_for(player.looks, layout[space])) is some(look)
    and look.colors.size == sides
    and shown(player.puzzle, layout, space * sides + side) == look.colors[side]
}

proof fn one_board_leaves_no_choice(player: Player, finished: List<Size?>?, clues: [Placement?]) {
  require every layout: Layout {
    if finishes(player.puzzle, layout, clues) { is_finished_as(player.looks, finished, layout) }
  }

  claim leave_no_choice(player.puzzle, clues)

  prove every one: Layout {
    every other: Layout {
      if finishes(player.puzzle, one, clues) and finishes(player.puzzle, other, clues) {
        shows_the_same(player.puzzle, one, other)
      }
    }
  }
}
