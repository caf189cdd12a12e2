// Why a set is still the same puzzle in other colors, so long as no two of them become one.
part of recolor

pub proof fn recoloring_keeps_the_puzzle(
  drawn: Puzzle,
  puzzle: Puzzle,
  recolor: Recolor,
  answer: Layout,
  cards: [Card],
) {
  require is_recolored(drawn, puzzle, recolor)
  claim if keeps_colors_apart(recolor, puzzle.tiles) and is_only_solution(puzzle, answer) {
    is_only_solution(drawn, answer)
  }

  claim if keeps_colors_apart(recolor, puzzle.tiles) and are_hints(cards, puzzle, answer) {
    are_hints(cards, drawn, answer)
  }

  if keeps_colors_apart(recolor, puzzle.tiles) {
    prove every layout: Layout { is_solution(drawn, layout) == is_solution(puzzle, layout) } by {
      the_same_edges_match(drawn, puzzle, recolor, layout, layout)
    }

    prove every layout: Layout {
      shows_the_same(drawn, layout, answer) == shows_the_same(puzzle, layout, answer)
        and is_same_solution(drawn, layout, answer) == is_same_solution(puzzle, layout, answer)
    } by {
      the_same_edges_match(drawn, puzzle, recolor, layout, answer)
    }
  }
}

proof fn the_same_edges_match(
  drawn: Puzzle,
  puzzle: Puzzle,
  recolor: Recolor,
  one: Layout,
  other: Layout,
) {
  require is_recolored(drawn, puzzle, recolor), keeps_colors_apart(recolor, puzzle.tiles)
  claim every here: Int {
    every there: Int {
      (shown(drawn, one, here) == shown(drawn, other, there))
        == (shown(puzzle, one, here) == shown(puzzle, other, there))
    }
  }

  prove every slot: Int { shows_recolored(drawn, puzzle, recolor, one, slot) }
  prove every slot: Int { shows_recolored(drawn, puzzle, recolor, other, slot) }
}

spec fn shows_recolored(
  drawn: Puzzle,
  puzzle: Puzzle,
  recolor: Recolor,
  layout: Layout,
  slot: Int,
) -> Bool {
  match shown(puzzle, layout, slot) {
    some(own) => has_color(puzzle.tiles, own) and shown(drawn, layout, slot) == recolor.color(own)
    none => shown(drawn, layout, slot) is none
  }
}
