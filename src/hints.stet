// Chooses the clues for a set's hint cards, by taking tiles out of its answer one at a time.
import ./player { Player, leave_no_choice }
import ./puzzle { Clues, Layout, Placement, Puzzle, finishes, is_solution, shows_the_same }

pub const max_tiles = 256
pub const max_tries = 1_000_000

pub data Card { clues: Clues, tries: Size }

// Returns a card for each limit on tries, hardest first and without repeats. The kept tiles are
// clues on all of them.
pub fn cards(puzzle: Puzzle, answer: [Placement], limits: [Int], kept: [Int]) -> List<Card> {
  proved require is_solution(puzzle, answer)
  claim are_hints(result, puzzle, answer)
  claim every card in result { has_kept_tiles(card.clues, answer, kept) }
  claim every limit in limits {
    if limit >= 0 {
      any card in result { card.tries <= limit }
    }
  }

  // A limit only says when to stop removing clues, and not which is next, so one run serves all.
  steps = removals(Player.new(puzzle), answer, limits.max() else return [], kept)
  stops = limits.map(limit => steps.find_where(step => step.tries > limit) else steps.size)

  // The step before each stop is that limit's card.
  prove every i, limit in limits {
    if limit >= 0 {
      0 < stops[i] <= steps.size and steps[stops[i] - 1].tries <= limit
    }
  }

  var cards = List<Card>()
  for at, step in reverse steps {
    invariant every card in cards {
      every i in 0..at { has_each_clue(steps[i].clues, card.clues) }
    }

    invariant every i in at..steps.size {
      if stops.has(i + 1) { cards.has(steps[i]) }
    }

    if stops.has(at + 1) { cards.push(step) }
  }

  cards
}

// Returns the whole answer as a card, and then what's left after each clue that's removed.
fn removals(player: Player, answer: [Placement], limit: Int, kept: [Int]) -> List<Card> {
  proved require is_solution(player.puzzle, answer)
  claim are_removals(result, player.puzzle, answer, kept)

  var steps: List<Card> = [Card { clues: answer.map(placed => some(placed)), tries: 0 }]
  while one_harder(player, steps[steps.size - 1].clues, limit, kept) is some(card) {
    invariant are_removals(steps, player.puzzle, answer, kept)

    steps.push(card)
  }

  steps
}

// Removes the clue that leaves the fewest tries, if any may go.
fn one_harder(player: Player, clues: [Placement?], limit: Int, kept: [Int]) -> Card? {
  claim if result is some(card) { is_harder(card, player.puzzle, clues, kept) }

  board = player.puzzle.board
  spaces = board.reading_order()
    .filter(space => clues[space] is some(placed) and not kept.has(placed.tile))
    .sorted_by(space => -board.neighbors(space).count(neighbor => clues[neighbor] is not none))

  // They're in the order that settles a tie, so each has to beat those before it.
  var best: Card? = none
  for space in spaces {
    var others = copy clues
    others[space] = none
    tries =
      player.tries(others, if best is some(card) { card.tries - 1 } else { limit }) else continue
    best = Card { clues: others, tries }
  }

  best
}

// Returns a card for the same set once it's boxed, and plays it again with those very tiles. A
// search turns its answer by the colors alone, so the box's answer shows the same on each space.
pub fn renumbered(card: Card, puzzle: Puzzle, box: Puzzle, box_answer: [Placement]) -> Card {
  require card.clues.size == box_answer.size
  proved require is_solution(box, box_answer)
  claim lead_only_to(result.clues, box, box_answer) and result.tries == card.tries
  claim every space, clue in card.clues { (result.clues[space] is none) == (clue is none) }

  clues: Clues = List.filled_by(card.clues.size, space => card.clues[space].map(placed => {
    if box.face(box_answer[space]) != puzzle.face(placed) { panic("boxing changed a clue") }
    box_answer[space]
  }))

  if Player.new(box).tries(clues, card.tries) != card.tries {
    panic("boxing changed a card's tries")
  }

  Card { ..card, clues }
}

// The owner's rules: each card leads to the answer, and has every clue of the card before it.
pub spec fn are_hints(cards: [Card], puzzle: Puzzle, answer: [Placement]) -> Bool {
  every i, card in cards {
    lead_only_to(card.clues, puzzle, answer)
      and if i > 0 { has_each_clue(card.clues, cards[i - 1].clues) }
  }
}

// The clues are from the answer, and any way to finish them shows its picture, the same way up.
pub spec fn lead_only_to(clues: [Placement?], puzzle: Puzzle, answer: [Placement]) -> Bool {
  finishes(puzzle, answer, clues) and every layout: Layout {
    if finishes(puzzle, layout, clues) { shows_the_same(puzzle, layout, answer) }
  }
}

pub spec fn has_each_clue(more: [Placement?], fewer: [Placement?]) -> Bool {
  more.size == fewer.size and every space, clue in fewer { clue is none or clue == more[space] }
}

pub spec fn has_kept_tiles(clues: [Placement?], answer: [Placement], kept: [Int]) -> Bool {
  clues.size == answer.size and every space, placed in answer {
    if kept.has(placed.tile) { clues[space] == placed }
  }
}

spec fn are_removals(steps: [Card], puzzle: Puzzle, answer: [Placement], kept: [Int]) -> Bool {
  steps.size > 0 and steps[0].tries == 0 and every i, step in steps {
    lead_only_to(step.clues, puzzle, answer)
      and has_kept_tiles(step.clues, answer, kept)
      and every earlier in 0..i { has_each_clue(steps[earlier].clues, step.clues) }
  }
}

spec fn is_harder(card: Card, puzzle: Puzzle, clues: [Placement?], kept: [Int]) -> Bool {
  leave_no_choice(puzzle, card.clues)
    and has_each_clue(clues, card.clues)
    and every space, clue in clues {
      if clue is some(placed) and kept.has(placed.tile) { card.clues[space] == clue }
    }
}
