// Chooses the clues for a set's hint cards, by taking tiles out of its answer one at a time.
import ./player { Player }
import ./puzzle { Clues, Placement, Puzzle }

pub const max_tiles = 256
pub const max_tries = 1_000_000

pub data Card { clues: Clues, tries: Size }

// Returns a card for each limit on tries, hardest first and without repeats. The kept tiles are
// clues on all of them.
pub fn cards(puzzle: Puzzle, answer: [Placement], limits: [Int], kept: [Int]) -> List<Card> {
  // A limit only says when to stop removing clues, and not which is next, so one run serves all.
  steps = removals(Player.new(puzzle), answer, limits.max() else return [], kept)
  stops = limits.map(limit => steps.find_where(step => step.tries > limit) else steps.size)
  var cards = List<Card>()
  for at, step in reverse steps {
    if stops.has(at + 1) { cards.push(step) }
  }

  cards
}

// Returns the whole answer as a card, and then what's left after each clue that's removed.
fn removals(player: Player, answer: [Placement], limit: Int, kept: [Int]) -> List<Card> {
  var steps: List<Card> = [Card { clues: answer.map(placed => some(placed)), tries: 0 }]
  while one_harder(player, steps[steps.size - 1].clues, limit, kept) is some(card) {
    steps.push(card)
  }

  steps
}

// Removes the clue that leaves the fewest tries, if any may go.
fn one_harder(player: Player, clues: [Placement?], limit: Int, kept: [Int]) -> Card? {
  board = player.puzzle.board
  spaces = board.reading_order()
    .filter(space => clues[space] is some(placed) and not kept.has(placed.tile))
    .sorted_by(space => -board.neighbors(space).count(neighbor => clues[neighbor] is not none))

  // They're in the order that settles a tie, so each has to beat those before it.
  var best: Card? = none
  for space in spaces {
    var others = copy clues
    others[space] = none
    tries =
      player.tries(others, if best is some(card) { card.tries - 1 } else { limit }) else continue
    best = Card { clues: others, tries }
  }

  best
}

// Returns a card for the same set once it's boxed, and plays it again with those very tiles. A
// search turns its answer by the colors alone, so the box's answer shows the same on each space.
pub fn renumbered(card: Card, puzzle: Puzzle, box: Puzzle, box_answer: [Placement]) -> Card {
  clues: Clues = List.filled_by(card.clues.size, space => card.clues[space].map(placed => {
    if box.face(box_answer[space]) != puzzle.face(placed) { panic("boxing changed a clue") }
    box_answer[space]
  }))

  if Player.new(box).tries(clues, card.tries) != card.tries {
    panic("boxing changed a card's tries")
  }

  Card { ..card, clues }
}
