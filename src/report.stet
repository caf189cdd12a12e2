// Puts the outcome of a search into words.
import ./hints { Card }
import ./notation
import ./outline { Outline }
import ./puzzle { Placement, Puzzle }
import ./search { Outcome }

pub fn text(puzzle: Puzzle, outcome: Outcome) -> Text {
  layouts = match outcome.verdict {
    :impossible | :undecided(none) => ""
    :unique(answer) => layout_text("The answer", puzzle, answer)
    :undecided(some(found)) => layout_text("One solution", puzzle, found)
    :ambiguous(one, other) => {
      layout_text("One solution", puzzle, one) + layout_text("Another", puzzle, other)
    }
  }

  summary(puzzle, outcome) + layouts
}

// Gives the hint cards in place of the answer.
pub fn cards_text(puzzle: Puzzle, outcome: Outcome, cards: [Card]) -> Text {
  rows = puzzle.board.rows()
  var text = summary(puzzle, outcome)
  for i, card in cards {
    text.add("\n{card_heading(i + 1, card)}\n")
    for down, row in rows {
      for across, space in row {
        placed = card.clues[space] else continue
        text.add("  row {down + 1}, space {across + 1}: {placement_text(puzzle, placed)}\n")
      }
    }
  }

  text
}

pub fn card_heading(number: Int, card: Card) -> Text {
  clues = card.clues.count(clue => clue is not none).with_noun("clue")
  "Card {number}: {clues}, {card.tries.with_noun("try", "tries")}."
}

fn summary(puzzle: Puzzle, outcome: Outcome) -> Text {
  "{description(puzzle)}\n{conclusion(outcome)}\n"
}

pub fn description(puzzle: Puzzle) -> Text {
  tiles = puzzle.tiles.size.with_noun("tile")
  colors = Set.of(puzzle.tiles.flatten()).size.with_noun("color")
  outline = puzzle.board.outline
  "{tiles} in {colors}, for {article(outline)} {outline.name()} board."
}

// These widths begin with a vowel when they're spoken.
fn article(outline: Outline) -> Text {
  if outline is :rectangle(8 | 11 | 18 | 80..=89 | 800..=899, _) { "an" } else { "a" }
}

pub fn conclusion(outcome: Outcome) -> Text {
  placements = outcome.placements.with_noun("placement")
  match outcome.verdict {
    :unique(_) => "Unique: a complete search of {placements} found one solution."
    :impossible => "Impossible: a complete search of {placements} found no solution."
    :ambiguous(_, _) => "Ambiguous: two solutions were found within {placements}."
    :undecided(_) => "Undecided: the search was stopped after {placements}."
  }
}

fn placement_text(puzzle: Puzzle, placed: Placement) -> Text {
  "{placed.tile + 1}({notation.tile_text(puzzle.face(placed))})"
}

// Rows are centered, so that each tile is printed below the one that it touches.
fn layout_text(title: Str, puzzle: Puzzle, layout: [Placement]) -> Text {
  cells = layout.map(placed => placement_text(puzzle, placed))
  width = cells.map(cell => cell.size).max() else panic("a board has a space")
  rows = puzzle.board.rows()
  longest = rows.map(row => row.size).max() else panic("a board has a row")
  corner = if puzzle.board.outline.has_square_tiles() { "top left" } else { "left" }

  var text = "\n{title}, with each tile's colors clockwise from its {corner} corner:\n"
  for row in rows {
    text.add(" ".repeat((longest - row.size) / 2 * (width + 2)))
    for space in row { text.add(cells[space].pad_start(width + 2)) }
    text.push('\n')
  }

  text
}
