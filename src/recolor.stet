// The colors that a printout draws in place of a set's own, from a list such as H=R,K=M.
import ./hints { Card, are_hints }
import ./notation { color_name, parse_color }
import ./puzzle {
  Color, Layout, Puzzle, Tile, has_color, is_same_solution, is_solution, shown, shows_the_same,
}
import ./search { is_only_solution }

part proofs/recolor

pub data Recolor { pairs: Map<Color, Color> = Map() }

pub type InvalidList = bad_pair | bad_color | repeated(Color)

InvalidList is Shown {
  fn text(self) -> Text {
    match self {
      :bad_pair => "a list is written like H=R,K=M, with single commas and no spaces"
      :bad_color => "a color is one to three capital letters, with no spaces"
      :repeated(color) => "{color_name(color)} is on the left of two pairs"
    }
  }
}

pub fn Recolor.parse(list: Str) -> Recolor {
  var pairs = Map<Color, Color>()
  for pair in list.split(',') {
    [left, right] = pair.split('=').list() else fail InvalidList.bad_pair
    own = parse_color(left) else fail InvalidList.bad_color
    drawn = parse_color(right) else fail InvalidList.bad_color
    if pairs.has(own) { fail InvalidList.repeated(own) }
    pairs[own] = drawn
  }

  Recolor { pairs }
}

pub fn Recolor.color(self, own: Color) -> Color { @pairs.get(own) else own }

pub fn Recolor.tile(self, tile: [Color]) -> Tile { tile.map(own => @color(own)) }

// Returns the set as it's drawn, with each tile in the same place and turn.
pub fn Recolor.puzzle(self, puzzle: Puzzle) -> Puzzle {
  claim is_recolored(result, puzzle, self)

  Puzzle { ..puzzle, tiles: puzzle.tiles.map(tile => @tile(tile)) }
}

// Returns two of the set's colors that would be drawn as one, if there are any.
pub fn Recolor.find_merged(self, puzzle: Puzzle) -> (Color, Color)? {
  claim (result is none) == keeps_colors_apart(self, puzzle.tiles)

  colors = puzzle.tiles.flatten()
  var owners = Map<Color, Color>()
  for at, own in colors {
    invariant every seen in colors[..at] { owners.get(@color(seen)) == seen }
    invariant every drawn, owner in owners {
      has_color(puzzle.tiles, owner) and @color(owner) == drawn
    }

    drawn = @color(own)
    if owners.get(drawn) is some(other) and other != own { return (other, own) }
    owners[drawn] = own
  }

  none
}

// The owner's rule: an edge whose color is on a pair's left has that pair's right. Nothing else
// changes.
pub spec fn is_recolored(drawn: Puzzle, puzzle: Puzzle, recolor: Recolor) -> Bool {
  identical(drawn.board, puzzle.board) and every i, tile in puzzle.tiles {
    every edge, own in tile { drawn.tiles[i][edge] == (recolor.pairs.get(own) else own) }
  }
}

pub spec fn keeps_colors_apart(recolor: Recolor, tiles: [Tile]) -> Bool {
  every one: Color {
    every other: Color {
      if has_color(tiles, one) and has_color(tiles, other) and one != other {
        recolor.color(one) != recolor.color(other)
      }
    }
  }
}
