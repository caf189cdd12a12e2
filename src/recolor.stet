// The colors that a printout draws in place of a set's own, from a list such as H=R,K=M.
import ./notation { color_name, parse_color }
import ./puzzle { Color, Puzzle, Tile }

pub data Recolor { pairs: Map<Color, Color> = Map() }

pub type InvalidList = bad_pair | bad_color | repeated(Color)

InvalidList is Shown {
  fn text(self) -> Text {
    match self {
      :bad_pair => "a list is written like H=R,K=M, with single commas and no spaces"
      :bad_color => "a color is one to three capital letters, with no spaces"
      :repeated(color) => "{color_name(color)} is on the left of two pairs"
    }
  }
}

pub fn Recolor.parse(list: Str) -> Recolor {
  var pairs = Map<Color, Color>()
  for pair in list.split(',') {
    [left, right] = pair.split('=').list() else fail InvalidList.bad_pair
    own = parse_color(left) else fail InvalidList.bad_color
    drawn = parse_color(right) else fail InvalidList.bad_color
    if pairs.has(own) { fail InvalidList.repeated(own) }
    pairs[own] = drawn
  }

  Recolor { pairs }
}

pub fn Recolor.color(self, own: Color) -> Color { @pairs.get(own) else own }

pub fn Recolor.tile(self, tile: [Color]) -> Tile { tile.map(own => @color(own)) }

// Returns the set as it's drawn, with each tile in the same place and turn.
pub fn Recolor.puzzle(self, puzzle: Puzzle) -> Puzzle {
  Puzzle { ..puzzle, tiles: puzzle.tiles.map(tile => @tile(tile)) }
}

// Returns two of the set's colors that would be drawn as one, if there are any.
pub fn Recolor.find_merged(self, puzzle: Puzzle) -> (Color, Color)? {
  var owners = Map<Color, Color>()
  for own in puzzle.tiles.flatten() {
    drawn = @color(own)
    if owners.get(drawn) is some(other) and other != own { return (other, own) }
    owners[drawn] = own
  }

  none
}
