import random
import ./board { Board }
import ./outline { Outline }
import ./puzzle { Puzzle, Tile, turned }

// Reads a tile such as "ABBC".
pub fn tile_of(letters: Str) -> Tile { letters.bytes.map(letter => u16(letter - 'A')) }

// Makes a puzzle from a board's name and tiles such as "ABBC ADDE".
pub fn puzzle_of(board_name: Str, tiles: Str) -> Puzzle {
  Puzzle { board: board_of(board_name), tiles: tiles.words().map(word => tile_of(word)) }
}

pub fn board_of(name: Str) -> Board { Board.new(Outline.parse(name)) }

// Cuts up a board that's colored at random, so there's at least one solution.
pub fn random_puzzle(board_name: Str, colors: Int, seed: u32) -> Puzzle {
  board = board_of(board_name)
  var rng = random.new(seed), picture = List<u16>()
  for slot, touching in board.across {
    picture.push(
      if touching is some(other) and other < slot { picture[other] } else { u16(rng.below(colors)) }
    )
  }

  var tiles = picture.chunks(board.sides).map(tile => turned(tile, rng.below(board.sides)))
  rng.shuffle(edit tiles)
  Puzzle { board, tiles }
}
