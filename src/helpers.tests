import ./board { Board }
import ./outline { Outline }
import ./puzzle { Puzzle, Tile }

// Reads a tile such as "ABBC".
pub fn tile_of(letters: Str) -> Tile { letters.bytes.map(letter => u16(letter - 'A')) }

// Makes a puzzle from a board's name and tiles such as "ABBC ADDE".
pub fn puzzle_of(board_name: Str, tiles: Str) -> Puzzle {
  Puzzle { board: board_of(board_name), tiles: tiles.words().map(word => tile_of(word)) }
}

pub fn board_of(name: Str) -> Board { Board.new(Outline.parse(name)) }
