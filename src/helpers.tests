import random
import ./board { Board }
import ./outline { Outline }
import ./puzzle { Layout, Placement, Puzzle, Tile, turned }

// Reads a tile such as "ABBC".
pub fn tile_of(letters: Str) -> Tile { letters.bytes.map(letter => u16(letter - 'A')) }

// Makes a puzzle from a board's name and tiles such as "ABBC ADDE".
pub fn puzzle_of(board_name: Str, tiles: Str) -> Puzzle {
  Puzzle { board: board_of(board_name), tiles: tiles.words().map(word => tile_of(word)) }
}

pub fn board_of(name: Str) -> Board { Board.new(Outline.parse(name)) }

// Cuts up a board that's colored at random, so there's at least one solution.
pub fn random_puzzle(board_name: Str, colors: Int, seed: u32) -> Puzzle {
  board = board_of(board_name)
  var rng = random.new(seed), picture = List<u16>()
  for slot, touching in board.across {
    picture.push(
      if touching is some(other) and other < slot { picture[other] } else { u16(rng.below(colors)) }
    )
  }

  var tiles = picture.chunks(board.sides).map(tile => turned(tile, rng.below(board.sides)))
  rng.shuffle(edit tiles)
  Puzzle { board, tiles }
}

// Uses every color, and each on about as many edges.
pub fn even_puzzle(board_name: Str, colors: Int, seed: u32) -> Puzzle {
  board = board_of(board_name)
  var rng = random.new(seed)
  var edge_colors = List.filled_by(board.edge_count(), edge => u16(edge % colors))
  rng.shuffle(edit edge_colors)
  cut_up(board, edge_colors)
}

// Has an answer that one of the board's turns, chosen at random, leaves as it was.
pub fn symmetric_puzzle(board_name: Str, colors: Int, seed: u32) -> Puzzle {
  board = board_of(board_name)
  var rng = random.new(seed), picture = List<u16?>.filled(board.slot_count(), none)
  turn = board.turns[rng.below(board.turns.size)]
  for first in board.edges() {
    color = u16(rng.below(colors))
    var slot = first
    while picture[slot] is none {
      picture[slot] = color
      picture[board.across[slot] else slot] = color
      slot = turn[slot]
    }
  }

  cut_up(board, board.edges().map(slot => picture[slot] else panic("it was colored")))
}

pub fn shuffled(puzzle: Puzzle, seed: u32) -> Puzzle {
  var rng = random.new(seed), tiles = puzzle.tiles.map(tile => turned(tile, rng.below(tile.size)))
  rng.shuffle(edit tiles)
  Puzzle { ..puzzle, tiles }
}

// Returns the layout that a board was cut up from.
pub fn uncut(puzzle: Puzzle) -> Layout {
  List.filled_by(puzzle.tiles.size, tile => Placement { tile, first_edge: 0 })
}

// A printout's pages, and what comes before the first of them.
pub data SplitPrintout { head: Text, pages: List<Text> }

pub fn split_printout(html: Str) -> SplitPrintout {
  pieces = html.split_text("<svg ").map(piece => copy piece)
  SplitPrintout { head: pieces[0], pages: pieces[1..] }
}
