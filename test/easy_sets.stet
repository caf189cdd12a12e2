// Colors boards at random in a few colors, and lists their tiles in each of the usual ways. On each
// board, at least 99 in 100 of those sets have to be decided at an effort of 20.
import random { Rng }
import /src/board { Board }
import /src/helpers
import /src/outline { Outline }
import /src/puzzle { Puzzle, Tile }
import /src/search

const boards = ["5x5", "6x6", "5x7", "7x7", "9x9", "triangle-5", "triangle-7", "hexagon-3"]

fn listings(board: Board, colors: Int, edit rng: Rng) -> List<List<Tile>> {
  cut = helpers.cut_up(board, List.filled_by(board.edge_count(), _ => u16(rng.below(colors))))
  by_rows = board.reading_order().map(space => cut.tiles[space])
  var shuffled = copy by_rows
  rng.shuffle(edit shuffled)
  [by_rows, shuffled, by_rows.sorted(), by_rows.sorted().reversed()]
}

fn main() {
  var rng = random.new(1)
  for name in boards {
    board = Board.new(Outline.parse(name))
    sets = List.filled_by(30, i => listings(board, 2 + i % 3, edit rng)).flatten()
    undecided = sets.count(tiles => {
      search.solve(Puzzle { board: copy board, tiles }, 20_000_000).verdict is :undecided(_)
    })

    if 100 * undecided > sets.size { panic("{undecided} of {sets.size} are undecided on {name}") }
  }
}
