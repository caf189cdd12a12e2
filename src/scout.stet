// Looks for solutions by luck, for a search that's taking long.
//
// A walk tries tiles in the order that they're listed, and one bad choice early on can leave it in
// a vast dead end, though solutions are everywhere else. So a scout makes short *trips*, each from
// the empty board with the tiles shuffled and turned anew. It can only show a set to be ambiguous.
import random { Rng }
import ./board { Board }
import ./puzzle { Layout, Placement, Puzzle }
import ./walk { Course, Plan, Walk }

// A trip that's going to fill the board seldom needs more placements than this for each tile.
const trip_length_per_tile = 10

pub type Scout {
  course: Course,
  wanted: Size,
  rng: Rng,
  pub readonly placements: Size = 0,
  // These aren't alike, though trips may well come upon the same solution.
  pub readonly solutions: List<Layout> = [],
}

// Trips are too short to repay a survey's tables. The seed is fixed, so that the same command gives
// the same report.
pub fn Scout.new(board: Board, wanted: Size) -> Scout {
  Scout { course: Course.new(board, may_survey: false), wanted, rng: random.new(1) }
}

pub fn Scout.has_enough(self) -> Bool { @solutions.size >= @wanted }

// Makes trips until it has enough solutions, or another could take its placements past `total`.
pub fn Scout.search(edit self, puzzle: Puzzle, total: Int) {
  length = trip_length_per_tile * puzzle.tiles.size
  while @placements + length <= total and not @has_enough() { @make_trip(puzzle, length) }
}

fn Scout.make_trip(edit self, puzzle: Puzzle, length: Size) {
  sides = puzzle.board.sides
  var deal =
    List.filled_by(puzzle.tiles.size, tile => Placement { tile, first_edge: @rng.below(sides) })

  @rng.shuffle(edit deal)
  shuffled = Puzzle { ..puzzle, tiles: deal.map(dealt => puzzle.face(dealt)) }
  plan = Plan.new(@course, shuffled)

  end = @placements + length
  var walk = Walk.new(plan)
  while @placements < end and not walk.is_finished() and not @has_enough() {
    walk.advance_by_steps(plan, end - @placements)
    @placements += walk.placements
    found = walk.solution else continue
    layout = found.map(placed => {
      dealt = deal[placed.tile]
      Placement { tile: dealt.tile, first_edge: dealt.edge_on(placed.first_edge, sides) }
    })

    if not @solutions.any(known => puzzle.are_alike(known, layout)) { @solutions.push(layout) }
  }
}
