// Looks for two solutions by luck, for a search that's taking long.
//
// A walk tries tiles in the order that they're listed, and one bad choice early on can leave it in
// a vast dead end, though solutions are everywhere else. So a scout makes short *trips*, each from
// the empty board with the tiles shuffled and turned anew. It can only show a set to be ambiguous.
import random { Rng }
import ./puzzle { Layout, Placement, Puzzle }
import ./survey { Surveyor }
import ./walk { Course, Plan, Walk }

// A trip that's going to fill the board seldom needs more placements than this for each tile.
const trip_length_per_tile = 10

pub type Scout {
  rng: Rng,
  pub readonly placements: Size = 0,
  // These aren't alike, though trips may well come upon the same solution.
  pub readonly solutions: List<Layout> = [],
}

// The seed is fixed, so that the same command gives the same report.
pub fn Scout.new() -> Scout { Scout { rng: random.new(1) } }

fn Scout.has_two_solutions(self) -> Bool { @solutions.size == 2 }

// Makes trips until it has two solutions, or another could take its placements past `total`.
pub fn Scout.search(edit self, course: Course, puzzle: Puzzle, total: Int) {
  length = trip_length_per_tile * puzzle.tiles.size
  while @placements + length <= total and not @has_two_solutions() {
    @make_trip(course, puzzle, length)
  }
}

fn Scout.make_trip(edit self, course: Course, puzzle: Puzzle, length: Size) {
  sides = puzzle.board.sides
  var deal =
    List.filled_by(puzzle.tiles.size, tile => Placement { tile, first_edge: @rng.below(sides) })

  @rng.shuffle(edit deal)
  shuffled = Puzzle { ..puzzle, tiles: deal.map(dealt => puzzle.face(dealt)) }
  plan = Plan.without_surveys(course, shuffled)

  end = @placements + length
  var walk = Walk.new(plan), no_surveyor: Surveyor? = none
  while @placements < end and not walk.is_finished() and not @has_two_solutions() {
    walk.advance(plan, end - @placements, edit no_surveyor)
    @placements += walk.placements
    found = walk.solution else continue
    layout = found.map(placed => {
      dealt = deal[placed.tile]
      Placement { tile: dealt.tile, first_edge: dealt.edge_on(placed.first_edge, sides) }
    })

    if not @solutions.any(known => puzzle.are_alike(known, layout)) { @solutions.push(layout) }
  }
}
