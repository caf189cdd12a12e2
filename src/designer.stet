// Designs a set with one solution, and as long a search as it can find within its effort.
import random { Rng }
import ./board { Board }
import ./coloring { Coloring }
import ./puzzle { Layout, Puzzle, is_boxed }
import ./search { Solver, is_only_solution }

// Setting a search up is charged as this many placements for each tile, so that the effort limits
// the time even on a board whose searches are tiny.
const setup_cost_per_tile = 2000

pub data Design {
  puzzle: Puzzle,
  answer: Layout,
  // How many placements a complete search of this set takes.
  measure: Size,
  work: Work,
}

// What it took to make a design.
pub data Work { placements: Size = 0, repainted_edges: Size = 0 }

// A coloring that a complete search has shown to have no rival.
data Candidate { coloring: Coloring, measure: Size }

type Designer { board: Board, solver: Solver, rng: Rng, effort_left: Int, work: Work = Work {} }
  claim identical(@board, @solver.course.board)

// Returns none if the effort, which is in placements, runs out before any set is shown to be
// unique. Without a number of colors, it tries fewer and fewer.
pub fn design(board: Board, colors: Size?, effort: Size, seed: u64) -> Design? {
  require if colors is some(count) { 2 <= count <= board.edge_count() }
  claim if result is some(made) { is_only_solution(made.puzzle, made.answer) }
  claim if result is some(made) {
    identical(made.puzzle.board, board) and is_boxed(made.puzzle.tiles)
  }

  var designer = Designer {
    board,
    solver: Solver.new(board),
    rng: random.new(seed),
    effort_left: effort,
  }

  first = try if colors is some(count) {
    designer.start(count, 0)
  } else {
    designer.reduce_colors()
  }

  best = designer.harden(first)

  // The verdict that counts is on the very tiles that go in the box.
  puzzle = best.coloring.cut(board).boxed()
  answer = search.confirm(puzzle, best.measure)
  designer.record(best.measure)
  Design { puzzle, answer, measure: best.measure, work: designer.work }
}

// Fewer colors make for more dead ends, but also more rivals. This starts with a color for each
// edge, and closes in on the fewest that work. No attempt may use more than half of the effort
// that's left.
fn Designer.reduce_colors(edit self) -> Candidate? {
  var best = try @start(@board.edge_count(), 0)
  var enough = best.coloring.color_count, too_few = 1
  while enough - too_few > 1 {
    count = enough - max(min(enough / 4, (enough - too_few) / 2), 1)
    found = @start(count, @effort_left / 2) else {
      too_few = count
      continue
    }

    enough = count
    if found.measure >= best.measure { best = found }
  }

  best
}

// Spends the rest of the effort on small changes, and keeps those that lengthen the search.
fn Designer.harden(edit self, take first: Candidate) -> Candidate {
  var best = first
  loop {
    var coloring = copy best.coloring
    coloring.stir(@board, edit @rng)
    found = @remove_rivals(coloring, 0) else return best
    if found.measure > best.measure { best = found }
  }
}

fn Designer.start(edit self, color_count: Size, reserve: Int) -> Candidate? {
  @remove_rivals(Coloring.random(@board, color_count, edit @rng), reserve)
}

// Repaints edges until a complete search finds no rival, or the effort is down to the reserve.
fn Designer.remove_rivals(edit self, take coloring: Coloring, reserve: Int) -> Candidate? {
  var puzzle = coloring.cut(@board)
  while @effort_left > reserve {
    outcome = @solver.solve(puzzle, @effort_left - reserve)
    @record(outcome.placements)
    match outcome.verdict {
      :unique(_) => return Candidate { coloring, measure: outcome.placements }
      :undecided(_) => return none
      :impossible => panic("the search missed the answer")
      :ambiguous(one, other) => {
        rival = if coloring.is_shown_by(puzzle, one) { other } else { one }
        coloring.spoil(@board, rival, edit @rng)
        coloring.recut(edit puzzle)
        @work.repainted_edges += 1
      }
    }
  }

  none
}

fn Designer.record(edit self, placements: Size) {
  @effort_left -= placements + setup_cost_per_tile * @board.size()
  @work.placements += placements
}
