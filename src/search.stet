// Searches a set of tiles for solutions, and says what may be concluded from that.
import parallel
import ./board { Board }
import ./puzzle { Layout, Puzzle, is_solution }
import ./survey { Surveyor }
import ./walk { Course, Plan, Walk }

// The search goes in rounds, in which each of several walks makes a slice of placements. Neither
// number depends on the machine, so a search gives the same result on any number of cores.
const max_walks = 16
const placements_per_slice = 1 << 16

pub type Verdict =
  | impossible
  | unique(Layout)
  | ambiguous(Layout, Layout)
  | undecided(Layout?)  // The search was cut short, perhaps after finding one solution.

pub data Outcome { verdict: Verdict, placements: Size }

// No two of the solutions are the same apart from turning the board or swapping identical tiles.
data Findings { solutions: List<Layout>, placements: Size, is_complete: Bool }

// Searches one set after another on the same board, without setting it all up again.
pub type Solver { course: Course, surveyors: List<Surveyor> }

pub fn Solver.new(board: Board) -> Solver {
  Solver { course: Course.new(board), surveyors: List.filled(4, Surveyor.new()) }
}

// Looks for two solutions, making at most `limit` placements.
pub fn solve(puzzle: Puzzle, limit: Size) -> Outcome {
  claim shows_only_solutions(puzzle, result.verdict)

  var solver = Solver.new(puzzle.board)
  solver.solve(puzzle, limit)
}

pub fn Solver.solve(edit self, puzzle: Puzzle, limit: Size) -> Outcome {
  require puzzle.board.outline == @course.board.outline
  claim shows_only_solutions(puzzle, result.verdict)

  findings = @explore(puzzle, 2, limit)
  if not findings.solutions.all(layout => puzzle.is_solved_by(layout)) {
    panic("the search found a layout that isn't a solution")
  }

  Outcome { verdict: judge(findings), placements: findings.placements }
}

pub spec fn shows_only_solutions(puzzle: Puzzle, verdict: Verdict) -> Bool {
  match verdict {
    :impossible | :undecided(none) => true
    :unique(answer) | :undecided(some(answer)) => is_solution(puzzle, answer)
    :ambiguous(one, other) => is_solution(puzzle, one) and is_solution(puzzle, other)
  }
}

fn judge(findings: Findings) -> Verdict {
  claim (result is :unique(_)) == (findings.is_complete and findings.solutions.size == 1)
  claim (result is :impossible) == (findings.is_complete and findings.solutions.is_empty())
  claim (result is :ambiguous(_, _)) == (findings.solutions.size >= 2)

  match findings.solutions {
    [] => if findings.is_complete { :impossible } else { :undecided(none) }
    [only] => if findings.is_complete { :unique(only) } else { :undecided(only) }
    [one, other, ..] => :ambiguous(one, other)
  }
}

// Searches until nothing is left to try, it has the solutions that are wanted, or it's at the
// limit.
fn Solver.explore(
  edit self,
  puzzle: Puzzle,
  wanted: Size,
  limit: Size,
  slice: Size = placements_per_slice,
) -> Findings {
  plan = Plan.new(@course, puzzle)
  var walks: List<Walk> = [Walk.new(plan)], solutions = List<Layout>(), placements = 0
  loop {
    // The shares add up to exactly the round's allowance, so the limit is never passed.
    count = walks.size
    allowance = min(limit - placements, count * slice)
    share = count.ceil_div(4)
    edit surveyors = @surveyors[..]
    parallel.each_index(count.ceil_div(share), k => {
      for i, edit walk in walks.chunk_up_to(k, share) {
        walk.advance(plan, (allowance + k * share + i) / count, edit surveyors[k])
      }
    })

    for walk in walks {
      placements += walk.placements
      if walk.solution is some(layout) { solutions.push(layout) }
    }

    walks.retain(walk => not walk.is_finished())
    if walks.is_empty() or solutions.size >= wanted or placements == limit {
      return Findings { solutions, placements, is_complete: walks.is_empty() }
    }

    // A walk that stopped early at a solution is left whole, since a rival is often close by.
    for i in 0..walks.size {
      if walks.size == max_walks { break }
      if walks[i].solution is not none { continue }
      half = walks[i].split()
      if not half.is_finished() { walks.push(half) }
    }
  }
}
