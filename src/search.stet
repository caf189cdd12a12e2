// Searches a set of tiles for solutions, and says what may be concluded from that.
import ./puzzle { Layout, Puzzle, is_solution }
import ./walk { Plan, Walk }

pub type Verdict =
  | impossible
  | unique(Layout)
  | ambiguous(Layout, Layout)
  | undecided(Layout?)  // The search was cut short, perhaps after finding one solution.

pub data Outcome { verdict: Verdict, placements: Size }

// No two of the solutions are the same apart from turning the board or swapping identical tiles.
data Findings { solutions: List<Layout>, placements: Size, is_complete: Bool }

// Looks for two solutions, making at most `limit` placements.
pub fn solve(puzzle: Puzzle, limit: Size) -> Outcome {
  claim match result.verdict {
    :impossible | :undecided(none) => true
    :unique(answer) | :undecided(some(answer)) => is_solution(puzzle, answer)
    :ambiguous(one, other) => is_solution(puzzle, one) and is_solution(puzzle, other)
  }

  findings = explore(puzzle, 2, limit)
  if not findings.solutions.all(layout => puzzle.is_solved_by(layout)) {
    panic("the search found a layout that isn't a solution")
  }

  Outcome { verdict: judge(findings), placements: findings.placements }
}

fn judge(findings: Findings) -> Verdict {
  claim (result is :unique(_)) == (findings.is_complete and findings.solutions.size == 1)
  claim (result is :impossible) == (findings.is_complete and findings.solutions.is_empty())
  claim (result is :ambiguous(_, _)) == (findings.solutions.size >= 2)

  match findings.solutions {
    [] => if findings.is_complete { :impossible } else { :undecided(none) }
    [only] => if findings.is_complete { :unique(only) } else { :undecided(only) }
    [one, other, ..] => :ambiguous(one, other)
  }
}

// Searches until nothing is left to try, it has the solutions that are wanted, or it's at the
// limit.
fn explore(puzzle: Puzzle, wanted: Size, limit: Size) -> Findings {
  plan = Plan.new(puzzle)
  var walk = Walk.new(plan)
  while not walk.is_finished() and walk.solutions.size < wanted and walk.placements < limit {
    walk.advance(plan, limit - walk.placements)
  }

  Findings {
    solutions: walk.solutions,
    placements: walk.placements,
    is_complete: walk.is_finished(),
  }
}
