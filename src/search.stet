// Searches a set of tiles for solutions, and says what may be concluded from that.
import ./board { Board }
import ./crew { Crew, have_lost_nothing }
import ./puzzle { Layout, Puzzle, is_same_solution, is_solution }
import ./scout { Scout }
import ./walk {
  Course, Path, Plan, Walk, each_solution_has_a_path, is_plan_for, is_shared_by, is_wanted,
  layout_of,
}

part proofs/search

// The search goes in rounds, in which each of several walks makes a slice of placements. Neither
// number depends on the machine, so a search gives the same result on any number of cores.
const max_walks = 16
const placements_per_slice = 1 << 16

// A round is *quiet* if no walk is split, finishes or finds a solution. After a spell of those, the
// search runs several at once, which gives the same result with longer surveys. That's wasted if
// one of them isn't quiet after all, so it's kept to a fraction of the spell.
const most_rounds_at_once = 8
const quiet_rounds_for_each = 5

// A long search has a scout look for two solutions between its rounds. That's wasted on a unique
// set, and is far slower than a survey, so the scout only gets a small share of the placements.
const placements_before_scouting = 1_000_000
const placements_for_each_scouted = 1000

pub type Verdict =
  | impossible
  | unique(Layout)
  | ambiguous(Layout, Layout)
  | undecided(Layout?)  // The search was cut short, perhaps after finding one solution.

pub data Outcome {
  verdict: Verdict,
  placements: Size,
  // Whether no leap passed over anything that the search had to find. That's only tested.
  leaps_were_safe: ProofOnly<Bool> = proof_only(false),
}

// No two of the solutions are the same apart from turning the board or swapping identical tiles.
data Findings {
  solutions: List<Layout> = [],
  placements: Size = 0,
  is_complete: Bool = false,
  leaps_were_safe: ProofOnly<Bool> = proof_only(true),
}

// Decides how far the walks go before the search next looks at them.
data Pace { slice: Size, quiet_rounds: Size = 0 }

// Searches one set after another on the same board, without setting it all up again.
pub type Solver { pub readonly course: Course, crew: Crew, may_scout: Bool }

// Surveys only save time, so a solver that may not use them is a check on one that does.
pub fn Solver.new(board: Board, may_survey: Bool = true, may_scout: Bool = false) -> Solver {
  Solver { course: Course.new(board, may_survey), crew: Crew.new(max_walks), may_scout }
}

// Looks for two solutions, in a search of at most `limit` placements. A scout's placements are only
// counted if it finds them, so that it changes no other outcome.
pub fn solve(puzzle: Puzzle, limit: Size) -> Outcome {
  claim shows_only_solutions(puzzle, result.verdict)
  claim shows_no_solution_twice(puzzle, result.verdict)
  claim if result.leaps_were_safe { misses_no_solution(puzzle, result.verdict) }
  claim result.leaps_were_safe or 13 <= puzzle.tiles.size <= 256
  claim if result.verdict is :undecided(_) { result.placements == limit }

  var solver = Solver.new(puzzle.board, may_scout: true)
  solver.solve(puzzle, limit)
}

// The last search of a set that's been called unique. It goes without surveys, so that a rival
// which they lost wouldn't be lost again.
pub fn confirm(puzzle: Puzzle, measure: Size) -> Layout {
  claim is_only_solution(puzzle, result)

  var solver = Solver.new(puzzle.board, may_survey: false)
  outcome = solver.solve(puzzle, measure)
  :unique(answer) = outcome.verdict else panic("the last search has another verdict")
  if outcome.placements != measure { panic("the last search has another measure") }
  answer
}

pub fn Solver.solve(edit self, puzzle: Puzzle, limit: Size) -> Outcome {
  require puzzle.board.outline == @course.board.outline
  proved require identical(puzzle.board, @course.board)
  claim shows_only_solutions(puzzle, result.verdict)
  claim shows_no_solution_twice(puzzle, result.verdict)
  claim if result.leaps_were_safe { misses_no_solution(puzzle, result.verdict) }

  claim result.leaps_were_safe or @course.has_surveys()
  claim if result.verdict is :undecided(_) { result.placements == limit }
  claim identical(@course, old @course)

  findings = @explore(puzzle, 2, limit)
  if not findings.solutions.all(layout => puzzle.is_solved_by(layout)) {
    panic("the search found a layout that isn't a solution")
  }

  if findings.solutions is [one, other, ..] and puzzle.are_alike(one, other) {
    panic("the search counted a solution twice")
  }

  Outcome {
    verdict: judge(findings),
    placements: findings.placements,
    leaps_were_safe: findings.leaps_were_safe,
  }
}

pub spec fn shows_only_solutions(puzzle: Puzzle, verdict: Verdict) -> Bool {
  match verdict {
    :impossible | :undecided(none) => true
    :unique(answer) | :undecided(some(answer)) => is_solution(puzzle, answer)
    :ambiguous(one, other) => is_solution(puzzle, one) and is_solution(puzzle, other)
  }
}

pub spec fn shows_no_solution_twice(puzzle: Puzzle, verdict: Verdict) -> Bool {
  if verdict is :ambiguous(one, other) { not is_same_solution(puzzle, one, other) }
}

pub spec fn misses_no_solution(puzzle: Puzzle, verdict: Verdict) -> Bool {
  match verdict {
    :impossible => has_no_others(puzzle, [])
    :unique(answer) => has_no_others(puzzle, [answer])
    :ambiguous(_, _) | :undecided(_) => true
  }
}

pub spec fn is_only_solution(puzzle: Puzzle, answer: Layout) -> Bool {
  is_solution(puzzle, answer) and has_no_others(puzzle, [answer])
}

// Every way to fit the tiles is one of these, apart from a turn or a swap of identical tiles.
pub spec fn has_no_others(puzzle: Puzzle, solutions: [Layout]) -> Bool {
  opaque
  every layout: Layout {
    if is_solution(puzzle, layout) {
      any found in solutions { is_same_solution(puzzle, layout, found) }
    }
  }
}

fn judge(findings: Findings) -> Verdict {
  claim (result is :unique(_)) == (findings.is_complete and findings.solutions.size == 1)
  claim (result is :impossible) == (findings.is_complete and findings.solutions.is_empty())
  claim (result is :ambiguous(_, _)) == (findings.solutions.size >= 2)

  match findings.solutions {
    [] => if findings.is_complete { :impossible } else { :undecided(none) }
    [only] => if findings.is_complete { :unique(only) } else { :undecided(only) }
    [one, other, ..] => :ambiguous(one, other)
  }
}

// Searches until nothing is left to try, it has the solutions that are wanted, or it's at the
// limit.
fn Solver.explore(
  edit self,
  puzzle: Puzzle,
  wanted: Size,
  limit: Size,
  slice: Size = placements_per_slice,
) -> Findings {
  proved require identical(puzzle.board, @course.board)
  claim if result.is_complete and result.leaps_were_safe { has_no_others(puzzle, result.solutions) }

  claim result.leaps_were_safe or @course.has_surveys()
  claim result.is_complete or result.solutions.size >= wanted or result.placements == limit
  claim identical(@course, old @course)

  plan = Plan.new(@course, puzzle)
  var walks: List<Walk> = [Walk.new(plan)], pace = Pace { slice }, findings = Findings {}
  var hired: Scout? = if @may_scout { Scout.new(puzzle.board, wanted) } else { none }
  loop {
    invariant if findings.leaps_were_safe {
      accounts_for_all(plan, walks, findings.solutions)
    } else {
      plan.has_surveys()
    }

    spec (before, found_before) = (walks, findings.solutions)
    pace.advance(edit @crew, edit walks, plan, limit - findings.placements)
    findings.collect(walks)
    proof a_round_keeps_account(plan, before, walks, found_before, findings.solutions)
    drop_finished(edit walks)
    findings.is_complete = walks.is_empty()
    if findings.is_complete or findings.solutions.size >= wanted { break }
    if findings.placements == limit { break }
    if edit hired is some(scout) and findings.consult(edit scout, puzzle, limit) { break }
    split_some(edit walks)
  }

  proof if findings.is_complete and findings.leaps_were_safe {
    the_paths_are_all_the_solutions(plan, puzzle, findings.solutions)
  }

  findings
}

// Adds what the walks made and found in their latest round.
fn Findings.collect(edit self, walks: [Walk]) {
  claim collects(walks, old @solutions, @solutions)
  claim @leaps_were_safe == (old @leaps_were_safe and walks.all(walk => walk.leaps_were_safe))

  for walk in walks {
    @placements += walk.placements
    if walk.solution is some(layout) { @solutions.push(layout) }
  }

  @leaps_were_safe = proof_only(@leaps_were_safe and walks.all(walk => walk.leaps_were_safe))
}

// Gives a scout its share of placements, and says whether it now has enough solutions. If so, they
// replace the search's own, which may be among them. Otherwise the findings are left as they were.
fn Findings.consult(edit self, edit scout: Scout, puzzle: Puzzle, limit: Size) -> Bool {
  scout.search(puzzle, scouting_allowance(@placements, limit))
  if not scout.has_enough() { return false }
  @solutions = scout.solutions
  @placements += scout.placements
  true
}

// Returns how many placements a scout may have made in all, once the search has made so many.
fn scouting_allowance(searched: Size, limit: Size) -> Int {
  claim if searched < 1_000_000 { result == 0 }
  claim 1000 * result <= searched
  claim if searched <= limit { searched + result <= limit }

  if searched < placements_before_scouting { return 0 }
  min(searched / placements_for_each_scouted, limit - searched)
}

fn drop_finished(edit walks: List<Walk>) {
  claim leaves_all_ahead(old walks, walks)

  walks.retain(walk => not walk.is_finished())
}

// A walk that stopped early at a solution is left whole, since a rival is often close by.
fn split_some(edit walks: List<Walk>) {
  claim leaves_all_ahead(old walks, walks)

  for i in 0..walks.size {
    if walks.size == max_walks { break }
    if walks[i].solution is not none { continue }
    spec before = walks
    half = walks[i].split()
    proof a_split_leaves_all_ahead(before, i, walks[i], half)
    if not half.is_finished() { walks.push(half) }
  }
}

// Runs a round, or several after a quiet spell, and makes no more than `most` placements.
fn Pace.advance(edit self, edit crew: Crew, edit walks: List<Walk>, plan: Plan, most: Size) {
  claim have_lost_nothing(plan, old walks, walks)

  round = walks.size * @slice
  rounds = min(@quiet_rounds / quiet_rounds_for_each, most / round)
  if rounds > 1 and plan.has_surveys() {
    advance_quietly(edit crew, edit walks, plan, @slice, min(rounds, most_rounds_at_once))
  } else {
    crew.advance(edit walks, plan, min(most, round))
  }

  is_quiet = walks.size == max_walks and not walks.any(walk => has_stopped(walk))
  @quiet_rounds = if is_quiet { @quiet_rounds + 1 } else { 0 }
}

fn has_stopped(walk: Walk) -> Bool { walk.is_finished() or walk.solution is not none }

// Runs some rounds as one, but none after the first in which a walk stops.
fn advance_quietly(edit crew: Crew, edit walks: List<Walk>, plan: Plan, slice: Size, rounds: Size) {
  claim have_lost_nothing(plan, old walks, walks)

  before = copy walks
  crew.advance(edit walks, plan, rounds * slice * walks.size)
  stopped =
    walks.filter_map(walk => if has_stopped(walk) { walk.placements.ceil_div(slice) } else { none })
  if stopped.min() is some(first) and first < rounds {
    walks = before
    crew.advance(edit walks, plan, first * slice * walks.size)
  }
}
