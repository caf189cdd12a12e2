import ./helpers { random_puzzle }
import ./walk { Course }

fn walks_for(plan: Plan, count: Size) -> List<Walk> {
  var walks: List<Walk> = [Walk.new(plan)], surveyor: Surveyor? = none
  walks[0].advance(plan, 100, edit surveyor)
  for i in 0..count - 1 {
    half = walks[i / 2].split()
    walks.push(half)
  }

  walks
}

type Members = Int where 2 <= it <= 20
type Walks = Int where 1 <= it <= 16

// A member's surveyor learns from each walk that it serves, which mustn't show in their results.
test "a crew of any size makes just the placements that one member does" (
  members: Members,
  count: Walks,
  allowance: u16,
  seed: u32,
) {
  puzzle = random_puzzle("5x5", 7, seed)
  course = Course.new(puzzle.board)
  plan = Plan.new(course, puzzle)
  var alone = Crew.new(1), crew = Crew { surveyors: List<Surveyor?>.filled(members, none) }
  var expected = walks_for(plan, count), walks = walks_for(plan, count)
  for _ in 0..2 {
    alone.advance(edit expected, plan, allowance / 4)
    crew.advance(edit walks, plan, allowance / 4)
    expect walks.map(walk => (walk.placements, walk.solution, walk.is_finished()))
      == expected.map(walk => (walk.placements, walk.solution, walk.is_finished()))
    expect walks.sum(walk => walk.placements) <= allowance / 4
  }
}
