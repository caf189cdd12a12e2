// Why a search that has no walks left has found every solution.
part of search

// Each path that has to be found has been, or is still ahead of some walk.
spec fn accounts_for_all(plan: Plan, walks: [Walk], solutions: [Layout]) -> Bool {
  every path: Path {
    if is_wanted(plan, path) {
      is_ahead_of_any(plan, walks, path) or is_among(plan, solutions, path)
    }
  }
}

spec fn is_ahead_of_any(plan: Plan, walks: [Walk], path: [Size]) -> Bool {
  opaque
  any walk in walks { walk.has_ahead(plan, path) }
}

spec fn is_among(plan: Plan, solutions: [Layout], path: [Size]) -> Bool {
  opaque
  any found in solutions { found == layout_of(plan, path) }
}

spec fn leaves_all_ahead(before: [Walk], after: [Walk]) -> Bool {
  every plan: Plan {
    every path: Path {
      if is_ahead_of_any(plan, before, path) { is_ahead_of_any(plan, after, path) }
    }
  }
}

spec fn collects(walks: [Walk], before: [Layout], after: [Layout]) -> Bool {
  before.is_prefix_of(after) and every walk in walks {
    if walk.solution is some(layout) { after.has(layout) }
  }
}

proof fn a_round_keeps_account(
  plan: Plan,
  before: [Walk],
  after: [Walk],
  found_before: [Layout],
  found: [Layout],
) {
  require have_lost_nothing(plan, before, after), collects(after, found_before, found)
  claim if after.all(walk => walk.leaps_were_safe) {
    if accounts_for_all(plan, before, found_before) { accounts_for_all(plan, after, found) }
  } else {
    plan.has_surveys()
  }

  if after.all(walk => walk.leaps_were_safe) {
    prove every path: Path {
      every i, walk in before {
        if is_wanted(plan, path) and walk.has_ahead(plan, path) {
          after[i].has_ahead(plan, path) or is_among(plan, found, path)
        }
      }
    }
  }
}

proof fn a_split_leaves_all_ahead(walks: [Walk], i: Size, kept: Walk, half: Walk) {
  require i < walks.size, is_shared_by(walks[i], kept, half)
  claim leaves_all_ahead(walks, walks.with_item_at(i, kept) + [half])
  claim if half.is_finished() { leaves_all_ahead(walks, walks.with_item_at(i, kept)) }
}

proof fn the_paths_are_all_the_solutions(plan: Plan, puzzle: Puzzle, solutions: [Layout]) {
  require is_plan_for(plan, puzzle), accounts_for_all(plan, [], solutions)
  claim has_no_others(puzzle, solutions)

  prove every layout: Layout {
    if is_solution(puzzle, layout) {
      any found in solutions { is_same_solution(puzzle, layout, found) }
    }
  } by {
    each_solution_has_a_path(plan, puzzle, layout)
  }
}
