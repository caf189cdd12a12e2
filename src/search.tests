import ./puzzle { upright }
import ./helpers { puzzle_of, random_puzzle, shuffled, symmetric_puzzle }
import ./model
import ./walk { plain_advance }

const plenty = 1_000_000_000

fn explore(
  puzzle: Puzzle,
  wanted: Size,
  limit: Size,
  slice: Size = placements_per_slice,
) -> Findings {
  var solver = Solver.new(puzzle.board)
  solver.explore(puzzle, wanted, limit, slice)
}

fn verdict_on(board_name: Str, tiles: Str) -> Verdict {
  solve(puzzle_of(board_name, tiles), plenty).verdict
}

test "turning the board isn't another solution" {
  expect verdict_on("1x1", "ABCD") is :unique(_)
  expect verdict_on("2x1", "ABCD AEFG") is :unique(_)
  expect verdict_on("2x2", "ABEF BCGH CDIJ DAKL") is :unique(_)
  expect verdict_on("triangle-2", "ABC ADE BFG CHI") is :unique(_)
  expect verdict_on("hexagon-1", "ABG BCH CDI DEJ EFK FAL") is :unique(_)
}

test "swapping identical tiles isn't another solution" {
  expect verdict_on("3x3", "AAAA ".repeat(9)) is :unique(_)
  expect verdict_on("hexagon-1", "ABC BCA CAB ABC BCA CAB") is :unique(_)
  expect verdict_on("2x2", "ABCD BCDA CDAB DABC") is :unique(_)
}

test "putting a different tile in the middle is another solution" {
  expect verdict_on("triangle-2", "AAA ABC BCA CAB") is :ambiguous(_, _)
}

test "a mirror image is another solution" {
  expect verdict_on("2x2", "ABEE BCEE CDFF DAFF") is :ambiguous(_, _)
}

test "tiles that share no color are impossible" {
  expect verdict_on("2x1", "AAAA BBBB") is :impossible
}

test "a search that's even one placement short doesn't call a set unique" {
  puzzle = puzzle_of("2x2", "ABEF BCGH CDIJ DAKL")
  needed = solve(puzzle, plenty).placements
  for limit in 0..needed {
    outcome = solve(puzzle, limit)
    expect outcome.verdict is :undecided(_) and outcome.placements == limit
  }

  expect solve(puzzle, needed).verdict is :unique(_)
}

fn unlucky_puzzle() -> Puzzle { puzzle_of("7x7", "AAAA AABB AAAB ".repeat(16) + "AAAA") }

test "an easy set is soon ambiguous, even with its tiles in an unlucky order" {
  set_time_limit(120s)
  expect solve(unlucky_puzzle(), 3_000_000).verdict is :ambiguous(_, _)
}

fn unscouted(puzzle: Puzzle, limit: Size) -> Outcome {
  var solver = Solver.new(puzzle.board)
  solver.solve(puzzle, limit)
}

test "a scout's placements are counted when it finds the solutions, and never pass the limit" {
  set_time_limit(120s)
  puzzle = unlucky_puzzle()
  var scout = Scout.new(puzzle.board, 2)
  scout.search(puzzle, plenty)

  // The search passes a million placements in its fifth round, with 1, 2, 4, 8 and then 16 walks.
  needed = 31 * placements_per_slice + scout.placements
  expect solve(puzzle, plenty).placements == needed
  short = solve(puzzle, needed - 1)
  expect short.verdict is :undecided(_) and short.placements == needed - 1
}

// The set that `design 5x5` makes.
const designed_tiles = """
  ABGD ACII ADGH AEEH AFEB AFGF AFHG AFIH AGCF AGEC AGGH AGIF BBGF
  BCBD BCEE BEEH BFEI BGDC BGDH CCFE CDEI CHDH CHED DHDI FIIH
  """

test "a unique set keeps its measure in any order, and needs no higher limit" {
  set_time_limit(120s)
  outcome = solve(shuffled(puzzle_of("5x5", designed_tiles), u32(each(1, 2))), 4_897_094)
  expect outcome.verdict is :unique(_) and outcome.placements == 4_897_094
}

test "a scout changes nothing within a million placements, nor unless it finds two solutions" {
  set_time_limit(120s)
  (puzzle, limit) = each(
    (unlucky_puzzle(), 1_000_000),
    (puzzle_of("5x5", designed_tiles), 3_000_000),
    (puzzle_of("5x5", designed_tiles.replace("ABGD", "ZZZZ")), plenty),
  )
  (scouted, plain) = (solve(puzzle, limit), unscouted(puzzle, limit))
  expect (scouted.verdict, scouted.placements) == (plain.verdict, plain.placements)
}

fn expect_same_count_as_model(puzzle: Puzzle) {
  findings = explore(puzzle, plenty, plenty)
  expect findings.is_complete
  expect findings.solutions.all(layout => puzzle.is_solved_by(layout))
  expect findings.solutions.size == model.count_solutions(puzzle.board.outline, puzzle.tiles)
}

// With so few colors, identical tiles, symmetric tiles and symmetric solutions are all common.
table Small      | board_name: Str | fewest_colors: Int {
  square         | "1x1"           | 1
  strip          | "1x3"           | 1
  four           | "2x2"           | 1
  six            | "3x2"           | 4
  nine           | "3x3"           | 7
  triangle       | "triangle-1"    | 1
  four_triangles | "triangle-2"    | 1
  nine_triangles | "triangle-3"    | 6
  hexagon        | "hexagon-1"     | 1
}

type Few = Int where 0 <= it <= 3

test "a search counts the same solutions as the model" (
  small: Small,
  extra_colors: Few,
  seed: u32,
) {
  expect_same_count_as_model(
    random_puzzle(small.board_name, small.fewest_colors + extra_colors, seed)
  )
}

test "a search agrees with the model when an edge is spoiled" (small: Small, seed: u32, edge: u8) {
  Puzzle { board, tiles } = random_puzzle(small.board_name, small.fewest_colors + 2, seed)
  var spoiled = copy tiles
  spoiled[0][Int(edge) % board.sides] = 0
  expect_same_count_as_model(Puzzle { board, tiles: spoiled })
}

test "a search agrees with the model when a turn leaves the answer as it was" (
  small: Small,
  seed: u32,
) {
  puzzle = symmetric_puzzle(small.board_name, small.fewest_colors + 3, seed)
  expect_same_count_as_model(shuffled(puzzle, seed))
}

test "a surveyed search agrees with the model when a turn leaves the answer as it was" {
  set_time_limit(120s)
  (board_name, seed) = (each("4x4", "5x3", "triangle-4", "hexagon-2"), u32(each(1..=6)))
  expect_same_count_as_model(shuffled(symmetric_puzzle(board_name, 40, seed), seed))
}

// There's a board for each copy of the loop, from two words to five.
test "a search agrees with the model on sets that take several words" {
  (board_name, colors) =
    each(("5x4", 24), ("hexagon-2", 30), ("6x6", 60), ("7x8", 120), ("9x8", 200))
  expect_same_count_as_model(random_puzzle(board_name, colors, 1))
}

test "the measure doesn't depend on the tiles' order or which way up they are" (seed: u32) {
  puzzle = random_puzzle("3x3", 6, seed)
  reordered = Puzzle { ..puzzle, tiles: puzzle.tiles.map(tile => upright(tile)).sorted() }
  expect explore(puzzle, plenty, plenty).placements == explore(reordered, plenty, plenty).placements
}

test "no two of the solutions that it counts are alike" (small: Small, seed: u32) {
  puzzle = symmetric_puzzle(small.board_name, small.fewest_colors + 2, seed)
  solutions = explore(puzzle, 20, plenty).solutions
  for i, one in solutions {
    for j, other in solutions { expect puzzle.are_alike(one, other) == (i == j) }
  }
}

type Slice = Int where 1 <= it <= 40

fn pictures(puzzle: Puzzle, findings: Findings) -> List<List<u16>> {
  findings.solutions.map(layout => puzzle.picture(layout)).sorted()
}

test "splitting the search among walks neither loses nor repeats anything" (
  small: Small,
  slice: Slice,
  seed: u32,
) {
  puzzle = random_puzzle(small.board_name, small.fewest_colors + 1, seed)
  whole = explore(puzzle, plenty, plenty, slice: plenty)
  split = explore(puzzle, plenty, plenty, slice)
  expect split.is_complete and split.placements == whole.placements
  expect pictures(puzzle, split) == pictures(puzzle, whole)
}

test "a split search of several words stops exactly at its limit" {
  puzzle = random_puzzle("6x6", 60, 1)
  needed = explore(puzzle, plenty, plenty, slice: plenty).placements
  limit = needed - each(0..20)
  findings = explore(puzzle, plenty, limit, slice: 7)
  expect findings.placements == limit and findings.is_complete == (limit == needed)
}

// This is `explore` with a round at a time, and no surveys.
fn plain_explore(puzzle: Puzzle, wanted: Size, limit: Size, slice: Size) -> Findings {
  course = Course.new(puzzle.board)
  plan = Plan.new(course, puzzle)
  var walks: List<Walk> = [Walk.new(plan)], solutions = List<Layout>(), placements = 0
  loop {
    count = walks.size
    allowance = min(limit - placements, count * slice)
    for i, edit walk in walks {
      plain_advance(edit walk, plan, (allowance + i) / count)
      placements += walk.placements
      if walk.solution is some(layout) { solutions.push(layout) }
    }

    walks.retain(walk => not walk.is_finished())
    if walks.is_empty() or solutions.size >= wanted or placements == limit {
      return Findings { solutions, placements, is_complete: walks.is_empty() }
    }

    for i in 0..walks.size {
      if walks.size == max_walks or walks[i].solution is not none { continue }
      half = walks[i].split()
      if not half.is_finished() { walks.push(half) }
    }
  }
}

fn expect_same_as_plain(puzzle: Puzzle, limit: Size, slice: Size) {
  (fast, plain) = (explore(puzzle, 2, limit, slice), plain_explore(puzzle, 2, limit, slice))
  expect fast.solutions == plain.solutions
  expect (fast.placements, fast.is_complete) == (plain.placements, plain.is_complete)
}

table Usual | board_name: Str | colors: Int {
  squares   | "4x4"           | 6
  oblong    | "5x3"           | 7
  triangles | "triangle-4"    | 9
  honeycomb | "hexagon-2"     | 12
}

test "a search finds the same solutions as the plain one, after just as many placements" (
  usual: Usual,
  extra_colors: Few,
  slice: Slice,
  shortfall: u16,
  seed: u32,
) {
  puzzle = random_puzzle(usual.board_name, usual.colors + extra_colors, seed)
  limit = 70_000 - Int(shortfall)
  expect_same_as_plain(puzzle, limit, slice)
}

test "a search matches the plain one with slices that are long enough to survey" {
  set_time_limit(120s)
  (board_name, colors) = each(("5x5", 9), ("6x4", 9), ("hexagon-2", 11), ("8x8", 18))
  (puzzle, slice) = (random_puzzle(board_name, colors, 1), each(1000, placements_per_slice))
  expect_same_as_plain(puzzle, 1_000_000, slice)
}
