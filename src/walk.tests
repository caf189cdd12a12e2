import random
import ./helpers { puzzle_of, random_puzzle }

// This is `advance` without surveys.
pub fn plain_advance(edit walk: Walk, plan: Plan, allowance: Size) {
  walk.solution = none
  walk.placements = walk.step(plan, allowance)
}

// Advances and splits two walks in the same way, one of them without surveys.
fn expect_same_as_plain(puzzle: Puzzle, most: Size, seed: u32) {
  course = Course.new(puzzle.board)
  plan = Plan.new(course, puzzle)
  var rng = random.new(seed), surveyor: Surveyor? = none
  var fast = Walk.new(plan), plain = Walk.new(plan)
  for _ in 0..4 {
    allowance = rng.below(most)
    fast.advance(plan, allowance, edit surveyor)
    plain_advance(edit plain, plan, allowance)
    expect (fast.placements, fast.solution) == (plain.placements, plain.solution)
    expect fast.stack[..fast.depth] == plain.stack[..plain.depth]
    if rng.below(2) == 0 { (fast, plain) = (fast.split(), plain.split()) }
  }
}

// These have words of one to four bytes, each size of core, and runs of the longest kind.
table Sample     | board_name: Str | fewest_colors: Int {
  smallest       | "13x1"          | 2
  strip          | "1x14"          | 9
  ribbon         | "15x2"          | 10
  few_colors     | "4x4"           | 3
  small          | "4x4"           | 6
  oblong         | "5x4"           | 5
  odd            | "5x5"           | 8
  large          | "10x10"         | 22
  largest        | "16x16"         | 58
  small_triangle | "triangle-4"    | 5
  triangle       | "triangle-6"    | 15
  hexagon        | "hexagon-2"     | 7
  large_hexagon  | "hexagon-4"     | 50
}

type Few = Int where 0 <= it <= 6

test "a walk that leaps stops just where one that steps does" (
  sample: Sample,
  extra_colors: Few,
  seed: u32,
) {
  puzzle = random_puzzle(sample.board_name, sample.fewest_colors + extra_colors, seed)
  expect_same_as_plain(puzzle, 3000, seed)
}

test "long leaps do too, though their batches may run out of room" {
  set_time_limit(120s)
  sample = each(Sample.all)
  expect_same_as_plain(random_puzzle(sample.board_name, sample.fewest_colors, 1), 100_000, 1)
}

test "leaps never swap identical tiles" (seed: u32) {
  expect_same_as_plain(
    puzzle_of("4x4", "ABCD ABAB BDCE EACC ".repeat(3) + "ABCD DEED DEED FFFF"),
    3000,
    seed,
  )
}

test "nor do they when barren candidates are screened out" (seed: u32) {
  Puzzle { board, tiles } = random_puzzle(each("hexagon-2", "6x4"), 10, seed)
  expect_same_as_plain(Puzzle { board, tiles: tiles[..16] + tiles[..4] + tiles[..4] }, 3000, seed)
}
