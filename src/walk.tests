import random
import ./helpers { even_puzzle, puzzle_of, random_puzzle, shuffled, symmetric_puzzle }

// This is `advance` without surveys.
pub fn plain_advance(edit walk: Walk, plan: Plan, allowance: Size) {
  walk.solution = none
  walk.placements = walk.step(plan, allowance)
}

// Advances and splits two walks in the same way, one of them without surveys.
fn expect_same_as_plain(puzzle: Puzzle, most: Size, seed: u32) {
  course = Course.new(puzzle.board)
  plan = Plan.new(course, puzzle)
  var rng = random.new(seed), surveyor: Surveyor? = none
  var fast = Walk.new(plan), plain = Walk.new(plan)
  for _ in 0..4 {
    allowance = rng.below(most)
    fast.advance(plan, allowance, edit surveyor)
    plain_advance(edit plain, plan, allowance)
    expect (fast.placements, fast.solution) == (plain.placements, plain.solution)
    expect fast.stack[..fast.depth] == plain.stack[..plain.depth]
    if rng.below(2) == 0 { (fast, plain) = (fast.split(), plain.split()) }
  }
}

// These have words of one to four bytes, each size of core, and runs of the longest kind.
table Sample     | board_name: Str | fewest_colors: Int {
  smallest       | "13x1"          | 2
  strip          | "1x14"          | 9
  ribbon         | "15x2"          | 10
  few_colors     | "4x4"           | 3
  small          | "4x4"           | 6
  oblong         | "5x4"           | 5
  odd            | "5x5"           | 8
  large          | "10x10"         | 22
  largest        | "16x16"         | 58
  small_triangle | "triangle-4"    | 5
  triangle       | "triangle-6"    | 15
  hexagon        | "hexagon-2"     | 7
  large_hexagon  | "hexagon-4"     | 50
}

type Few = Int where 0 <= it <= 6

test "a walk that leaps stops just where one that steps does" (
  sample: Sample,
  extra_colors: Few,
  seed: u32,
) {
  puzzle = random_puzzle(sample.board_name, sample.fewest_colors + extra_colors, seed)
  expect_same_as_plain(puzzle, 3000, seed)
}

test "long leaps match steps, though their batches may run out of room" {
  set_time_limit(120s)
  sample = each(Sample.all)
  expect_same_as_plain(random_puzzle(sample.board_name, sample.fewest_colors, 1), 100_000, 1)
}

test "leaps never swap identical tiles" (seed: u32) {
  expect_same_as_plain(
    puzzle_of("4x4", "ABCD ABAB BDCE EACC ".repeat(3) + "ABCD DEED DEED FFFF"),
    3000,
    seed,
  )
}

test "leaps never swap identical tiles when barren candidates are screened out" (seed: u32) {
  Puzzle { board, tiles } = random_puzzle(each("hexagon-2", "6x4"), 10, seed)
  expect_same_as_plain(Puzzle { board, tiles: tiles[..16] + tiles[..4] + tiles[..4] }, 3000, seed)
}

fn has_surveys(puzzle: Puzzle) -> Bool {
  course = Course.new(puzzle.board)
  Plan.new(course, puzzle).has_surveys()
}

// Shuffled tiles keep a walk near the middle of the board, and those in order take it to the rim.
fn expect_same_in_any_order(puzzle: Puzzle, most: Size, seed: u32) {
  expect_same_as_plain(puzzle, most, seed)
  expect_same_as_plain(shuffled(puzzle, seed), most, seed)
}

table Limit        | board_name: Str | colors: Int | is_surveyed: Bool {
  too_few_tiles    | "4x3"           | 5           | false
  fewest_tiles     | "13x1"          | 5           | true
  most_tiles       | "16x16"         | 40          | true
  longest_strip    | "256x1"         | 52          | true
  most_triangles   | "triangle-16"   | 30          | true
  too_many_tiles   | "257x1"         | 52          | false
  most_colors      | "12x12"         | 64          | true
  most_of_both     | "16x16"         | 64          | true
  colorful_hexagon | "hexagon-6"     | 64          | true
  too_many_colors  | "12x12"         | 65          | false
}

test "leaps match steps on each side of the limits on tiles and colors" {
  set_time_limit(120s)
  (limit, seed) = (each(Limit.all), u32(each(1..=4)))
  puzzle = even_puzzle(limit.board_name, limit.colors, seed)
  expect has_surveys(puzzle) == limit.is_surveyed
  expect_same_in_any_order(puzzle, 5000, seed)
}

// Gives a new color to some edges of the tiles, but to no two opposite ones and to at most two of
// any tile, so that each makes a piece of its own.
fn with_common_color(puzzle: Puzzle, color: u16, edges: Int) -> Puzzle {
  var tiles = copy puzzle.tiles
  for edge in 0..edges { tiles[tiles.size - 1 - edge / 2][edge % 2] = color }
  Puzzle { ..puzzle, tiles }
}

test "leaps match steps with a color that fills or overflows each size of word" {
  set_time_limit(120s)
  (edges, seed) = (each(8, 9, 16, 17, 24, 25, 32, 33), u32(each(1..=4)))
  puzzle = with_common_color(even_puzzle(each("5x5", "hexagon-2"), 15, seed), 15, edges)
  course = Course.new(puzzle.board)
  expect Plan.new(course, puzzle).atlas.map(atlas => atlas.lookups.tiles.size)
    == if edges <= 32 { edges } else { none }
  expect_same_in_any_order(puzzle, 3000, seed)
}

test "leaps match steps when a turn of the board leaves the answer as it was" (
  sample: Sample,
  seed: u32,
) {
  puzzle = symmetric_puzzle(sample.board_name, sample.fewest_colors + 6, seed)
  expect_same_in_any_order(puzzle, 3000, seed)
}

test "leaps match steps near the answer, where the designer's searches begin" (
  sample: Sample,
  extra_colors: Few,
  seed: u32,
) {
  puzzle = even_puzzle(sample.board_name, sample.fewest_colors + extra_colors, seed)
  expect_same_as_plain(puzzle, 3000, seed)
}
