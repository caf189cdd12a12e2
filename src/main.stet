// edgematch design BOARD
// edgematch solve [FILE]
// edgematch hints [FILE]
import cli
import io
import system
import ./board { Board }
import ./designer { Work }
import ./hints { Card, are_hints }
import ./notation { color_name }
import ./outline { Outline }
import ./printout { TileSize }
import ./puzzle { Layout, Placement, Puzzle, is_boxed }
import ./recolor { Recolor, keeps_colors_apart, recoloring_keeps_the_puzzle }
import ./report { counted }
import ./search { Outcome, is_only_solution }

// Designs sets of edge-matching tiles that fit together in just one way.
type Command =
  | design(board: Text, DesignOptions)  // make a set for a board like 5x4, triangle-4 or hexagon-2
  | solve(file: cli.File?, SolveOptions)  // say whether a set is unique, and show its answer
  | hints(file: cli.File?, HintsOptions)  // make cards that show a few of a set's tiles in place

data DesignOptions {
  colors: ColorCount?,  // use exactly N colors, which may be harder than the default
  effort: Millions = 1000,  // try about N million placements; more may not give a harder set
  seed: u64 = 1,  // another seed gives another set
  print: cli.File?,  // save the tiles and the answer as an HTML file to print
  tile_size: TileSize = default_tile_size,  // the length of a printed tile's edge
  recolor: Text?,  // draw some colors as others in the printout, as in H=R,K=M
}

data SolveOptions {
  effort: Millions?,  // give up after N million placements
  print: cli.File?,  // save a unique set's tiles and answer as an HTML file to print
  tile_size: TileSize = default_tile_size,  // the length of a printed tile's edge
  recolor: Text?,  // draw some colors as others in the printout, as in H=R,K=M
}

data HintsOptions {
  tries: Text = "3000,300,30",  // the most tries that each card may take
  keep: Text?,  // the tiles that are clues on every card, as in 4,17
  effort: Millions?,  // give up after N million placements
  print: cli.File?,  // save a unique set's tiles, cards and answer as an HTML file to print
  tile_size: TileSize = default_tile_size,  // the length of a printed tile's edge
  recolor: Text?,  // draw some colors as others in the printout, as in H=R,K=M
}

Command is cli.Cli
DesignOptions is cli.Cli { tile_size as "--tile-size MM", recolor as "--recolor LIST" }
SolveOptions is cli.Cli { tile_size as "--tile-size MM", recolor as "--recolor LIST" }

HintsOptions is cli.Cli {
  tries as "--tries LIST",
  keep as "--keep LIST",
  tile_size as "--tile-size MM",
  recolor as "--recolor LIST"
}

type ColorCount = Int where 2 <= it

const default_tile_size = 40
const million = 1_000_000

// A search counts its placements in a Size, and would take years to fill one.
const countless = 1 << 56
type Millions = Int where 1 <= it <= countless / million

// The ways that a run can fail. Each one holds the message for the user.
type Failure = gave_up(Text) | bad_input(Text) | write_failed(Text)

// A set is only written out as it was designed.
claim before notation.write(puzzle) {
  any designer.design(_, _, _, _) returned some(made) { identical(made.puzzle, puzzle) }
}

// A report gives the verdict and the measure of a search of those very tiles.
claim before report.text(puzzle, outcome) {
  any search.Solver.solve(_, searched, _) returned found {
    identical(searched, puzzle)
      and found.verdict == outcome.verdict
      and found.placements == outcome.placements
  }
}

// So does a list of cards, and those are hints for the answer that the search found.
claim before report.cards_text(puzzle, outcome, cards) {
  any search.Solver.solve(_, searched, _) returned found {
    identical(searched, puzzle)
      and found.verdict == outcome.verdict
      and found.placements == outcome.placements
      and found.verdict is :unique(answer)
      and are_hints(cards, puzzle, answer)
  }
}

// Printed cards are hints for the printed tiles and the printed answer.
claim before printout.document(puzzle, answer, _, _, cards, _) { are_hints(cards, puzzle, answer) }

// A printout is only made of tiles that a search called unique, with the answer that it found.
claim before printout.document(puzzle, answer, measure, _, _, _) {
  any search.Solver.solve(_, searched, _) returned found {
    identical(searched, puzzle) and found.verdict == :unique(answer) and found.placements == measure
  }
}

// Every set that's designed or printed has just one solution. Surveys aren't proved to keep every
// solution, so these claims fail if either last search can use them.
claim before notation.write(puzzle) {
  any answer: Layout { is_only_solution(puzzle, answer) }
}

claim before printout.document(puzzle, answer, _, _, _, _) { is_only_solution(puzzle, answer) }

// However they're recolored, the tiles as they're drawn have one solution, and the cards lead to
// it.
claim before printout.document(puzzle, answer, _, _, cards, recolor) {
  is_only_solution(recolor.puzzle(puzzle), answer)
    and are_hints(cards, recolor.puzzle(puzzle), answer)
}

// No two of a set's colors are drawn as one.
claim before printout.document(puzzle, _, _, _, _, recolor) {
  keeps_colors_apart(recolor, puzzle.tiles)
}

// Printed tiles are boxed, so their numbers and which way up they are say nothing of the answer.
claim before printout.document(puzzle, _, _, _, _, _) { is_boxed(puzzle.tiles) }

// Only an empty file or a printout is replaced, and there's no other way to change a file.
claim before io.save(path, _) { last check_may_replace(path) returned _ }
claim never uses files except [files.read, io.save]

fn run_design(board_name: Str, options: DesignOptions) -> u8 {
  recolor = parse_recolor(options.recolor)
  board = Board.new(Outline.parse(board_name) catch e { fail Failure.bad_input("{e}") })
  if options.colors is some(count) and count > board.edge_count() {
    fail Failure.bad_input("--colors must be at most {board.edge_count()} on this board")
  }

  if options.print is some(out) { check_may_replace(out.path()) }

  start = Clock.monotonic()
  made = designer.design(board, options.colors, options.effort * million, options.seed) else {
    remedy = if options.colors is none { "more --effort" } else { "more --colors or --effort" }
    fail Failure.gave_up("no set was shown to be unique, so try {remedy}")
  }

  // The report goes in comments, so that `solve` can read the whole output.
  outcome = Outcome { verdict: :unique(made.answer), placements: made.measure }
  comments = report.text(made.puzzle, outcome).lines().map(line => "{"# {line}".trim_end()}\n")
  print(notation.write(made.puzzle) + "\n" + comments.join(""))
  io.print_error(work_text(made.work, Clock.monotonic() - start))

  // This comes last, so that a printout that's refused or can't be saved doesn't lose the design.
  if options.print is some(out) {
    check_keeps_colors_apart(recolor, made.puzzle)
    save_printout(
      out.path(),
      made.puzzle,
      made.answer,
      made.measure,
      options.tile_size,
      recolor,
      cards: [],
    )
  }

  0
}

fn work_text(work: Work, elapsed: Duration) -> Text {
  placements = counted(work.placements, "placement")
  recolorings = counted(work.recolorings, "edge")
  "Tried {placements} and recolored {recolorings} in {elapsed.float_seconds().to_fixed(1)} s."
}

fn read_set(file: cli.File?) -> Puzzle {
  input = io.reader_or_stdin(file?.path()).read_all() catch e { fail Failure.bad_input("{e}") }
  notation.parse(input.utf8_lossy()) catch e { fail Failure.bad_input("{e}") }
}

fn placement_limit(effort: Millions?) -> Size {
  effort.map(millions => millions * million) else countless
}

fn run_solve(file: cli.File?, options: SolveOptions) -> u8 {
  recolor = parse_recolor(options.recolor)
  puzzle = read_set(file)
  if options.print is some(out) {
    check_may_replace(out.path())
    check_keeps_colors_apart(recolor, puzzle)
  }

  outcome = search.solve(puzzle, placement_limit(options.effort))
  print(report.text(puzzle, outcome))
  if outcome.verdict is not :unique(_) { return 1 }
  if options.print is some(out) {
    save_boxed(out.path(), puzzle, outcome.placements, options.tile_size, recolor, cards: [])
  }

  0
}

fn run_hints(file: cli.File?, options: HintsOptions) -> u8 {
  limits = parse_list("--tries", options.tries, hints.max_tries)
  recolor = parse_recolor(options.recolor)
  puzzle = read_set(file)
  if puzzle.tiles.size > hints.max_tiles {
    fail Failure.bad_input("a set can have at most {hints.max_tiles} tiles for hints")
  }

  numbers: List<Int> = if options.keep is some(list) {
    parse_list("--keep", list, puzzle.tiles.size)
  } else {
    []
  }

  if options.print is some(out) {
    check_may_replace(out.path())
    check_keeps_colors_apart(recolor, puzzle)
  }

  outcome = search.solve(puzzle, placement_limit(options.effort))
  :unique(answer) = outcome.verdict else {
    print(report.text(puzzle, outcome))
    return 1
  }

  cards = hints.cards(puzzle, answer, limits, kept: numbers.map(number => number - 1))
  print(report.cards_text(puzzle, outcome, cards))
  if options.print is some(out) {
    save_boxed(out.path(), puzzle, outcome.placements, options.tile_size, recolor, cards)
  }

  0
}

fn parse_list(option: Str, list: Str, most: Int) -> List<Int> {
  list.split(',').map(digits => {
    if digits.parse_digits(10) is some(number) and 1 <= number <= most { return Int(number) }
    fail Failure.bad_input("{option} takes numbers from 1 to {most}, with commas between")
  })
}

fn parse_recolor(option: Text?) -> Recolor {
  list = option else return Recolor {}
  Recolor.parse(list) catch e { fail Failure.bad_input("--recolor: {e}") }
}

// If two colors were drawn as one, the printed tiles could fit in ways that weren't searched.
fn check_keeps_colors_apart(recolor: Recolor, puzzle: Puzzle) {
  claim succeeds == keeps_colors_apart(recolor, puzzle.tiles)

  (one, other) = recolor.find_merged(puzzle) else return
  merge = "both {color_name(one)} and {color_name(other)} as {color_name(recolor.color(one))}"
  fail Failure.bad_input("--recolor would draw {merge}, so the box could have other solutions")
}

// As in a design, the verdict that counts is on the very tiles that are printed.
fn save_boxed(
  path: Path,
  puzzle: Puzzle,
  measure: Size,
  size: TileSize,
  recolor: Recolor,
  cards: [Card],
) {
  box = puzzle.boxed()
  answer = search.confirm(box, measure)
  renumbered = cards.map(card => hints.renumbered(card, puzzle, box, answer))
  save_printout(path, box, answer, measure, size, recolor, renumbered)
  if box.tiles != puzzle.tiles {
    io.print_error("The printed tiles are sorted and renumbered, so go by the printed answer.")
  }
}

fn save_printout(
  path: Path,
  puzzle: Puzzle,
  answer: [Placement],
  measure: Size,
  size: TileSize,
  recolor: Recolor,
  cards: [Card],
) {
  proof recoloring_keeps_the_puzzle(recolor.puzzle(puzzle), puzzle, recolor, answer, cards)
  document = printout.document(puzzle, answer, measure, size, cards, recolor)

  // This was checked before the search too, but the output may have been redirected to this file.
  check_may_replace(path)
  io.save(path, document.text()) catch e { fail Failure.write_failed("{e}") }
}

// This goes by what's in the file, since a set that comes by standard input has no name.
fn check_may_replace(path: Path) {
  // It only passes if there's no file to lose, or that's empty or begins as a printout does.
  claim never uses files except [files.read]
  claim every held: List<u8> {
    if succeeds and io.holds(path.display(), held) {
      (any io.stat(at) returned found { at == path and found?.kind is not some(:file) })
        or held.is_empty()
        or held.starts_with("<!doctype html>\n<meta charset=\"utf-8\">\n")
    }
  }

  expected = printout.first_lines.bytes
  may_replace = {
    if io.stat(path)?.kind is not some(:file) { return }
    file = io.open(path)
    file.size() == 0 or (file.read_exact(0, expected.size) is some(start) and start == expected)
  } catch e {
    fail Failure.write_failed("{e}")
  }

  if not may_replace {
    fail Failure.bad_input("--print would overwrite {path.display()}, which isn't a printout")
  }
}

fn print(text: Str) {
  io.with_stdout(add => add(text)) catch e {
    fail Failure.write_failed("the output is incomplete: {e.text()}")
  }
}

// Prints the message on standard error, with any control characters escaped, and returns the code.
fn report_error(exit_code: u8, message: Str) -> u8 {
  io.report(exit_code, "edgematch: {system.unquoted_line(message)}")
}

fn run(command: Command) -> u8 {
  {
    match command {
      :design(board, options) => run_design(board, options)
      :solve(file, options) => run_solve(file, options)
      :hints(file, options) => run_hints(file, options)
    }
  } catch failure {
    match failure {
      :gave_up(message) => report_error(1, message)
      :bad_input(message) => report_error(2, message)
      :write_failed(message) => report_error(3, message)
    }
  }
}

fn Command.printout_file(self) -> cli.File? {
  match self {
    :design(_, options) => options.print
    :solve(_, options) => options.print
    :hints(_, options) => options.print
  }
}

fn main() -> u8 {
  command = cli.read<Command>("edgematch", reject_repeats: true) catch e { return cli.report(e) }
  exit_code = run(command)

  // An earlier printout may still be in the file, and mustn't pass for a new one.
  if exit_code == 1 and command.printout_file() is some(out) {
    return report_error(1, "nothing was saved to {out.text()}")
  }

  exit_code
}
