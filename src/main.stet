// edgematch design BOARD
// edgematch solve [FILE]
// edgematch hints [FILE]
import cli
import io
import system
import ./board { Board }
import ./designer { Work }
import ./failure { Failure }
import ./hints { Card, are_hints }
import ./notation
import ./outline { Outline }
import ./printing { PrintJob }
import ./printout { Style, TileSize }
import ./puzzle { Layout, Puzzle, is_boxed }
import ./recolor { Recolor, keeps_colors_apart }
import ./report
import ./search { Outcome, is_only_solution }

// Designs sets of edge-matching tiles that fit together in just one way.
type Command =
  | design(board: Text, DesignOptions)  // make a set for a board like 5x4, triangle-4 or hexagon-2
  | solve(file: cli.File?, SolveOptions)  // say whether a set is unique, and show its answer
  | hints(file: cli.File?, HintsOptions)  // make cards that show a few of a set's tiles in place

data DesignOptions {
  colors: ColorCount?,      // use exactly N colors, which may be harder than the default
  effort: Millions = 1000,  // try about N million placements; more may not give a harder set
  seed: u64 = 1,            // another seed gives another set
  print: cli.File?,         // save the tiles and the answer as an HTML file to print
  style: StyleOptions,
}

data SolveOptions {
  effort: Millions?,  // give up after N million placements
  print: cli.File?,   // save a unique set's tiles and answer as an HTML file to print
  style: StyleOptions,
}

data HintsOptions {
  tries: Text = "3000,300,30",  // the most tries that each card may take
  keep: Text?,  // the tiles that are clues on every card, as in 4,17
  effort: Millions?,  // give up after N million placements
  print: cli.File?,  // save a unique set's tiles, cards and answer as an HTML file to print
  style: StyleOptions,
}

// Each command declares --print for itself, since its help says what that command saves.
data StyleOptions {
  tile_size: TileSize = 40,  // the length of a printed tile's edge
  recolor: Text?,            // draw some colors as others in the printout, as in H=R,K=M
}

Command is cli.Cli
HintsOptions is cli.Cli { tries as "--tries LIST", keep as "--keep LIST" }
StyleOptions is cli.Cli { tile_size as "--tile-size MM", recolor as "--recolor LIST" }

type ColorCount = Int where 2 <= it

const million = 1_000_000

// A search counts its placements in a Size, and would take years to fill one.
const countless = 1 << 56
type Millions = Int where 1 <= it <= countless / million

// What a design promises: its set is written out as it was designed.
claim before notation.write(puzzle) {
  any designer.design(_, _, _, _) returned some(made) { identical(made.puzzle, puzzle) }
}

// That set has just one solution. Surveys aren't proved to keep every solution, so this claim fails
// if the last search can use them.
claim before notation.write(puzzle) {
  any answer: Layout { is_only_solution(puzzle, answer) }
}

// What a report promises: the verdict and the measure of a search of those very tiles.
claim before report.text(puzzle, outcome) {
  any search.Solver.solve(_, searched, _) returned found {
    identical(searched, puzzle)
      and found.verdict == outcome.verdict
      and found.placements == outcome.placements
  }
}

// A list of cards has those too, and its cards are hints for the answer that the search found.
claim before report.cards_text(puzzle, outcome, cards) {
  any search.Solver.solve(_, searched, _) returned found {
    identical(searched, puzzle)
      and found.verdict == outcome.verdict
      and found.placements == outcome.placements
      and found.verdict is :unique(answer)
      and are_hints(cards, puzzle, answer)
  }
}

// What a printout promises: its tiles are ones that a search called unique, and it has the answer
// and the measure of that search.
claim before printout.document(shown, _) {
  any search.Solver.solve(_, searched, _) returned found {
    identical(searched, shown.puzzle)
      and found.verdict == :unique(shown.answer)
      and found.placements == shown.measure
  }
}

// The printed tiles have just one solution, with nothing assumed of surveys.
claim before printout.document(shown, _) { is_only_solution(shown.puzzle, shown.answer) }

// They're boxed, so their numbers and which way up they are say nothing of the answer.
claim before printout.document(shown, _) { is_boxed(shown.puzzle.tiles) }

// The printed cards are hints for the printed tiles and the printed answer.
claim before printout.document(shown, _) { are_hints(shown.cards, shown.puzzle, shown.answer) }

// No two of the set's colors are drawn as one.
claim before printout.document(shown, style) {
  keeps_colors_apart(style.recolor, shown.puzzle.tiles)
}

// However they're recolored, the tiles as drawn have one solution, and the cards lead to it.
claim before printout.document(shown, style) {
  is_only_solution(style.recolor.puzzle(shown.puzzle), shown.answer)
    and are_hints(shown.cards, style.recolor.puzzle(shown.puzzle), shown.answer)
}

// Only an empty file or a printout is replaced, and there's no other way to change a file.
claim before io.save(path, _) { last printing.check_may_replace(path) returned _ }
claim never uses files except [files.read, io.save]

fn run_design(board_name: Str, options: DesignOptions) -> u8 {
  print_job = parse_print_job(options.print?.path(), options.style)
  board = Board.new(Outline.parse(board_name) catch e { fail Failure.bad_input("{e}") })
  if options.colors is some(count) and count > board.edge_count() {
    fail Failure.bad_input("--colors must be at most {board.edge_count()} on this board")
  }

  if print_job is some(job) { printing.check_may_replace(job.path) }

  start = Clock.monotonic()
  made = designer.design(board, options.colors, options.effort * million, options.seed) else {
    remedy = if options.colors is none { "more --effort" } else { "more --colors or --effort" }
    fail Failure.gave_up("no set was shown to be unique, so try {remedy}")
  }

  // The report goes in comments, so that `solve` can read the whole output.
  outcome = Outcome { verdict: :unique(made.answer), placements: made.measure }
  comments = report.text(made.puzzle, outcome).lines().map(line => "{"# {line}".trim_end()}\n")
  print(notation.write(made.puzzle) + "\n" + comments.join(""))
  io.print_error(work_text(made.work, Clock.monotonic() - start))

  // This comes last, so that a printout that's refused or can't be saved doesn't lose the design.
  if print_job is some(job) { job.save_design(made) }
  0
}

fn work_text(work: Work, elapsed: Duration) -> Text {
  placements = work.placements.with_noun("placement")
  edges = work.repainted_edges.with_noun("edge")
  "Tried {placements} and recolored {edges} in {elapsed.float_seconds().to_fixed(1)} s."
}

fn read_set(file: cli.File?) -> Puzzle {
  input = io.reader_or_stdin(file?.path()).read_all() catch e { fail Failure.bad_input("{e}") }
  notation.parse(input.utf8_lossy()) catch e { fail Failure.bad_input("{e}") }
}

fn placement_limit(effort: Millions?) -> Size {
  effort.map(millions => millions * million) else countless
}

fn run_solve(file: cli.File?, options: SolveOptions) -> u8 {
  print_job = parse_print_job(options.print?.path(), options.style)
  solve_and_show(read_set(file), options.effort, print_job, card_request: none)
}

fn run_hints(file: cli.File?, options: HintsOptions) -> u8 {
  limits = parse_list("--tries", options.tries, hints.max_tries)
  print_job = parse_print_job(options.print?.path(), options.style)
  puzzle = read_set(file)
  if puzzle.tiles.size > hints.max_tiles {
    fail Failure.bad_input("a set can have at most {hints.max_tiles} tiles for hints")
  }

  numbers: List<Int> = if options.keep is some(list) {
    parse_list("--keep", list, puzzle.tiles.size)
  } else {
    []
  }

  card_request = CardRequest { limits, kept: numbers.map(number => number - 1) }
  solve_and_show(puzzle, options.effort, print_job, card_request)
}

// The limits on the cards' tries, and the tiles that are clues on all of them.
data CardRequest { limits: List<Int>, kept: List<Int> }

// If cards are asked for and the set is unique, the report has those in place of the answer.
fn solve_and_show(
  puzzle: Puzzle,
  effort: Millions?,
  print_job: PrintJob?,
  card_request: CardRequest?,
) -> u8 {
  if print_job is some(job) { job.check(puzzle) }

  outcome = search.solve(puzzle, placement_limit(effort))
  var cards = List<Card>()
  if card_request is some(request) and outcome.verdict is :unique(answer) {
    cards = hints.cards(puzzle, answer, request.limits, request.kept)
    print(report.cards_text(puzzle, outcome, cards))
  } else {
    print(report.text(puzzle, outcome))
  }

  if outcome.verdict is not :unique(_) { return 1 }
  if print_job is some(job) { job.save_boxed(puzzle, outcome.placements, cards) }
  0
}

fn parse_list(option: Str, list: Str, most: Int) -> List<Int> {
  list.split(',').map(digits => {
    if digits.parse_digits(10) is some(number) and 1 <= number <= most { return Int(number) }
    fail Failure.bad_input("{option} takes numbers from 1 to {most}, with commas between")
  })
}

// A bad --recolor list is refused even without --print.
fn parse_print_job(path: Path?, options: StyleOptions) -> PrintJob? {
  style = Style { tile_size: options.tile_size, recolor: parse_recolor(options.recolor) }
  PrintJob { path: try path, style }
}

fn parse_recolor(option: Text?) -> Recolor {
  list = option else return Recolor {}
  Recolor.parse(list) catch e { fail Failure.bad_input("--recolor: {e}") }
}

fn print(text: Str) {
  io.with_stdout(add => add(text)) catch e {
    fail Failure.write_failed("the output is incomplete: {e.text()}")
  }
}

// Prints the message on standard error, with any control characters escaped, and returns the code.
fn report_error(exit_code: u8, message: Str) -> u8 {
  io.report(exit_code, "edgematch: {system.unquoted_line(message)}")
}

fn run(command: Command) -> u8 {
  {
    match command {
      :design(board, options) => run_design(board, options)
      :solve(file, options) => run_solve(file, options)
      :hints(file, options) => run_hints(file, options)
    }
  } catch failure {
    match failure {
      :gave_up(message) => report_error(1, message)
      :bad_input(message) => report_error(2, message)
      :write_failed(message) => report_error(3, message)
    }
  }
}

fn Command.printout_file(self) -> cli.File? {
  match self {
    :design(_, options) => options.print
    :solve(_, options) => options.print
    :hints(_, options) => options.print
  }
}

fn main() -> u8 {
  command = cli.read<Command>("edgematch", reject_repeats: true) catch e { return cli.report(e) }
  exit_code = run(command)

  // An earlier printout may still be in the file, and mustn't pass for a new one.
  if exit_code == 1 and command.printout_file() is some(out) {
    return report_error(1, "nothing was saved to {out.text()}")
  }

  exit_code
}
