// Saves a printout, unless that would replace some other file or draw two colors as one.
import io
import ./designer { Design }
import ./failure { Failure }
import ./hints { Card }
import ./notation { color_name }
import ./printout { Contents, Style }
import ./puzzle { Puzzle }
import ./recolor { Recolor, keeps_colors_apart, recoloring_keeps_the_puzzle }
import ./search

// What the user asked for with --print and the options that go with it.
pub data PrintJob { path: Path, style: Style }

// Refuses a job that's bound to be refused later, so that nobody waits for a search in vain.
pub fn PrintJob.check(self, puzzle: Puzzle) {
  check_may_replace(@path)
  check_keeps_colors_apart(@style.recolor, puzzle)
}

// A design is already boxed, and has had its last search.
pub fn PrintJob.save_design(self, made: Design) {
  check_keeps_colors_apart(@style.recolor, made.puzzle)
  @save(Contents { puzzle: made.puzzle, answer: made.answer, measure: made.measure })
}

// Saves a unique set that has passed `check`. As in a design, the verdict that counts is on the
// very tiles that are printed.
pub fn PrintJob.save_boxed(self, puzzle: Puzzle, measure: Size, cards: [Card]) {
  box = puzzle.boxed()
  answer = search.confirm(box, measure)
  renumbered = cards.map(card => hints.renumbered(card, puzzle, box, answer))
  @save(Contents { puzzle: box, answer, measure, cards: renumbered })
  if box.tiles != puzzle.tiles {
    io.print_error("The printed tiles are sorted and renumbered, so go by the printed answer.")
  }
}

fn PrintJob.save(self, contents: Contents) {
  spec (puzzle, recolor) = (contents.puzzle, @style.recolor)
  proof recoloring_keeps_the_puzzle(
    recolor.puzzle(puzzle),
    puzzle,
    recolor,
    contents.answer,
    contents.cards,
  )
  document = printout.document(contents, @style)

  // This was checked before the search too, but the output may have been redirected to this file.
  check_may_replace(@path)
  io.save(@path, document.text()) catch e { fail Failure.write_failed("{e}") }
}

// If two colors were drawn as one, the printed tiles could fit in ways that weren't searched.
fn check_keeps_colors_apart(recolor: Recolor, puzzle: Puzzle) {
  claim succeeds == keeps_colors_apart(recolor, puzzle.tiles)

  (one, other) = recolor.find_merged(puzzle) else return
  merge = "both {color_name(one)} and {color_name(other)} as {color_name(recolor.color(one))}"
  fail Failure.bad_input("--recolor would draw {merge}, so the box could have other solutions")
}

// This goes by what's in the file, since a set that comes by standard input has no name.
pub fn check_may_replace(path: Path) {
  // It only passes if there's no file to lose, or that's empty or begins as a printout does.
  claim never uses files except [files.read]
  claim every held: List<u8> {
    if succeeds and io.holds(path.display(), held) {
      (any io.stat(at) returned found { at == path and found?.kind is not some(:file) })
        or held.is_empty()
        or held.starts_with("<!doctype html>\n<meta charset=\"utf-8\">\n")
    }
  }

  expected = printout.first_lines.text().bytes
  may_replace = {
    if io.stat(path)?.kind is not some(:file) { return }
    file = io.open(path)
    file.size() == 0 or (file.read_exact(0, expected.size) is some(start) and start == expected)
  } catch e {
    fail Failure.write_failed("{e}")
  }

  if not may_replace {
    fail Failure.bad_input("--print would overwrite {path.display()}, which isn't a printout")
  }
}
