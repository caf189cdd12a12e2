// These tests run the real main on a simulated machine.
import server/scenarios { CommandResult, read_file, run_command, start_command, write_file }
import ./helpers

const ring = "board 2x2\nA B E F\nB C G H\nC D I J\nD A K L\n"

fn with_tool(scene: fn()) {
  scenarios.run(main, autostart: false, files: [("ring", ring)], scene)
}

fn refusal(exit_code: u8, message: Str) -> CommandResult {
  CommandResult { exit_code, stderr: "edgematch: {message}\n" }
}

// The four spaces take 16, 8, 4 and 4 placements.
test "solve shows a unique set's answer and measure" with scenarios {
  expected = """
    4 tiles in 12 colors, for a 2x2 board.
    Unique: a complete search of 32 placements found one solution.

    The answer, with each tile's colors clockwise from its top left corner:
      1(F A B E)  4(K L D A)
      2(B C G H)  3(D I J C)

    """
  with_tool(() => expect run_command("solve ring") == CommandResult { stdout: expected })
}

test "solve centers the rows of a board of triangles" with scenarios {
  with_tool(() => {
    result = run_command("solve", input: "board triangle-2\nA B C\nA D E\nB F G\nC H I")
    expect result.stdout.lines()[4..] == ["            2(D E A)", "  4(I C H)  1(A B C)  3(B F G)"]
  })
}

test "solve exits with 1 for a set that isn't unique" with scenarios {
  with_tool(() => {
    two = run_command("solve", input: "board 2x1\nA B C D\nA B E F")
    expect two.exit_code == 1 and two.stdout.contains("\nAmbiguous: two solutions were found")
    expect two.stdout.contains("\nOne solution, with") and two.stdout.contains("\nAnother, with")

    stdout = """
      2 tiles in 2 colors, for a 2x1 board.
      Impossible: a complete search of 2 placements found no solution.

      """
    expect run_command("solve", input: "board 2x1\nA A A A\nB B B B")
      == CommandResult { exit_code: 1, stdout }
  })
}

test "solve says when it gave up" with scenarios {
  with_tool(() => {
    input = notation.write(helpers.random_puzzle("8x8", 12, 1))
    result = run_command("solve --effort 1", input: input)
    expect result.exit_code == 1
    expect result.stdout.lines()[1]
      == "Undecided: the search was stopped after 1,000,000 placements."
  })
}

test "solve reads a design, and reports what the design did" with scenarios {
  with_tool(() => {
    made = run_command("design {each("3x2", "triangle-3", "hexagon-1")} --effort 1")
    expect made.exit_code == 0 and made.stderr.starts_with("Tried ")
    solved = run_command("solve", input: made.stdout)
    expect solved.exit_code == 0
    comments = made.stdout.lines().filter_map(line => line.strip_prefix("#"))
    expect comments.map(line => line.trim_prefix(" ")) == solved.stdout.lines()
  })
}

test "design follows its options" with scenarios {
  with_tool(() => {
    made = run_command("design 3x2 --effort 1 --colors 9").stdout
    expect made.contains("\n# 6 tiles in 9 colors, for a 3x2 board.\n")
    expect run_command("design 3x2 --effort 1 --colors 9 --seed 2").stdout != made
  })
}

test "design prints no set unless it's unique" with scenarios {
  with_tool(() => {
    expect run_command("design 3x3 --colors 2 --effort 1")
      == refusal(1, "no set was shown to be unique, so try more --colors or --effort")
  })
}

test "bad input exits with 2" with scenarios {
  with_tool(() => {
    expect run_command("design 65x64") == refusal(2, "a board can have at most 4096 tiles")
    expect run_command("design 2x2 --colors 13")
      == refusal(2, "--colors must be at most 12 on this board")
    expect run_command("design 2x2 --colors 1")
      == refusal(2, "--colors must be at least 2 (see --help)")
    expect run_command("design 2x2 --effort 0").exit_code == 2
    expect run_command("solve x") == refusal(2, "\"x\": no such file or folder")
    expect run_command("solve", input: "board 1x1\nA B C d")
      == refusal(2, "line 2: a color is one to three capital letters")
  })
}

test "an option that's given twice is refused, even with the same value" with scenarios {
  (command, its_own) = each(
    ("design 2x2", "--colors=5 --seed=1"),
    ("solve ring", ""),
    ("hints ring", "--tries=9 --keep=1"),
  )
  options = "{its_own} --effort=1 --print=a.html --tile-size=9 --recolor=A=M"
  with_tool(() => {
    for option in options.words() {
      (name, some(value)) = option.cut('=') else panic("each has a value")
      expect run_command("{command} {options} {name} {value}")
        == refusal(2, "{name} was given twice (see --help)")
    }

    expect read_file("a.html") is none
  })
}

test "a second list doesn't take the place of the first" with scenarios {
  with_tool(() => {
    expect run_command("hints ring --keep 1 --keep 2")
      == refusal(2, "--keep was given twice (see --help)")
    expect run_command("solve ring --recolor H=R --recolor K=M --print a.html")
      == refusal(2, "--recolor was given twice (see --help)")
  })
}

test "help may be asked for twice" with scenarios {
  command = each("design", "solve", "hints")
  with_tool(() => {
    result = run_command("{command} {each("--help", "-h")} --help")
    expect result.exit_code == 0 and result == run_command("{command} --help")
  })
}

test "a reader that goes away ends the tool with 141" with scenarios {
  with_tool(() => {
    process = start_command("solve ring")
    process.close_output()
    expect process.wait_for_exit(1m) == 141
  })
}

test "design and solve print the same document" with scenarios {
  with_tool(() => {
    made = run_command("design 3x2 --effort 1 --print a.html --tile-size 90")
    expect run_command("solve --print b.html --tile-size 90", input: made.stdout).exit_code == 0
    expect read_file("a.html") is some(html) and html.contains("Tiles, sheet 2 of 2")
    expect read_file("a.html") == read_file("b.html")
  })
}

test "a set that's written out as its answer isn't printed that way" with scenarios {
  with_tool(() => {
    in_order = "board 2x2\nF A B E\nK L D A\nB C G H\nD I J C\n"
    expect run_command("solve --print a.html", input: in_order).exit_code == 0
    expect run_command("solve ring --print b.html").exit_code == 0
    expect read_file("a.html") == read_file("b.html")
  })
}

test "a design's printout is the same however its tiles are listed" with scenarios {
  with_tool(() => {
    made = run_command("design {each("4x4", "triangle-3", "hexagon-1")} --effort 1 --print a.html")
    input = notation.write(helpers.shuffled(notation.parse(made.stdout), u32(each(1..=3))))
    solved = run_command("solve --print b.html", input: input)
    expect solved.stdout == run_command("solve", input: input).stdout
    expect solved.stderr
      == "The printed tiles are sorted and renumbered, so go by the printed answer.\n"
    expect read_file("a.html") is some(html) and read_file("b.html") == html
  })
}

test "a set that isn't unique isn't printed" with scenarios {
  command = each("solve", "hints")
  with_tool(() => {
    expect run_command("{command} --print a.html", input: "board 2x1\nA B C D\nA B E F").exit_code
      == 1
    expect read_file("a.html") is none
  })
}

const printout_start = "<!doctype html>\n<meta charset=\"utf-8\">\n"

const unsaved_message = "edgematch: nothing was saved to box.html\n"

test "an old printout doesn't pass for that of an ambiguous set" with scenarios {
  stdout = """
    9 tiles in 4 colors, for a 3x3 board.
    Ambiguous: two solutions were found within 670 placements.

    One solution, with each tile's colors clockwise from its top left corner:
      9(D D D D)  5(A C A D)  7(C A B C)
      4(D A C C)  1(A A A A)  2(B B A A)
      6(C D B B)  8(A B C D)  3(A C C B)

    Another, with each tile's colors clockwise from its top left corner:
      9(D D D D)  5(A C A D)  4(D A C C)
      8(D A B C)  1(A A A A)  3(C C B A)
      6(B B C D)  2(A A B B)  7(B C C A)

    """
  input = set_of("3x3", "AAAA ABBA ACCB ACCD ACAD BBCD BCCA BCDA DDDD")
  with_tool(() => {
    write_file("box.html", printout_start)
    expect run_command("solve --print box.html", input: input)
      == CommandResult { exit_code: 1, stdout, stderr: unsaved_message }
    expect read_file("box.html") == printout_start
  })
}

test "every way to exit with 1 says that nothing was saved, and only with --print" with scenarios {
  command = each("solve", "hints", "design 3x3 --colors 2")
  input = each(
    set_of("2x1", "ABCD ABEF"),
    set_of("2x1", "AAAA BBBB"),
    notation.write(helpers.random_puzzle("8x8", 12, 1)),
  )
  with_tool(() => {
    plain = run_command("{command} --effort 1", input: input)
    expect plain.exit_code == 1 and not plain.stderr.contains("saved")
    expect run_command("{command} --effort 1 --print box.html", input: input)
      == CommandResult { ..plain, stderr: plain.stderr + unsaved_message }
  })
}

type FewColors = Int where 1 <= it <= 12

test "whatever the set, an old printout is replaced or the user is told that it wasn't" (
  colors: FewColors,
  seed: u32,
) with scenarios {
  input = notation.write(helpers.random_puzzle("2x1", colors, seed))
  with_tool(() => {
    write_file("box.html", printout_start)
    result = run_command("{each("solve", "hints")} --print box.html", input: input)
    expect (read_file("box.html") == printout_start) == (result.stderr == unsaved_message)
  })
}

fn overwrite_refusal(name: Str) -> CommandResult {
  refusal(2, "--print would overwrite {name}, which isn't a printout")
}

test "printing doesn't overwrite the set that was read" with scenarios {
  with_tool(() => {
    expect run_command("solve ring --print ./ring") == overwrite_refusal("./ring")
    expect read_file("ring") == ring
  })
}

test "nor does it when the set came by standard input" with scenarios {
  with_tool(() => {
    expect run_command("solve --print ring", input: ring) == overwrite_refusal("ring")
    expect read_file("ring") == ring
  })
}

test "no command overwrites any set, even one that's being edited" with scenarios {
  set = each(
    ring,
    "board triangle-1\nA B C",
    "# Mine\r\n\r\n board 1x1 # small\r\nA B C D\r\n",
    "board 2x2\nA B c\n",
    "board 2X2\nA B C D\n",
    ring + ring,
  )
  command = each("solve", "solve ring", "hints", "hints ring", "design 2x2 --effort 1")
  with_tool(() => {
    write_file("mine", set)
    expect run_command("{command} --print mine", input: ring) == overwrite_refusal("mine")
    expect read_file("mine") == set
  })
}

test "nor one whose board line is mistyped, late, missing or in UTF-16" with scenarios {
  set: List<u8> = each(
    concat(["board 2 x 1\nA B C D\nA E F G\n"]),
    concat(["Board 2x1\nA B C D\nA E F G\n"]),
    concat(["My box\n", ring]),
    concat(["A B C D\nA E F G\n"]),
    concat([
      "<!doctype html>\n<title>My box</title>\n<pre>\nBoard 2x1\nA B C D\nA E F G\n</pre>\n",
    ]),
    [u8(0xff), 0xfe] + ring.bytes.flat_map(byte => [byte, 0]),
  )
  command = each("solve", "hints", "design 2x2 --effort 1")
  with_tool(() => {
    write_file("mine", set)
    expect run_command("{command} --print mine", input: ring) == overwrite_refusal("mine")
    expect scenarios.read_file_bytes("mine") == set
  })
}

test "nor a file that only nearly begins as a printout does" with scenarios {
  text = each(
    "\n",
    "# board 2x2\n",
    "boards 2x2\n",
    "<!doctype html>\n",
    "{printout_start.trim_end()}",
    "{printout_start.trim_end()}<p>\n",
    "\n{printout_start}",
    "\u{feff}{printout_start}",
    printout_start.replace("\n", "\r\n"),
    printout_start.replace("doctype", "DOCTYPE"),
  )
  with_tool(() => {
    write_file("mine", text)
    expect run_command("solve ring --print mine") == overwrite_refusal("mine")
    expect read_file("mine") == text
  })
}

test "a printout replaces an empty file, or one that begins as a printout does" with scenarios {
  command = each("solve ring", "hints ring", "design 2x2 --effort 1")
  with_tool(() => {
    expect run_command("{command} --print new.html").exit_code == 0
    printout = read_file("new.html") else panic("it was saved")
    write_file("old.html", each("", printout_start, printout + "<p>"))
    expect run_command("{command} --print old.html").exit_code == 0
    expect read_file("old.html") == printout
  })
}

test "a file that can't be read is left alone, before any search" with scenarios {
  with_tool(() => {
    scenarios.main_host().edit_disk(disk => { disk.denied = ["ring"] })
    result = run_command("solve --print ring", input: ring)
    expect result.exit_code == 3 and result.stdout == ""
  })
}

test "a design isn't lost if its printout can't be saved" with scenarios {
  with_tool(() => {
    result = run_command("design 2x2 --effort 1 --print missing/a.html")
    expect result.exit_code == 3 and result.stdout.starts_with("board 2x2\n")
  })
}

fn set_of(board_name: Str, tiles: Str) -> Text {
  notation.write(helpers.puzzle_of(board_name, tiles))
}

test "the report and the printout say \"an 8x2 board\"" with scenarios {
  stdout = """
    16 tiles in 9 colors, for an 8x2 board.
    Unique: a complete search of 27,247 placements found one solution.

    The answer, with each tile's colors clockwise from its top left corner:
      11(E G C E)  16(F F G G)  13(G D D F)   4(E I A D)  10(H D B I)   5(A H F D)   6(I A H H)   7(H I B A)
      12(C I E G)   2(G A C I)   3(D B C A)   1(A C B B)   9(B F I C)  14(F D H F)  15(H G E D)   8(B C B G)

    """
  input =
    set_of("8x2", "ACBB ACIG ADBC ADEI AHFD AHHI AHIB BCBG BFIC BIHD CEEG CIEG DDFG DHFF DHGE FFGG")
  with_tool(() => {
    expect run_command("solve --print box.html", input: input) == CommandResult { stdout }
    expect read_file("box.html") is some(html)
      and html.contains("for an 8x2 board")
      and not html.contains("for a ")
  })
}

const nine_tiles = "BABA ABBH FECA GGAH CGFA HGGA FBCA HFFB FBAE"

test "hints gives cards in place of the answer, and the first may have no clues" with scenarios {
  expected = """
    6 tiles in 6 colors, for a 3x2 board.
    Unique: a complete search of 103 placements found one solution.

    Card 1: 0 clues, 97 tries.

    Card 2: 1 clue, 9 tries.
      row 2, space 2: 3(B D E F)

    """
  input = set_of("3x2", "EFBD FCAD BDEF DDEF DEFD ADFC")
  with_tool(() => expect run_command("hints", input: input) == CommandResult { stdout: expected })
}

test "hints follows its limits and keeps the tiles that it's told to" with scenarios {
  expected = """
    9 tiles in 7 colors, for a 3x3 board.
    Unique: a complete search of 616 placements found one solution.

    Card 1: 2 clues, 12 tries.
      row 2, space 2: 1(A B A B)
      row 3, space 1: 6(H G G A)

    Card 2: 3 clues, 6 tries.
      row 1, space 3: 5(G F A C)
      row 2, space 2: 1(A B A B)
      row 3, space 1: 6(H G G A)

    Card 3: 8 clues, 1 try.
      row 1, space 1: 7(A F B C)
      row 1, space 3: 5(G F A C)
      row 2, space 1: 2(B B H A)
      row 2, space 2: 1(A B A B)
      row 2, space 3: 9(A E F B)
      row 3, space 1: 6(H G G A)
      row 3, space 2: 4(A H G G)
      row 3, space 3: 8(F F B H)

    """
  options = each("--keep 1 --tries 1000000,8,1", "--keep 1,01 --tries 8,1,8,1000000")
  with_tool(() => {
    expect run_command("hints {options}", input: set_of("3x3", nine_tiles))
      == CommandResult { stdout: expected }
  })
}

test "hints gives just what solve does for a set that isn't unique" with scenarios {
  input = each(
    set_of("2x1", "ABCD ABEF"),
    set_of("2x1", "AAAA BBBB"),
    notation.write(helpers.random_puzzle("8x8", 12, 1)),
  )
  with_tool(() => {
    result = run_command("hints --effort 1", input: input)
    expect result.exit_code == 1 and result == run_command("solve --effort 1", input: input)
  })
}

test "hints refuses a bad list, even for a set that isn't unique" with scenarios {
  input = set_of("2x1", "ABCD ABEF")
  bad = each("", ",", "1,", ",1", "1,,2", "1,0", "-1", "+1", "1.0", "1_0", "one", "9".repeat(30))
  (option, most) = each(("--tries", 1_000_000), ("--keep", 2))
  with_tool(() => {
    expected = refusal(2, "{option} takes numbers from 1 to {most}, with commas between")
    expect run_command("hints {option}={bad}", input: input) == expected
    expect run_command("hints {option} 1,{most + 1}", input: input) == expected
    expect run_command("hints {option} 1,{most}", input: input).exit_code == 1
  })
}

test "hints refuses more than 256 tiles" with scenarios {
  with_tool(() => {
    expect run_command("hints", input: set_of("257x1", "ABCD ".repeat(257)))
      == refusal(2, "a set can have at most 256 tiles for hints")
  })
}

fn pages_of(name: Str) -> List<Text> {
  html = read_file(name) else panic("it was saved")
  html.split_text("<svg ").map(svg => copy svg)
}

fn drawn_tiles(svg: Str) -> List<Text> {
  svg.lines().filter(line => line.contains("<circle")).map(line => copy line)
}

fn letters_on(drawn_tile: Str) -> Text {
  wedges = drawn_tile.cut_text("<circle").0
  wedges.split_text("</text>").filter_map(piece => piece.cut_last('>').1).join(" ").trim()
}

test "hints prints what solve does, and the text's clues with the printed numbers" with scenarios {
  // The first has identical tiles, and the second a tile that looks the same when it's turned.
  (board_name, tiles) = each(
    ("3x2", "EFBD FCAD BDEF DDEF DEFD ADFC"),
    ("3x3", nine_tiles),
    ("triangle-2", "ABC ADE BFG CHI"),
  )
  input = notation.write(helpers.shuffled(helpers.puzzle_of(board_name, tiles), u32(each(1..=3))))
  with_tool(() => {
    solved = run_command("solve --print a.html --tile-size 90", input: input)
    hinted = run_command("hints --tries 99,9,2 --print b.html --tile-size 90", input: input)
    stdout = run_command("hints --tries 99,9,2", input: input).stdout
    expect hinted == CommandResult { ..solved, stdout }

    pages = pages_of("b.html")
    expect pages.filter(svg => not svg.contains(">Card ")) == pages_of("a.html")
    answer = drawn_tiles(pages[pages.size - 1])
    cards = pages.filter(svg => svg.contains(">Card "))
    listed = stdout.split_text("\n\n").list()[1..].map(card => card.lines())
    expect cards.size == listed.size and cards.size > 1
    for i, lines in listed {
      drawn = drawn_tiles(cards[i])
      expect cards[i].contains(">{lines[0]}<") and drawn.all(tile => answer.has(tile))
      expect drawn.map(tile => "{letters_on(tile)})").sorted()
        == lines.filter_map(line => line.cut('(').1.map(colors => copy colors)).sorted()
    }
  })
}

test "the cards aren't lost if their printout can't be saved" with scenarios {
  with_tool(() => {
    result = run_command("hints ring --print missing/a.html")
    expect result.exit_code == 3 and result.stdout == run_command("hints ring").stdout
  })
}

// The set that `design 3x3` makes, in the colors A to E.
const designed_tiles = "AAAE ABBE ACCB ACCD ACED BBCD BCCE BCDE DDDD"

fn printed_letters(name: Str) -> List<Text> {
  pages_of(name).flat_map(svg => drawn_tiles(svg)).map(tile => letters_on(tile))
}

test "--recolor changes only the printout, whose tiles keep their order and turns" with scenarios {
  command = each("solve", "hints", "design 3x2 --effort 1")
  input = notation.write(helpers.shuffled(helpers.puzzle_of("3x3", designed_tiles), 1))
  with_tool(() => {
    usual = run_command("{command} --print a.html", input: input)
    recolored = run_command("{command} --recolor A=Z,B=A --print b.html", input: input)
    expect usual.exit_code == 0 and recolored == usual
    expect read_file("b.html") != read_file("a.html")
    expect printed_letters("b.html")
      == printed_letters("a.html").map(letters => letters.replace("A", "Z").replace("B", "A"))
  })
}

test "--recolor ignores the colors that a set lacks" with scenarios {
  input = set_of("3x3", designed_tiles)
  with_tool(() => {
    expect run_command("solve --recolor H=R,K=B,A=A --print b.html", input: input)
      == run_command("solve --print a.html", input: input)
    expect read_file("a.html") is some(html) and read_file("b.html") == html
  })
}

test "--recolor doesn't change what's said of a set that isn't unique" with scenarios {
  input = set_of("2x1", "ABCD ABEF")
  with_tool(() => {
    expect run_command("solve --recolor A=M --print a.html", input: input) == CommandResult {
      ..run_command("solve", input: input),
      stderr: "edgematch: nothing was saved to a.html\n",
    }

    expect read_file("a.html") is none
  })
}

test "--recolor refuses a bad list before any search, with or without --print" with scenarios {
  command = "{each("solve ring", "hints ring", "design 3x3")}{each("", " --print a.html")}"
  (list, reason) = each(
    ("", "a list is written like H=R,K=M, with single commas and no spaces"),
    ("A=m", "a color is one to three capital letters, with no spaces"),
    ("A=M,A=N", "A is on the left of two pairs"),
  )
  with_tool(() => {
    expect run_command("{command} --recolor={list}") == refusal(2, "--recolor: {reason}")
    expect read_file("a.html") is none
  })
}

const merge_message =
  "--recolor would draw both A and B as B, so the box could have other solutions"

test "a printout that would draw two colors as one is refused before any search" with scenarios {
  command = each("solve", "hints")
  input = each(set_of("3x3", designed_tiles), set_of("2x1", "ABCD ABEF"))
  with_tool(() => {
    write_file("a.html", printout_start)
    expect run_command("{command} --recolor A=B --print a.html", input: input)
      == refusal(2, merge_message)
    expect read_file("a.html") == printout_start
  })
}

test "a design isn't lost when that's refused" with scenarios {
  with_tool(() => {
    result = run_command("design 3x2 --effort 1 --recolor A=B --print a.html")
    expect result.exit_code == 2 and result.stderr.ends_with("edgematch: {merge_message}\n")
    expect result.stdout == run_command("design 3x2 --effort 1").stdout
    expect read_file("a.html") is none
  })
}

test "without --print, only the form of --recolor matters" with scenarios {
  command = each("solve ring", "hints ring", "design 3x2 --effort 1")
  with_tool(() => expect run_command("{command} --recolor A=B") == run_command(command))
}

test "each command's help gives --recolor" with scenarios {
  command = each("solve", "hints", "design")
  with_tool(() => expect run_command("{command} --help").stdout.contains("--recolor LIST"))
}

test "the help doesn't promise the hardest design" with scenarios {
  with_tool(() => {
    help = run_command("design --help").stdout.words().list().join(" ")
    expect help.contains("colors, which may be harder than the default")
    expect help.contains("more may not give a harder set")
  })
}
