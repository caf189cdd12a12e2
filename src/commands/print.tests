// What --print saves, and what it says when it saves nothing.
import server/scenarios { CommandResult, read_file, run_command, write_file }
import ../helpers
import ../main { printout_start, set_of, with_tool }
import ../notation

pub fn read_printout(name: Str) -> helpers.SplitPrintout {
  helpers.split_printout(read_file(name) else panic("it was saved"))
}

pub fn drawn_tiles(svg: Str) -> List<Text> {
  svg.lines().filter(line => line.contains("<circle")).map(line => copy line)
}

pub fn letters_on(drawn_tile: Str) -> Text {
  wedges = drawn_tile.cut_text("<circle").0
  wedges.split_text("</text>").filter_map(piece => piece.cut_last('>').1).join(" ").trim()
}

test "design and solve print the same document" with scenarios {
  with_tool(() => {
    made = run_command("design 3x2 --effort 1 --print a.html --tile-size 90")
    expect run_command("solve --print b.html --tile-size 90", input: made.stdout).exit_code == 0
    expect read_file("a.html") is some(html) and html.contains("Tiles, sheet 2 of 2")
    expect read_file("a.html") == read_file("b.html")
  })
}

test "a set that's written out as its answer isn't printed that way" with scenarios {
  with_tool(() => {
    in_order = "board 2x2\nF A B E\nK L D A\nB C G H\nD I J C\n"
    expect run_command("solve --print a.html", input: in_order).exit_code == 0
    expect run_command("solve ring --print b.html").exit_code == 0
    expect read_file("a.html") == read_file("b.html")
  })
}

test "a design's printout is the same however its tiles are listed" with scenarios {
  with_tool(() => {
    made = run_command("design {each("4x4", "triangle-3", "hexagon-1")} --effort 1 --print a.html")
    input = notation.write(helpers.shuffled(notation.parse(made.stdout), u32(each(1..=3))))
    solved = run_command("solve --print b.html", input: input)
    expect solved.stdout == run_command("solve", input: input).stdout
    expect solved.stderr
      == "The printed tiles are sorted and renumbered, so go by the printed answer.\n"
    expect read_file("a.html") is some(html) and read_file("b.html") == html
  })
}

test "the report and the printout say \"an 8x2 board\"" with scenarios {
  stdout = """
    16 tiles in 9 colors, for an 8x2 board.
    Unique: a complete search of 27,247 placements found one solution.

    The answer, with each tile's colors clockwise from its top left corner:
      11(E G C E)  16(F F G G)  13(G D D F)   4(E I A D)  10(H D B I)   5(A H F D)   6(I A H H)   7(H I B A)
      12(C I E G)   2(G A C I)   3(D B C A)   1(A C B B)   9(B F I C)  14(F D H F)  15(H G E D)   8(B C B G)

    """
  input =
    set_of("8x2", "ACBB ACIG ADBC ADEI AHFD AHHI AHIB BCBG BFIC BIHD CEEG CIEG DDFG DHFF DHGE FFGG")
  with_tool(() => {
    expect run_command("solve --print box.html", input: input) == CommandResult { stdout }
    expect read_file("box.html") is some(html)
      and html.contains("for an 8x2 board")
      and not html.contains("for a ")
  })
}

test "a set that isn't unique isn't printed" with scenarios {
  command = each("solve", "hints")
  with_tool(() => {
    expect run_command("{command} --print a.html", input: "board 2x1\nA B C D\nA B E F").exit_code
      == 1
    expect read_file("a.html") is none
  })
}

const unsaved_message = "edgematch: nothing was saved to box.html\n"

test "an old printout doesn't pass for that of an ambiguous set" with scenarios {
  stdout = """
    9 tiles in 4 colors, for a 3x3 board.
    Ambiguous: two solutions were found within 670 placements.

    One solution, with each tile's colors clockwise from its top left corner:
      9(D D D D)  5(A C A D)  7(C A B C)
      4(D A C C)  1(A A A A)  2(B B A A)
      6(C D B B)  8(A B C D)  3(A C C B)

    Another, with each tile's colors clockwise from its top left corner:
      9(D D D D)  5(A C A D)  4(D A C C)
      8(D A B C)  1(A A A A)  3(C C B A)
      6(B B C D)  2(A A B B)  7(B C C A)

    """
  input = set_of("3x3", "AAAA ABBA ACCB ACCD ACAD BBCD BCCA BCDA DDDD")
  with_tool(() => {
    write_file("box.html", printout_start)
    expect run_command("solve --print box.html", input: input)
      == CommandResult { exit_code: 1, stdout, stderr: unsaved_message }
    expect read_file("box.html") == printout_start
  })
}

test "every way to exit with 1 says that nothing was saved, and only with --print" with scenarios {
  command = each("solve", "hints", "design 3x3 --colors 2")
  input = each(
    set_of("2x1", "ABCD ABEF"),
    set_of("2x1", "AAAA BBBB"),
    notation.write(helpers.random_puzzle("8x8", 12, 1)),
  )
  with_tool(() => {
    plain = run_command("{command} --effort 1", input: input)
    expect plain.exit_code == 1 and not plain.stderr.contains("saved")
    expect run_command("{command} --effort 1 --print box.html", input: input)
      == CommandResult { ..plain, stderr: plain.stderr + unsaved_message }
  })
}

type FewColors = Int where 1 <= it <= 12

test "whatever the set, an old printout is replaced or the user is told that it wasn't" (
  colors: FewColors,
  seed: u32,
) with scenarios {
  input = notation.write(helpers.random_puzzle("2x1", colors, seed))
  with_tool(() => {
    write_file("box.html", printout_start)
    result = run_command("{each("solve", "hints")} --print box.html", input: input)
    expect (read_file("box.html") == printout_start) == (result.stderr == unsaved_message)
  })
}

test "a design isn't lost if its printout can't be saved" with scenarios {
  with_tool(() => {
    result = run_command("design 2x2 --effort 1 --print missing/a.html")
    expect result.exit_code == 3 and result.stdout.starts_with("board 2x2\n")
  })
}

test "the cards aren't lost if their printout can't be saved" with scenarios {
  with_tool(() => {
    result = run_command("hints ring --print missing/a.html")
    expect result.exit_code == 3 and result.stdout == run_command("hints ring").stdout
  })
}
