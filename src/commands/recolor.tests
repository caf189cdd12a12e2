import server/scenarios { CommandResult, read_file, run_command, write_file }
import ../helpers
import ../main { printout_start, refusal, set_of, with_tool }
import ../notation
import ./print { drawn_tiles, letters_on, read_printout }

// The set that `design 3x3` makes, in the colors A to E.
const designed_tiles = "AAAE ABBE ACCB ACCD ACED BBCD BCCE BCDE DDDD"

fn printed_letters(name: Str) -> List<Text> {
  read_printout(name).pages.flat_map(svg => drawn_tiles(svg)).map(tile => letters_on(tile))
}

test "--recolor changes only the printout, whose tiles keep their order and turns" with scenarios {
  command = each("solve", "hints", "design 3x2 --effort 1")
  input = notation.write(helpers.shuffled(helpers.puzzle_of("3x3", designed_tiles), 1))
  with_tool(() => {
    usual = run_command("{command} --print a.html", input: input)
    recolored = run_command("{command} --recolor A=Z,B=A --print b.html", input: input)
    expect usual.exit_code == 0 and recolored == usual
    expect read_file("b.html") != read_file("a.html")
    expect printed_letters("b.html")
      == printed_letters("a.html").map(letters => letters.replace("A", "Z").replace("B", "A"))
  })
}

test "--recolor ignores the colors that a set lacks" with scenarios {
  input = set_of("3x3", designed_tiles)
  with_tool(() => {
    expect run_command("solve --recolor H=R,K=B,A=A --print b.html", input: input)
      == run_command("solve --print a.html", input: input)
    expect read_file("a.html") is some(html) and read_file("b.html") == html
  })
}

test "--recolor doesn't change what's said of a set that isn't unique" with scenarios {
  input = set_of("2x1", "ABCD ABEF")
  with_tool(() => {
    expect run_command("solve --recolor A=M --print a.html", input: input) == CommandResult {
      ..run_command("solve", input: input),
      stderr: "edgematch: nothing was saved to a.html\n",
    }

    expect read_file("a.html") is none
  })
}

test "--recolor refuses a bad list before any search, with or without --print" with scenarios {
  command = "{each("solve ring", "hints ring", "design 3x3")}{each("", " --print a.html")}"
  (list, reason) = each(
    ("", "a list is written like H=R,K=M, with single commas and no spaces"),
    ("A=m", "a color is one to three capital letters, with no spaces"),
    ("A=M,A=N", "A is on the left of two pairs"),
  )
  with_tool(() => {
    expect run_command("{command} --recolor={list}") == refusal(2, "--recolor: {reason}")
    expect read_file("a.html") is none
  })
}

const merge_message =
  "--recolor would draw both A and B as B, so the box could have other solutions"

test "a printout that would draw two colors as one is refused before any search" with scenarios {
  command = each("solve", "hints")
  input = each(set_of("3x3", designed_tiles), set_of("2x1", "ABCD ABEF"))
  with_tool(() => {
    write_file("a.html", printout_start)
    expect run_command("{command} --recolor A=B --print a.html", input: input)
      == refusal(2, merge_message)
    expect read_file("a.html") == printout_start
  })
}

test "two colors can't both be drawn as one that the set lacks" with scenarios {
  input = set_of("3x3", designed_tiles)
  with_tool(() => {
    expect run_command("solve --recolor A=M,D=M --print box.html", input: input)
      == refusal(2, "--recolor would draw both A and D as M, so the box could have other solutions")
    expect read_file("box.html") is none
  })
}

test "a design isn't lost if its printout would draw two colors as one" with scenarios {
  stdout = """
    board 3x2
    A A A E  # 1
    A B E C  # 2
    A D B C  # 3
    B B D D  # 4
    B E C E  # 5
    C D D E  # 6

    # 6 tiles in 5 colors, for a 3x2 board.
    # Unique: a complete search of 267 placements found one solution.
    #
    # The answer, with each tile's colors clockwise from its top left corner:
    #   6(D D E C)  4(B B D D)  5(E C E B)
    #   1(E A A A)  3(D B C A)  2(E C A B)

    """
  with_tool(() => {
    result = run_command("design 3x2 --effort 1 --recolor A=B --print a.html")
    expect result.exit_code == 2 and result.stderr.ends_with("edgematch: {merge_message}\n")
    expect result.stdout == stdout and stdout == run_command("design 3x2 --effort 1").stdout
    expect read_file("a.html") is none
  })
}

test "without --print, only the form of --recolor matters" with scenarios {
  command = each("solve ring", "hints ring", "design 3x2 --effort 1")
  with_tool(() => expect run_command("{command} --recolor A=B") == run_command(command))
}

test "each command's help gives --recolor" with scenarios {
  command = each("solve", "hints", "design")
  with_tool(() => expect run_command("{command} --help").stdout.contains("--recolor LIST"))
}
