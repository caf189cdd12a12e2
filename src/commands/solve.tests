import server/scenarios { CommandResult, run_command }
import ../helpers
import ../main { refusal, set_of, with_tool }
import ../notation

// The four spaces take 16, 8, 4 and 4 placements.
test "solve shows a unique set's answer and measure" with scenarios {
  expected = """
    4 tiles in 12 colors, for a 2x2 board.
    Unique: a complete search of 32 placements found one solution.

    The answer, with each tile's colors clockwise from its top left corner:
      1(F A B E)  4(K L D A)
      2(B C G H)  3(D I J C)

    """
  with_tool(() => expect run_command("solve ring") == CommandResult { stdout: expected })
}

test "solve centers the rows of a board of triangles" with scenarios {
  with_tool(() => {
    result = run_command("solve", input: "board triangle-2\nA B C\nA D E\nB F G\nC H I")
    expect result.stdout.lines()[4..] == ["            2(D E A)", "  4(I C H)  1(A B C)  3(B F G)"]
  })
}

test "solve calls a hexagon of identical tiles unique" with scenarios {
  stdout = """
    6 tiles in 3 colors, for a hexagon-1 board.
    Unique: a complete search of 18 placements found one solution.

    The answer, with each tile's colors clockwise from its left corner:
      3(B C A)  1(A B C)  2(B C A)
      5(A B C)  6(B C A)  4(A B C)

    """
  input = set_of("hexagon-1", "ABC BCA CAB ABC BCA CAB")
  with_tool(() => expect run_command("solve", input: input) == CommandResult { stdout })
}

test "solve exits with 1 for a set that isn't unique" with scenarios {
  with_tool(() => {
    two = run_command("solve", input: "board 2x1\nA B C D\nA B E F")
    expect two.exit_code == 1 and two.stdout.contains("\nAmbiguous: two solutions were found")
    expect two.stdout.contains("\nOne solution, with") and two.stdout.contains("\nAnother, with")

    stdout = """
      2 tiles in 2 colors, for a 2x1 board.
      Impossible: a complete search of 2 placements found no solution.

      """
    expect run_command("solve", input: "board 2x1\nA A A A\nB B B B")
      == CommandResult { exit_code: 1, stdout }
  })
}

test "solve measures the complete search of a set with one stray tile" with scenarios {
  stdout = """
    9 tiles in 6 colors, for a 3x3 board.
    Impossible: a complete search of 1,660 placements found no solution.

    """
  input = set_of("3x3", "AAAE ABBE ACCB ACCD ACED BBCD BCCE BCDE FFFF")
  with_tool(() => {
    expect run_command("solve", input: input) == CommandResult { exit_code: 1, stdout }
  })
}

test "solve says when it gave up" with scenarios {
  with_tool(() => {
    input = notation.write(helpers.random_puzzle("8x8", 12, 1))
    result = run_command("solve --effort 1", input: input)
    expect result.exit_code == 1
    expect result.stdout.lines()[1]
      == "Undecided: the search was stopped after 1,000,000 placements."
  })
}

test "solve counts comments when it gives the line of a mistake" with scenarios {
  with_tool(() => {
    expect run_command("solve", input: "# Mine\nboard 2x1\nA B C D\nA E F\n")
      == refusal(2, "line 4: a tile for this board has 4 colors, with spaces between")
  })
}
