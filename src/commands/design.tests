import server/scenarios { read_file, run_command }
import ../main { refusal, with_tool }

test "design writes its set, and then the report in comments" with scenarios {
  stdout = """
    board triangle-3
    A D E  # 1
    A E B  # 2
    A F E  # 3
    A F G  # 4
    B B B  # 5
    C D G  # 6
    C F E  # 7
    C G D  # 8
    E F G  # 9

    # 9 tiles in 7 colors, for a triangle-3 board.
    # Unique: a complete search of 1,242 placements found one solution.
    #
    # The answer, with each tile's colors clockwise from its left corner:
    #                       1(D E A)
    #             7(F E C)  3(A F E)  9(F G E)
    #   6(C D G)  8(C G D)  4(G A F)  2(E B A)  5(B B B)

    """
  with_tool(() => {
    made = run_command("design triangle-3 --colors 7 --seed 3 --effort 5")
    expect made.exit_code == 0 and made.stdout == stdout
  })
}

test "solve reads a design, and reports what the design did" with scenarios {
  with_tool(() => {
    made = run_command("design {each("3x2", "triangle-3", "hexagon-1")} --effort 1")
    expect made.exit_code == 0 and made.stderr.starts_with("Tried ")
    solved = run_command("solve", input: made.stdout)
    expect solved.exit_code == 0
    comments = made.stdout.lines().filter_map(line => line.strip_prefix("#"))
    expect comments.map(line => line.trim_prefix(" ")) == solved.stdout.lines()
  })
}

test "design follows its options" with scenarios {
  with_tool(() => {
    made = run_command("design 3x2 --effort 1 --colors 9").stdout
    expect made.contains("\n# 6 tiles in 9 colors, for a 3x2 board.\n")
    expect run_command("design 3x2 --effort 1 --colors 9 --seed 2").stdout != made
  })
}

test "design prints no set unless it's unique" with scenarios {
  with_tool(() => {
    expect run_command("design 3x3 --colors 2 --effort 1")
      == refusal(1, "no set was shown to be unique, so try more --colors or --effort")

    printed = run_command("design 3x3 --colors 2 --effort 1 --print box.html")
    expect printed.exit_code == 1 and printed.stdout == "" and read_file("box.html") is none
    expect printed.stderr.ends_with("nothing was saved to box.html\n")
  })
}

test "the help doesn't promise the hardest design" with scenarios {
  with_tool(() => {
    help = run_command("design --help").stdout.words().list().join(" ")
    expect help.contains("colors, which may be harder than the default")
    expect help.contains("more may not give a harder set")
  })
}
