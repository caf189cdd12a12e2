import server/scenarios { run_command }
import ../main { refusal, with_tool }

test "solve reads a design, and reports what the design did" with scenarios {
  with_tool(() => {
    made = run_command("design {each("3x2", "triangle-3", "hexagon-1")} --effort 1")
    expect made.exit_code == 0 and made.stderr.starts_with("Tried ")
    solved = run_command("solve", input: made.stdout)
    expect solved.exit_code == 0
    comments = made.stdout.lines().filter_map(line => line.strip_prefix("#"))
    expect comments.map(line => line.trim_prefix(" ")) == solved.stdout.lines()
  })
}

test "design follows its options" with scenarios {
  with_tool(() => {
    made = run_command("design 3x2 --effort 1 --colors 9").stdout
    expect made.contains("\n# 6 tiles in 9 colors, for a 3x2 board.\n")
    expect run_command("design 3x2 --effort 1 --colors 9 --seed 2").stdout != made
  })
}

test "design prints no set unless it's unique" with scenarios {
  with_tool(() => {
    expect run_command("design 3x3 --colors 2 --effort 1")
      == refusal(1, "no set was shown to be unique, so try more --colors or --effort")
  })
}

test "the help doesn't promise the hardest design" with scenarios {
  with_tool(() => {
    help = run_command("design --help").stdout.words().list().join(" ")
    expect help.contains("colors, which may be harder than the default")
    expect help.contains("more may not give a harder set")
  })
}
