// These tests run the real main on a simulated machine, and cover what all the commands share.
// Those in commands/ use the same helpers, and each covers one command or option.
import server/scenarios { CommandResult, read_file, run_command, start_command }
import ./helpers

pub const ring = "board 2x2\nA B E F\nB C G H\nC D I J\nD A K L\n"

pub const printout_start = "<!doctype html>\n<meta charset=\"utf-8\">\n"

pub fn set_of(board_name: Str, tiles: Str) -> Text {
  notation.write(helpers.puzzle_of(board_name, tiles))
}

pub fn with_tool(scene: fn()) {
  scenarios.run(main, autostart: false, files: [("ring", ring)], scene)
}

pub fn refusal(exit_code: u8, message: Str) -> CommandResult {
  CommandResult { exit_code, stderr: "edgematch: {message}\n" }
}

test "bad input exits with 2" with scenarios {
  with_tool(() => {
    expect run_command("design 65x64") == refusal(2, "a board can have at most 4096 tiles")
    expect run_command("design 2x2 --colors 13")
      == refusal(2, "--colors must be at most 12 on this board")
    expect run_command("design 2x2 --colors 1")
      == refusal(2, "--colors must be at least 2 (see --help)")
    expect run_command("design 2x2 --effort 0").exit_code == 2
    expect run_command("solve x") == refusal(2, "\"x\": no such file or folder")
    expect run_command("solve", input: "board 1x1\nA B C d")
      == refusal(2, "line 2: a color is one to three capital letters")
  })
}

test "an option that's given twice is refused, even with the same value" with scenarios {
  (command, its_own) = each(
    ("design 2x2", "--colors=5 --seed=1"),
    ("solve ring", ""),
    ("hints ring", "--tries=9 --keep=1"),
  )
  options = "{its_own} --effort=1 --print=a.html --tile-size=9 --recolor=A=M"
  with_tool(() => {
    for option in options.words() {
      (name, some(value)) = option.cut('=') else panic("each has a value")
      expect run_command("{command} {options} {name} {value}")
        == refusal(2, "{name} was given twice (see --help)")
    }

    expect read_file("a.html") is none
  })
}

test "a second list doesn't take the place of the first" with scenarios {
  with_tool(() => {
    expect run_command("hints ring --keep 1 --keep 2")
      == refusal(2, "--keep was given twice (see --help)")
    expect run_command("solve ring --recolor H=R --recolor K=M --print a.html")
      == refusal(2, "--recolor was given twice (see --help)")
  })
}

test "help may be asked for twice" with scenarios {
  command = each("design", "solve", "hints")
  with_tool(() => {
    result = run_command("{command} {each("--help", "-h")} --help")
    expect result.exit_code == 0 and result == run_command("{command} --help")
  })
}

test "a reader that goes away ends the tool with 141" with scenarios {
  with_tool(() => {
    process = start_command("solve ring")
    process.close_output()
    expect process.wait_for_exit(1m) == 141
  })
}
