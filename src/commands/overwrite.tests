// Which files --print may replace.
import server/scenarios { CommandResult, read_file, run_command, write_file }
import ../main { printout_start, refusal, ring, with_tool }

fn overwrite_refusal(name: Str) -> CommandResult {
  refusal(2, "--print would overwrite {name}, which isn't a printout")
}

test "printing doesn't overwrite the set that was read" with scenarios {
  with_tool(() => {
    expect run_command("solve ring --print ./ring") == overwrite_refusal("./ring")
    expect read_file("ring") == ring
  })
}

const sets: List<Text> = [
  ring,
  "board triangle-1\nA B C",
  "# Mine\r\n\r\n board 1x1 # small\r\nA B C D\r\n",
]

const mistyped_sets: List<Text> = [
  ring + ring,
  "board 2x2\nA B c\n",
  "board 2X2\nA B C D\n",
  "board 2 x 1\nA B C D\nA E F G\n",
  "Board 2x1\nA B C D\nA E F G\n",
  "My box\n{ring}",
  "A B C D\nA E F G\n",
  "# board 2x2\n",
  "boards 2x2\n",
  "\n",
]

const near_printouts: List<Text> = [
  "<!doctype html>\n",
  "<!doctype html>\n<title>My box</title>\n<pre>\nBoard 2x1\nA B C D\nA E F G\n</pre>\n",
  printout_start.trim_end(),
  "{printout_start.trim_end()}<p>\n",
  "\n{printout_start}",
  "\u{feff}{printout_start}",
  printout_start.replace("\n", "\r\n"),
  printout_start.replace("doctype", "DOCTYPE"),
]

test "no command overwrites a set, a mistyped one, or what's only nearly a printout"
    with scenarios {
  in_utf16: List<u8> = [u8(0xff), 0xfe] + ring.bytes.flat_map(byte => [byte, 0])
  held = each((sets + mistyped_sets + near_printouts).map(text => copy text.bytes) + [in_utf16])
  command = each("solve", "solve ring", "hints", "hints ring", "design 2x2 --effort 1")
  with_tool(() => {
    write_file("mine", held)
    expect run_command("{command} --print mine", input: ring) == overwrite_refusal("mine")
    expect scenarios.read_file_bytes("mine") == held
  })
}

test "a printout replaces an empty file, or one that begins as a printout does" with scenarios {
  command = each("solve ring", "hints ring", "design 2x2 --effort 1")
  with_tool(() => {
    expect run_command("{command} --print new.html").exit_code == 0
    printout = read_file("new.html") else panic("it was saved")
    write_file("old.html", each("", printout_start, printout + "<p>"))
    expect run_command("{command} --print old.html").exit_code == 0
    expect read_file("old.html") == printout
  })
}

test "a file that can't be read is left alone, before any search" with scenarios {
  with_tool(() => {
    scenarios.main_host().edit_disk(disk => { disk.denied = ["ring"] })
    result = run_command("solve --print ring", input: ring)
    expect result.exit_code == 3 and result.stdout == ""
  })
}
