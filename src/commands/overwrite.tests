// Which files --print may replace.
import server/scenarios { CommandResult, read_file, run_command, write_file }
import ../main { printout_start, refusal, ring, with_tool }

fn overwrite_refusal(name: Str) -> CommandResult {
  refusal(2, "--print would overwrite {name}, which isn't a printout")
}

test "printing doesn't overwrite the set that was read" with scenarios {
  with_tool(() => {
    expect run_command("solve ring --print ./ring") == overwrite_refusal("./ring")
    expect read_file("ring") == ring
  })
}

test "nor does it when the set came by standard input" with scenarios {
  with_tool(() => {
    expect run_command("solve --print ring", input: ring) == overwrite_refusal("ring")
    expect read_file("ring") == ring
  })
}

test "no command overwrites any set, even one that's being edited" with scenarios {
  set = each(
    ring,
    "board triangle-1\nA B C",
    "# Mine\r\n\r\n board 1x1 # small\r\nA B C D\r\n",
    "board 2x2\nA B c\n",
    "board 2X2\nA B C D\n",
    ring + ring,
  )
  command = each("solve", "solve ring", "hints", "hints ring", "design 2x2 --effort 1")
  with_tool(() => {
    write_file("mine", set)
    expect run_command("{command} --print mine", input: ring) == overwrite_refusal("mine")
    expect read_file("mine") == set
  })
}

test "nor one whose board line is mistyped, late, missing or in UTF-16" with scenarios {
  set: List<u8> = each(
    concat(["board 2 x 1\nA B C D\nA E F G\n"]),
    concat(["Board 2x1\nA B C D\nA E F G\n"]),
    concat(["My box\n", ring]),
    concat(["A B C D\nA E F G\n"]),
    concat([
      "<!doctype html>\n<title>My box</title>\n<pre>\nBoard 2x1\nA B C D\nA E F G\n</pre>\n",
    ]),
    [u8(0xff), 0xfe] + ring.bytes.flat_map(byte => [byte, 0]),
  )
  command = each("solve", "hints", "design 2x2 --effort 1")
  with_tool(() => {
    write_file("mine", set)
    expect run_command("{command} --print mine", input: ring) == overwrite_refusal("mine")
    expect scenarios.read_file_bytes("mine") == set
  })
}

test "nor a file that only nearly begins as a printout does" with scenarios {
  text = each(
    "\n",
    "# board 2x2\n",
    "boards 2x2\n",
    "<!doctype html>\n",
    "{printout_start.trim_end()}",
    "{printout_start.trim_end()}<p>\n",
    "\n{printout_start}",
    "\u{feff}{printout_start}",
    printout_start.replace("\n", "\r\n"),
    printout_start.replace("doctype", "DOCTYPE"),
  )
  with_tool(() => {
    write_file("mine", text)
    expect run_command("solve ring --print mine") == overwrite_refusal("mine")
    expect read_file("mine") == text
  })
}

test "a printout replaces an empty file, or one that begins as a printout does" with scenarios {
  command = each("solve ring", "hints ring", "design 2x2 --effort 1")
  with_tool(() => {
    expect run_command("{command} --print new.html").exit_code == 0
    printout = read_file("new.html") else panic("it was saved")
    write_file("old.html", each("", printout_start, printout + "<p>"))
    expect run_command("{command} --print old.html").exit_code == 0
    expect read_file("old.html") == printout
  })
}

test "a file that can't be read is left alone, before any search" with scenarios {
  with_tool(() => {
    scenarios.main_host().edit_disk(disk => { disk.denied = ["ring"] })
    result = run_command("solve --print ring", input: ring)
    expect result.exit_code == 3 and result.stdout == ""
  })
}
