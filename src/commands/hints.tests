import server/scenarios { CommandResult, read_file, run_command, write_file }
import ../helpers
import ../main { refusal, set_of, with_tool }
import ../notation
import ./print { drawn_tiles, letters_on, read_printout }

const nine_tiles = "BABA ABBH FECA GGAH CGFA HGGA FBCA HFFB FBAE"

test "hints gives cards in place of the answer, and the first may have no clues" with scenarios {
  expected = """
    6 tiles in 6 colors, for a 3x2 board.
    Unique: a complete search of 103 placements found one solution.

    Card 1: 0 clues, 97 tries.

    Card 2: 1 clue, 9 tries.
      row 2, space 2: 3(B D E F)

    """
  input = set_of("3x2", "EFBD FCAD BDEF DDEF DEFD ADFC")
  with_tool(() => expect run_command("hints", input: input) == CommandResult { stdout: expected })
}

test "hints follows its limits and keeps the tiles that it's told to" with scenarios {
  expected = """
    9 tiles in 7 colors, for a 3x3 board.
    Unique: a complete search of 616 placements found one solution.

    Card 1: 2 clues, 12 tries.
      row 2, space 2: 1(A B A B)
      row 3, space 1: 6(H G G A)

    Card 2: 3 clues, 6 tries.
      row 1, space 3: 5(G F A C)
      row 2, space 2: 1(A B A B)
      row 3, space 1: 6(H G G A)

    Card 3: 8 clues, 1 try.
      row 1, space 1: 7(A F B C)
      row 1, space 3: 5(G F A C)
      row 2, space 1: 2(B B H A)
      row 2, space 2: 1(A B A B)
      row 2, space 3: 9(A E F B)
      row 3, space 1: 6(H G G A)
      row 3, space 2: 4(A H G G)
      row 3, space 3: 8(F F B H)

    """
  options = each("--keep 1 --tries 1000000,8,1", "--keep 1,01 --tries 8,1,8,1000000")
  with_tool(() => {
    expect run_command("hints {options}", input: set_of("3x3", nine_tiles))
      == CommandResult { stdout: expected }
  })
}

test "hints numbers an edited set's tiles by their order, not their comments" with scenarios {
  stdout = """
    9 tiles in 7 colors, for a triangle-3 board.
    Unique: a complete search of 1,246 placements found one solution.

    Card 1: 1 clue, 58 tries.
      row 3, space 2: 2(C G D)

    Card 2: 2 clues, 8 tries.
      row 2, space 3: 4(F G B)
      row 3, space 2: 2(C G D)

    """
  set = "# My box\r\n\r\n board triangle-3 # nine tiles\r\n"
    + "D\tD  D  # 9\r\nG\tD  C  # 8\r\nE\tF  C  # 7\r\n"
    + "F\tG  B  # 6\r\nE\tF  B  # 5\r\nC\tE  B  # 4\r\n"
    + "G\tE  A  # 3\r\nB\tF  A  # 2\r\nA\tC  A  # 1\r\n"
  with_tool(() => {
    write_file("mine.txt", set)
    expect run_command("hints mine.txt --tries 60,8 --keep 2") == CommandResult { stdout }
  })
}

test "hints gives just what solve does for a set that isn't unique" with scenarios {
  input = each(
    set_of("2x1", "ABCD ABEF"),
    set_of("2x1", "AAAA BBBB"),
    notation.write(helpers.random_puzzle("8x8", 12, 1)),
  )
  with_tool(() => {
    result = run_command("hints --effort 1", input: input)
    expect result.exit_code == 1 and result == run_command("solve --effort 1", input: input)
  })
}

test "hints refuses a bad list, even for a set that isn't unique" with scenarios {
  input = set_of("2x1", "ABCD ABEF")
  bad = each("", ",", "1,", ",1", "1,,2", "1,0", "-1", "+1", "1.0", "1_0", "one", "9".repeat(30))
  (option, most) = each(("--tries", 1_000_000), ("--keep", 2))
  with_tool(() => {
    expected = refusal(2, "{option} takes numbers from 1 to {most}, with commas between")
    expect run_command("hints {option}={bad}", input: input) == expected
    expect run_command("hints {option} 1,{most + 1}", input: input) == expected
    expect run_command("hints {option} 1,{most}", input: input).exit_code == 1
  })
}

test "hints refuses more than 256 tiles" with scenarios {
  with_tool(() => {
    expect run_command("hints", input: set_of("257x1", "ABCD ".repeat(257)))
      == refusal(2, "a set can have at most 256 tiles for hints")
  })
}

test "hints prints what solve does, and the text's clues with the printed numbers" with scenarios {
  // The first has identical tiles, and the second a tile that looks the same when it's turned.
  (board_name, tiles) = each(
    ("3x2", "EFBD FCAD BDEF DDEF DEFD ADFC"),
    ("3x3", nine_tiles),
    ("triangle-2", "ABC ADE BFG CHI"),
  )
  input = notation.write(helpers.shuffled(helpers.puzzle_of(board_name, tiles), u32(each(1..=3))))
  with_tool(() => {
    solved = run_command("solve --print a.html --tile-size 90", input: input)
    hinted = run_command("hints --tries 99,9,2 --print b.html --tile-size 90", input: input)
    stdout = run_command("hints --tries 99,9,2", input: input).stdout
    expect hinted == CommandResult { ..solved, stdout }

    (usual, with_cards) = (read_printout("a.html"), read_printout("b.html"))
    pages = with_cards.pages
    expect with_cards.head == usual.head
    expect pages.filter(svg => not svg.contains(">Card ")) == usual.pages
    answer = drawn_tiles(pages[pages.size - 1])
    cards = pages.filter(svg => svg.contains(">Card "))
    listed = stdout.split_text("\n\n").list()[1..].map(card => card.lines())
    expect cards.size == listed.size and cards.size > 1
    for i, lines in listed {
      drawn = drawn_tiles(cards[i])
      expect cards[i].contains(">{lines[0]}<") and drawn.all(tile => answer.has(tile))
      expect drawn.map(tile => "{letters_on(tile)})").sorted()
        == lines.filter_map(line => line.cut('(').1.map(colors => copy colors)).sorted()
    }
  })
}
