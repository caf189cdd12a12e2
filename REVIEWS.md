# Reviews

## 2027-01-08, at 0dbdbd9
One bug was found. No verdict, answer, card or printed tile was wrong.

### Bug: `--print` destroys a set whose `board` line has a stray space or word

    printf 'board 2 x 1\nA B C D\nA E F G\n' > mine.txt
    tmp/main design 2x2 --print mine.txt

- **The right answer:** "--print would overwrite the set", exit code 2, and mine.txt as it was.
  NOTES.md says that `--print` leaves a set, "even one with mistakes in it. That's any text that
  begins with a `board` line, apart from comments."
- **What it did:** it replaced mine.txt with the HTML, gave no warning and exited with 0. The tiles
  that were typed there are lost.

`solve` and `hints` do the same when they read another set and print to that file. Sets that begin
with `board hexagon 1`, `board 3x3 hard` or just `board` are lost too, while those that begin with
`board 3by3` or `board 3X3` are kept.

### For the owner to decide
These break no written rule, but could hurt a user.
1. **Should `--print` spare more files?** It also silently replaces a set that begins with
   `Board 3x3` or `board: 3x3`, has a title without a `#`, or was saved as UTF-16. And
   `design 3x3 --print f | tee f` replaced the set in 8 of 30 runs, with exit code 0, and refused in
   the rest.
2. **Should an option that's given twice be refused?** Only the last counts, as NOTES.md says, with
   no warning. So `--recolor H=R --recolor K=M` prints a box that still has H, and
   `--keep 1 --keep 2` makes cards without tile 1.
3. **Should README.md suggest `H=R,R=AA`?** AA's ink, #11a24a, is nearly the green of D, #2e9e4f,
   and any design that has R has D. Only the letters tell them apart.
4. **Should `--recolor` ever draw two colors as one?** That's the open question in NOTES.md. The
   refusal looks right: the default 6x6 is ambiguous once each H is made an I.
5. **Should the sheets of tiles have a least size of type too?** With `--tile-size 10`, a 6x6's
   tiles are numbered in type of 1.2 mm, with no warning.

### What was tried
Answers were compared with a solver, a player and a reader of printouts written for this review.
- **Verdicts:** about 4,000 random sets on 21 boards of up to 24 tiles, with identical tiles,
  mirrored tiles, answers that a turn leaves alone, and colors of up to three letters.
- **Cards and printouts:** about 1,100 of those sets, with random `--tries`, `--keep`, `--recolor`
  and `--tile-size`. Clues and tries were worked out again from NOTES.md, and every page's tiles
  were read back. So were those of 14 designs of up to 256 tiles, with their cards and parts.
- **Surveys, which plain `solve` trusts:** about 1,400 sets, nearly all of 13 to 256 tiles, on 1, 3
  or 4 cores. Each was solved again in colors past the 64th, which turns surveys off. The verdicts,
  measures and layouts were the same.
- **Designs:** about 200 small ones were the same on one core and on four. The 185 that the other
  solver could finish were unique.
- **The largest input:** 64x64, hexagon-26, triangle-64 and 4096x1 were designed and printed
  rightly, in 205, 147, 139 and 73 s. `hints --tries 1000000` took up to 34 s. README.md says "over
  a minute" and "about 15 s", but the designs in its table were about twice as slow here too.
- **Text and files:** CR LF, a byte order mark, a set that's empty, cut short or given twice, bad
  lists, and numbers at their limits. `--print` to links, a folder, a named pipe and the command's
  own output, and standard output on a full disk.

Not tried: a browser, a printer, or a processor without AVX-512.

## 2027-01-08, second review, at c8d810e
One new bug was found. No wrong verdict was seen. The bug above is still there.

### Bug: `solve` and `hints` stall on an easy set, because of the order of its lines

    { echo board 7x7
      for i in $(seq 16); do printf 'A A A A\nA A B B\nA A A B\n'; done
      echo A A A A; } > mine.txt
    tmp/main solve mine.txt

- **The right answer:** "Ambiguous", at once. With the same tiles' lines sorted, `solve` shows two
  solutions after 56 placements, in 0.01 s.
- **What it did:** it printed nothing in 5 minutes on four cores, and I stopped it. With
  `--effort 1000` it says "Undecided", and shows no solution at all.

A 5x5 is enough. Take MacMahon's 24 squares, which are all the tiles in A, B and C, and one more
`A A A A`. Write each in the turn that sorts first. In sorted order, they're ambiguous after 1,705
placements. In reverse order, `solve` printed nothing in 5 minutes, nor `hints` in 30 s.

It isn't rare among sets in few colors. I colored boards at random in 2 to 4 colors, and listed the
tiles row by row, as a maker would. 25 of 300 on 5x5, and 17 of 300 on triangle-5, were undecided
after 20 million placements. Of 34 shuffled 5x5s that were too, some were still undecided after 3
billion, though they took under 100 once sorted. It was commonest on boards with a middle space.

### For the owner to decide
1. **Should the default design be as hard as `--colors` can make it?** README.md and the help say
   that the default takes the number of colors with the longest search. But that's only of its first
   attempts. The default 4x4 has 7 colors and a measure of 82,531, while 8, 9, 10 and 11 colors each
   give 116,000 to 140,000. The default 5x5 has 4,897,094, and `--colors 13` gives 8,714,289. More
   effort can give an easier set too: triangle-3 has 2,479 by default, and 1,682 at `--effort 3000`.
2. **Does rule 5 allow a hint of which way up a tile goes?** In all 400 designs for each of 3x3, 5x5
   and triangle-4, the answer's middle tile lay just as it's listed in the set. On hexagon-1, the
   top middle tile did in 85%, and its mean number was 1.9, where 3.5 would say nothing. With no
   clues that only picks a turn of the board, but a card fixes the turn, so it's a small extra clue.
3. **Should `--print` say when it saves nothing?** If an edited set is no longer unique, `solve
   --print box.html` gives the verdict and exits with 1. It doesn't mention that box.html still has
   the tiles from before the edit.

### What was tried
- **Sets that a person might write:** about 11,000 in 2 to 4 colors on 16 boards, shuffled, sorted
  or in their answer's order, and nearly all cut from a known answer. Each was ambiguous or
  undecided. Also MacMahon's squares and triangles, sets with a plain rim, and up to 4,096 copies of
  one tile.
- **Other machines:** 13 designs were the same from a `--no-avx512` build, and with STET_CORES at 2,
  7 and 32. One was the same under valgrind. Twelve at once on four cores took their fair time.
- **The designer:** 34 boards with the defaults, from 1x1 to 32x32 and 256x1, and ten small ones
  over a range of `--colors`. Where each tile goes, and its turn, were tallied over 400 seeds for
  each of six boards, at `--effort 20`.
- **Hints on thin and triangular boards,** with `--tries 1000000`. The 128x2 design took 37 s,
  where README.md says "up to about 15 s".
- **The command line:** `-`, empty and non-UTF-8 paths, a missing folder, a trailing slash, a hard
  link to the set, an option with no value, and numbers with commas, signs or points. Nothing was
  lost.

Not tried: a browser or a printer, since this machine has neither. So no review has yet seen a page
as it's drawn.
