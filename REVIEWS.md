# Reviews

## 2027-01-08, at 0dbdbd9
One bug was found. No verdict, answer, card or printed tile was wrong.

### Bug: `--print` destroys a set whose `board` line has a stray space or word

    printf 'board 2 x 1\nA B C D\nA E F G\n' > mine.txt
    tmp/main design 2x2 --print mine.txt

- **The right answer:** "--print would overwrite the set", exit code 2, and mine.txt as it was.
  NOTES.md says that `--print` leaves a set, "even one with mistakes in it. That's any text that
  begins with a `board` line, apart from comments."
- **What it did:** it replaced mine.txt with the HTML, gave no warning and exited with 0. The tiles
  that were typed there are lost.

`solve` and `hints` do the same when they read another set and print to that file. Sets that begin
with `board hexagon 1`, `board 3x3 hard` or just `board` are lost too, while those that begin with
`board 3by3` or `board 3X3` are kept.

### For the owner to decide
These break no written rule, but could hurt a user.
1. **Should `--print` spare more files?** It also silently replaces a set that begins with
   `Board 3x3` or `board: 3x3`, has a title without a `#`, or was saved as UTF-16. And
   `design 3x3 --print f | tee f` replaced the set in 8 of 30 runs, with exit code 0, and refused in
   the rest.
2. **Should an option that's given twice be refused?** Only the last counts, as NOTES.md says, with
   no warning. So `--recolor H=R --recolor K=M` prints a box that still has H, and
   `--keep 1 --keep 2` makes cards without tile 1.
3. **Should README.md suggest `H=R,R=AA`?** AA's ink, #11a24a, is nearly the green of D, #2e9e4f,
   and any design that has R has D. Only the letters tell them apart.
4. **Should `--recolor` ever draw two colors as one?** That's the open question in NOTES.md. The
   refusal looks right: the default 6x6 is ambiguous once each H is made an I.
5. **Should the sheets of tiles have a least size of type too?** With `--tile-size 10`, a 6x6's
   tiles are numbered in type of 1.2 mm, with no warning.

### What was tried
Answers were compared with a solver, a player and a reader of printouts written for this review.
- **Verdicts:** about 4,000 random sets on 21 boards of up to 24 tiles, with identical tiles,
  mirrored tiles, answers that a turn leaves alone, and colors of up to three letters.
- **Cards and printouts:** about 1,100 of those sets, with random `--tries`, `--keep`, `--recolor`
  and `--tile-size`. Clues and tries were worked out again from NOTES.md, and every page's tiles
  were read back. So were those of 14 designs of up to 256 tiles, with their cards and parts.
- **Surveys, which plain `solve` trusts:** about 1,400 sets, nearly all of 13 to 256 tiles, on 1, 3
  or 4 cores. Each was solved again in colors past the 64th, which turns surveys off. The verdicts,
  measures and layouts were the same.
- **Designs:** about 200 small ones were the same on one core and on four. The 185 that the other
  solver could finish were unique.
- **The largest input:** 64x64, hexagon-26, triangle-64 and 4096x1 were designed and printed
  rightly, in 205, 147, 139 and 73 s. `hints --tries 1000000` took up to 34 s. README.md says "over
  a minute" and "about 15 s", but the designs in its table were about twice as slow here too.
- **Text and files:** CR LF, a byte order mark, a set that's empty, cut short or given twice, bad
  lists, and numbers at their limits. `--print` to links, a folder, a named pipe and the command's
  own output, and standard output on a full disk.

Not tried: a browser, a printer, or a processor without AVX-512.
