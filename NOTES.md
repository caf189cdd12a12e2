# Notes

## Open questions about the spec
- Should a scout's placements (see README.md) come out of `--effort`? Then a unique set that's just
  within its effort would become undecided, and its report mustn't change. So a scout that doesn't
  find two solutions is extra, by at most a thousandth, and the report doesn't count it.

## Rules that must always hold
1. In the answer, every touching pair of edges matches, and each tile is used once.
2. A set is called unique only after a complete search that found one solution and no other.
3. Turning the whole board or swapping identical tiles is never counted as another solution, and
   every other way to fit the tiles is.
4. The tiles that I print are the ones that were searched, and the printed answer is theirs.
5. The order of the tiles, and which way up they're printed, don't give the answer away.
6. The same command gives the same set and the same measure, on any number of cores.
7. Every set that's designed or printed has just one solution, with nothing assumed of surveys.
8. The printed answer shows every tile in its place and turn, in type of at least 2 mm, on any
   board.
9. A card's clues can be finished in just one way, and that's the answer as it's shown.
10. Each card has every clue of the card before it.
11. No page of a card shows anything of the answer but that card's clues.
12. A color is drawn the same way on every page of a printout.
13. A recolored printout differs from the usual one only in its edges' inks and letters.
14. `--print` never replaces a file, unless it's empty or begins as a printout does.
15. `--recolor` never draws two of a set's colors as one, even if the box would still be unique.
16. An ambiguous set is shown with two real, different solutions.
17. A unique set keeps its measure, whatever the order of its lines.

## Other rules
- A board is a rectangle of square tiles, or a triangle or a hexagon of triangular ones. One of more
  than 4,096 tiles is refused.
- The rim is colored like any other edge.
- How hard a solution is to find is measured by the placements that a complete search makes.
- Tiles are printed on one side, so they can be turned but not flipped. A mirror image of the answer
  that the tiles can make is another solution.
- Turning a tile that looks the same afterward, such as A B A B, isn't another solution.
- A color has no least share. A design's colors start out equal, and a recolored edge takes the
  rarest, but a color may end up on a single edge.
- A design may have identical tiles, or a tile of one color.
- The effort is counted in placements and not in time, and setting up each search is charged to it.
  The last search of the finished set is extra.
- When a scout finds two solutions, the report counts its placements and the search's, and the sum
  is within the effort. So `--effort 1` leaves no room for a scout, and `--effort 2` may not.
- Of sets that are cut from a board colored at random in 2 to 4 colors, at least 99 in 100 are
  decided at `--effort 20`, on each of 5x5, 6x6, 5x7, 7x7, 9x9, triangle-5, triangle-7 and
  hexagon-3.
- Without `--colors`, the design has the number of colors whose first unique set had the longest
  search, which may not be the fewest that worked. If the effort runs out before any set is shown to
  be unique, none is printed.
- The seed is 1 unless it's given.
- In a set's text, a color is one to three capital letters, and `#` begins a comment. The report
  numbers tiles by their order, whatever the comments say.
- A report or a printout says "an" before a board that's 8, 11, 18, 80 to 89 or 800 to 899 wide, and
  "a" before any other.
- `solve --print` sorts and turns the tiles as a design does. If that changes them, it says that the
  printout has numbers of its own.
- `solve --print` first gives the report that plain `solve` would, within the effort. Only if that
  says unique does it make its last search, which is beyond the effort.
- The answer's first page shows the whole board, and parts follow only if it has type under 2 mm.
  Each part has a page, and each space is on just one part, whatever `--tile-size` is. The board is
  cut evenly into bands of rows, and each band from left to right.
- All the parts have one scale: the shortest edge, in whole millimeters, that gives type of 2 mm.
- A part's page counts rows from the top, and spaces from the left end of their own row. Its map is
  at least 3 mm each way, so a thin board's isn't to scale.
- `--print` checks its file before the search and again just before it saves, so it refuses one that
  the command's own output went to. A link, even /dev/stdout, counts as the file that it leads to. A
  file that can't be read is left alone, with exit code 3.
- A printout's first two lines each end in LF, with nothing before them, not even a byte order mark.
- The first 26 colors' inks are chosen to look different. Later ones may look alike, and the
  letters on every edge are enough to tell them apart, so there are no patterns.
- `hints` refuses a set of more than 256 tiles, a bad list or a number out of range before any
  search, even if the set isn't unique. A list of numbers has only digits, and single commas between.
- A card's *tries* are how often a careful player lays a tile. They take the empty space with the
  fewest fits, the first in reading order on a tie, lay each fit in turn, go on and take it back.
  Fits that look the same count once, and they don't stop at a finished board.
- The clues start as the whole answer. One may go if it isn't kept and, without it, the tries are
  within the limit and the player finishes just one board. Here a turned answer that looks different
  is a second board. The one that goes leaves the fewest tries, then shares an edge with the most
  clues, and then is first in reading order. That's repeated until none may go.
- Cards come largest limit first, and limits that give the same clues make one card. A card may have
  no clues, or every tile. `--effort` limits the search, and not the choice of clues.
- `hints --print` follows all the rules of `solve --print`. `--keep` and the cards' text have the
  report's numbers, and a printed clue has the number that the printed answer has on its space.
- A card has parts only if its own page has type under 2 mm, so one with no clues has none. They're
  cut and scaled as the answer's are, and a part with no clue on it is printed too.
- `--recolor` takes pairs of colors like `H=R,K=M`, which all apply at once, and only to the
  printout. A list of any other form, or with a color on the left twice, even as in `A=M,A=M`, is
  refused before any search, with or without `--print`.
- With `--print`, `solve` and `hints` refuse a list that would draw two of the set's colors as one
  before any search, even if the set isn't unique. `design` only knows its colors at the end, so it
  shows the design, and then refuses the list. Pairs for colors that the set lacks don't count.
