# Notes

## Open questions about the spec
- **Should the rim have a border color?** The spec's only rule is that touching edges match, so the
  rim is colored like any other edge and gives no hint. A border would need a second rule ("border
  edges face outward"), or sliding a column from one side to the other would always be a rival.
- **What is "hard to find"?** Here it's the number of placements that a complete search makes. That
  compares sets for one board well, but a person may see shortcuts that the search doesn't.
- **Which boards?** Rectangles of square tiles, and triangles and hexagons of triangular tiles.
- **How large?** The spec gives no limit, but the search's tables grow with the square of the number
  of tiles, so a board of more than 4,096 is refused.
- **Should a design's last search always go without surveys?** A long one, such as the default 6x6,
  uses them, and it's only tested that they lose no solution. Going without would prove every design
  unique, and about double its time. It's `effort_per_single_step` in src/designer.stet.
- **Should a color have a least share?** There's none, so a rare color can show where to begin.
  `design triangle-3` has a color on a single edge of one tile, which has to be on the rim, and
  `design 3x3 --colors 2` has six tiles that are all A. A floor would change or refuse such designs.
- **Should a large answer take several pages?** It's shrunk to fit one, where the tiles' numbers are
  1.4 mm high or less on 16x16, and under 1 mm on 30x1. The report has the answer at any size.
- **Should a large set have patterns as well as inks?** Some of the 53 inks of the default 16x16
  look alike, such as R and AZ, and only their letters tell them apart.

## Rules that must always hold
1. In the answer, every touching pair of edges matches, and each tile is used once.
2. A set is called unique only after a complete search that found one solution and no other.
3. Turning the whole board or swapping identical tiles is never counted as another solution, and
   every other way to fit the tiles is.
4. The tiles that I print are the ones that were searched, and the printed answer is theirs.
5. The order of the tiles, and which way up they're printed, don't give the answer away.
6. The same command gives the same set and the same measure, on any number of cores.

## Other rules
- Tiles are printed on one side, so they can be turned but not flipped. A mirror image of the answer
  that the tiles can make is another solution.
- Turning a tile that looks the same afterward, such as A B A B, isn't another solution.
- A design uses its colors about equally often, since a rare one would show where to begin. They
  start out equal, and a recolored edge takes the rarest, but a color may end below half its share.
- A design may have identical tiles, or a tile of one color.
- The effort is counted in placements and not in time, and setting up each search is charged to it.
  The last search of the finished set is extra.
- Without `--colors`, the design is the one with the longest search, which may not have the fewest
  colors that worked. If the effort runs out before any set is shown to be unique, none is printed.
- The seed is 1 unless it's given.
- In a set's text, a color is one to three capital letters, and `#` begins a comment. The report
  numbers tiles by their order, whatever the comments say.
- `solve --print` sorts and turns the tiles as a design does. If that changes them, it searches them
  again, beyond the effort, and says that the printout has numbers of its own.
- `--print` replaces its file, unless that holds a set, even one with mistakes in it. That's any text
  that begins with a `board` line, apart from comments. It also leaves a file that it can't read.
- The first 26 colors' inks are chosen to look different. Later ones may look alike, so every edge
  also shows its letters.
