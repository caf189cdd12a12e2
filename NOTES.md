# Notes

## Rules that must always hold
1. In the answer, every touching pair of edges matches, and each tile is used once.
2. A set is called unique only after a complete search that found one solution and no other. For a
   set that's designed or printed, that holds with nothing assumed of surveys.
3. Turning the whole board or swapping identical tiles is never counted as another solution, and
   every other way to fit the tiles is. An ambiguous set is shown with two real, different ones.
4. The same command gives the same set and the same measure on any number of cores, and a unique set
   keeps its measure whatever the order of its lines.
5. The printed tiles are the ones that were searched. The printed answer is theirs, and shows every
   tile in its place and turn, in type of at least 2 mm, on any board.
6. The order of the tiles, and which way up they're printed, don't give the answer away.
7. A card's clues can be finished in just one way, and that's the answer as it's shown.
8. Each card has every clue of the card before it.
9. No page of a card shows anything of the answer but that card's clues.
10. A color is drawn the same way on every page of a printout, and `--recolor` changes nothing but
    the edges' inks and letters.
11. `--recolor` never draws two of a set's colors as one, even if the box would still be unique.
12. `--print` never replaces a file, unless it's empty or begins as a printout does.

## Other rules
These are the ones that neither SPEC.md nor README.md gives.

### Sets
- The rim is colored like any other edge.
- Tiles are printed on one side, so they can be turned but not flipped. A mirror image of the answer
  that the tiles can make is another solution.
- Turning a tile that looks the same afterward, such as A B A B, isn't another solution.
- In a set's text, a color is one to three capital letters, and `#` begins a comment. The report
  numbers tiles by their order, whatever the comments say.
- A report or a printout says "an" before a board that's 8, 11, 18, 80 to 89 or 800 to 899 wide, and
  "a" before any other.

### Designs and effort
- A design's colors start out in equal shares, and a repainted edge takes the rarest, but a color
  may end up on a single edge. A design may have identical tiles, or a tile of one color.
- Without `--colors`, the design has the number of colors whose first unique set had the longest
  search, which may not be the fewest that worked.
- Setting up each of a design's searches is charged to its effort. If that runs out before any set
  is shown to be unique, none is printed.
- When a scout finds two solutions, the report counts its placements and the search's, and the sum
  is within the effort. So `--effort 1` leaves no room for a scout, and `--effort 2` may not. A
  scout that doesn't find two is extra to the effort, and isn't counted.

### Hint cards
- `hints` refuses a set that's too large, a bad list or a number out of range before any search,
  even if the set isn't unique. A list of numbers has only digits, and single commas between.
- Of the spaces with the fewest fits, the careful player takes the first in reading order. They lay
  each fit in turn, go on and take it back. Fits that look the same count once, and they don't stop
  at a finished board.
- When clues are taken out, a turned answer that looks different is a second board. Of the clues
  that would leave the fewest tries, the one that goes shares an edge with the most clues, and then
  is first in reading order.
- Cards come largest limit first, and limits that give the same clues make one card. A card may have
  no clues, or every tile. `--effort` limits the search, and not the choice of clues.

### Printouts
- With `--print`, `solve` and `hints` first give the report that they would without it, within the
  effort. They only make the last search if that says unique.
- They sort and turn the printed tiles as a design does. If that changes them, they say that the
  printout has numbers of its own. The listed cards keep the report's numbers.
- The board is cut evenly into bands of rows, and each band from left to right, whatever
  `--tile-size` is. Each of those parts has a page, and all have one scale: the shortest edge, in
  whole millimeters, that gives type of 2 mm.
- A part's page counts rows from the top, and spaces from the left end of their own row. Its map is
  at least 3 mm each way, so a thin board's isn't to scale.
- A card's parts are cut and scaled as the answer's are, and a part with no clue on it is printed
  too. A card with no clues has no parts.
- `--print` checks its file again just before it saves, so it refuses one that the command's own
  output went to. A link, even /dev/stdout, counts as the file that it leads to. A file that can't
  be read is left alone, with exit code 3.
- A printout's first two lines each end in LF, with nothing before them, not even a byte order mark.
- A `--recolor` list of the wrong form, even `A=M,A=M`, is refused before any search, with or
  without `--print`. With `--print`, one that would draw two colors as one is refused even if the
  set isn't unique.
