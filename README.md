# edgematch

edgematch is a command for makers of tabletop puzzles. It designs a set of square or triangular
tiles whose colored edges match in just one way, and makes that way hard to find. It gives you the
tiles to print, hint cards for a player who's stuck, and the answer.

## Making a box with hint cards
Build the program, design a set, and then make its cards and its printout:

    stet build -o tmp/edgematch
    tmp/edgematch design 6x6 > box.txt
    tmp/edgematch hints box.txt --print box.html

`design` writes each tile's colors, clockwise, and then a report with the answer. So box.txt has:

    board 6x6
    A A C B  # 1
    A A J C  # 2
    ...
    # 36 tiles in 11 colors, for a 6x6 board.
    # Unique: a complete search of 109,639,341 placements found one solution.
    #
    # The answer, with each tile's colors clockwise from its top left corner:
    ...

A set is *unique* if it has just one solution. Turning the board or swapping identical tiles doesn't
count as another. The program makes a *placement* each time it tries a tile on a space, and the
number of placements in a complete search is the set's *measure*. The higher that is, the harder the
answer is to find.

Nobody will finish a 6x6 unaided, so `hints` makes cards, from hard to easy. Each shows some tiles
in place, called *clues*. The command lists the cards, and not the answer:

    36 tiles in 11 colors, for a 6x6 board.
    Unique: a complete search of 109,639,341 placements found one solution.

    Card 1: 3 clues, 665 tries.
      row 4, space 3: 26(I I C J)
      row 6, space 1: 1(C B A A)
      row 6, space 3: 22(C F F H)

    Card 2: 4 clues, 105 tries.
    ...

A card's *tries* say how hard it is for a person. They're how often a careful player lays a tile, if
they always take the space with the fewest fits and go through every possibility.

Print box.html from a browser at 100%, on A4 or US Letter, and cut out the tiles on its first
sheets. The cards come next, and then the answer, each starting a page. A stuck player takes the
next card, which only adds clues.

If a card or the answer has any type under 2 mm, more pages draw it in parts that are large enough
to read. Each part shows where it belongs, in words and on a map.

### Other boards and your own sets
`design` takes a board like `5x4` for square tiles, or `triangle-4` or `hexagon-2` for triangular
ones, where the number is the length of a side. A board can have up to 4,096 tiles, and `hints`
takes up to 256. For a box without cards, give `--print` to `design` or `solve`:

    tmp/edgematch design 3x3 --print small.html > small.txt
    tmp/edgematch solve small.txt

`solve` reads a set from a file or standard input, such as one that you've edited. It says whether
the set is unique, ambiguous (with more than one solution), impossible (with none) or undecided (if
the effort ran out). `hints` reads and searches a set in the same way. If the printed tiles have to
be sorted and renumbered, the printed cards and answer have the new numbers.

**Some sets can stall `solve` and `hints`,** even ambiguous ones, and nothing is printed meanwhile.
If yours does, limit the search with `--effort`, as in `--effort 1000`.

On boards such as 3x3 and triangle-4, the answer's middle tile lies just as a design lists it. A
card fixes which way up the board is, so that's a small extra clue for a player who knows it.

### Options
| Option | Meaning |
|-|-|
| `--print FILE` | Save a unique set's tiles, any cards and the answer as HTML. |
| `--tile-size MM` | Print edges of this length, which is 40 mm by default. |
| `--recolor LIST` | Print some colors as others, as in `H=R,K=M`. |
| `--effort N` | Try about N million placements. `design` takes 1,000 by default, and the others search until they're done. |
| `--colors N` | Design with exactly N colors, which may give a harder set than the default. |
| `--seed N` | Design another set. The seed is 1 by default. |
| `--tries LIST` | Give `hints` a limit of 1 to 1000000 tries for each card. The default is `3000,300,30`. |
| `--keep LIST` | Have `hints` keep these tiles as clues on every card. They're numbered as in the report. |

An option that's given twice is refused, even with the same value, so put a whole list in one.

The type on the sheets of tiles shrinks with `--tile-size`, and has no least size. At
`--tile-size 10`, a 6x6's tiles are numbered in type of 1.2 mm, with no warning.

The default design is only the hardest that the designer came across. Other `--colors` may be
harder: the default 4x4 has a measure of 82,531, and `--colors 11` gives 139,658. More `--effort`
may not give a harder set, and can give an easier one.

Before a design is shown, or `--print` saves anything, the very tiles that go in the box get a
*last search*. It's complete, takes no unproved shortcut, and is beyond the effort. It can take
about ten times as long as plain `solve`.

### Choosing how hard the cards are
Clues are taken out of the answer one at a time, each time the one that leaves the fewest tries,
until none can go without passing the card's limit in `--tries` or allowing a second way to finish.
Every empty space takes a try, so a limit of 30 leaves at most 30 spaces empty, and a large board
wants larger limits. For a design of 256 tiles, choosing the clues takes under a second with the
default limits, and up to about 30 s with the largest.

### Choosing the printed colors
An H on its side reads like an I, and K's navy is nearly black. This prints others in their place:

    tmp/edgematch hints box.txt --recolor H=R,K=M --print box.html

Every page then has R's ink and letter on each H edge, and M's on each K edge. The tiles keep their
numbers, places and turns, and the set, the report and the listed cards keep their own letters.
`design` and `solve` take the option too. The inks of the first 26 colors, A to Z, are chosen to
look different. Later ones may look alike, and then only their letters tell them apart.

The pairs all apply at once, so `A=B,B=A` swaps two colors. A pair whose left color isn't in the set
does nothing, so one list can serve many boxes. A list has no spaces, and no color on the left twice.

`--print` refuses a list that would draw two of the set's colors as one, since the box could then
have other solutions. So if a set has both H and R, `H=R` needs a pair that moves R to a color that
the set lacks, as in `H=R,R=Z`. `solve` and `hints` refuse before they search. `design` shows its
set first, which you can give to `solve` with a better list. Either way, no printout is saved and
the exit code is 2.

### Exit codes and existing files
The program exits with 0 for a unique set, 1 if it has none to show, 2 for bad input, and 3 if it
couldn't write its output. When it exits with 1, the file of `--print` is left as it was, and
standard error says that nothing was saved to it.

`--print` only replaces a file that's empty, or that begins with exactly the two lines that every
printout does:

    <!doctype html>
    <meta charset="utf-8">

Any other is refused before any search, with exit code 2. That can't protect what another program is
about to write: with `--print f | tee f`, f may still be empty when it's checked.

## What's proved, and what's only tested
The proofs are about the tiles, answers and cards inside the program. Reading your set and options,
writing the text and drawing the pages are only tested. So is one shortcut of the search, called a
*survey*, which passes over many dead ends at once.

**These rules are proved:**
- Every set that's designed or printed has no solution but its answer. Nothing is assumed of
  surveys. That the answer itself fits is checked on every run.
- A set that the report of `solve` or `hints` calls unique has no other solution, and one that it
  calls impossible has none. **For 13 to 256 tiles, this assumes that no survey leaps past a
  solution.** No other rule here assumes that, so use `--print` to be sure that a set is unique.
- A card's clues are from the answer, and any way to finish them looks just like it, the same way
  up. That's the answer of `solve` for a listed card, and the printed answer for a printed one.
- Each card has every clue of the card before it, and the tiles of `--keep`.
- Each limit of `--tries` has a card whose stated tries are within it. Counting the tries, and
  taking out clues until no more can go, are only tested.
- The only tiles drawn on a card's pages are its clues.
- The report has the verdict, answer and measure of a search of its very tiles. A printout has the
  tiles, answer and measure of its last search.
- `--recolor` changes the sheets, cards and answer alike. No two of a set's colors become one,
  though their inks may look alike, so the box still has one solution and each card leads only to
  it. A list is only refused for merging colors if it really would.
- Designed and printed tiles are sorted and turned by the set's own colors alone, and not by where
  they go in the answer.
- A search is only undecided once its count of placements has reached its limit.
- When a board is cut into parts, each space is in exactly one.
- Which edges touch, and how a board can be turned, follow from where its spaces' corners are.
- The check of a layout accepts it exactly when each tile is used once and all touching edges match.
  The check of two layouts calls them alike exactly when they show the same colors, turned or not.
- No file is replaced unless it was empty or began as a printout does when it was last checked, or
  wasn't there yet. Pipes and devices aren't checked.

The proofs are about runs that finish. They don't say that one will, or rule out a panic. Of a
survey, only some arithmetic and lookup tables are proved (in src/rows.stet, lookups.stet,
screens.stet and tally.stet), and not its result. The lemmas are in src/proofs/.

**These are checked on every run,** with a panic if the check fails:
- Every solution that's shown passes the check of a layout.
- The two that are shown for an ambiguous set aren't alike, so a turn or a swap never makes a set
  ambiguous.
- A board's turns keep its spaces whole and touching edges together, each can be undone, and any two
  make a third or none. The proof of uniqueness rests on that check.
- The last search of a design, or for a printout, agrees with the one before it: the set is unique,
  with the same measure. Otherwise no design is shown, and nothing is saved.
- Before any `--recolor`, a printed card's clues show the same colors as the listed card's, and take
  as many tries.

**These are only tested:**
- Surveys change no verdict or measure of plain `solve`, nor which set is designed. A search that
  leaps is compared with one that makes every placement singly (src/walk.tests and
  src/search.tests), on each side of the limits on tiles and colors, and on answers that a turn
  leaves as they were. test/designs.sh pins ten whole designs.
- A unique set has the same measure in any order.
- Of sets that are cut from a board colored at random in 2 to 4 colors, at least 99 in 100 are
  decided at `--effort 20`, on each of 5x5, 6x6, 5x7, 7x7, 9x9, triangle-5, triangle-7 and hexagon-3
  (test/easy_sets.stet). The scout that helps with those (see below) keeps to its share and counts
  its placements rightly.
- The search itself finds each solution just once, and counts its placements rightly. Its solutions,
  and the designs' uniqueness, are also counted by a plain solver that shares no code with it
  (src/model.tests).
- A board's spaces are laid out in its shape.
- Sorting and turning the tiles for a printout leaves them the same tiles.
- A set is read faithfully, and the text and the drawing show it and its answer faithfully. Both are
  read back, and the drawing is measured.
- An answer has parts just when its first page has type under 2 mm. They show each tile once, whole,
  in its place and turn, in type of at least 2 mm, and their words and maps say where they belong.
- A card's tries, and which clues it has, are those of a plain version of the rules
  (src/hints_model.tests).
- A card's pages outline every space, and draw each clue just as the answer's pages do. It has parts
  just when its first page has type under 2 mm. The other pages are those of `solve --print`.
- A recolored printout is the usual one, apart from its edges' inks and letters.
- The designer finds a set, and starts with its colors in equal shares.
- The result is the same on any number of cores.

## How it works
You don't need this section to make a box.

The search fills the board in a spiral from the middle. It keeps a bitset of tile rotations for each
color and side, so a space's candidates are the intersection of two of those and the unused tiles.

Nearly every placement leads to a dead end, so the backtracking loop (src/walk.stet) has a survey
(src/survey.stet) make the ones ahead of it in bulk. That takes the same intersections for 64
layouts at once, in vector registers, and counts the placements in the loop's own order. The loop
then leaps past them, so it finds just what it would have found alone, with the same measure.

A bad choice early on can keep the search from a set's many solutions. So once `solve` or `hints`
has made a million placements, a *scout* (src/scout.stet) gets one for each thousand of the
search's. It makes short searches with the tiles shuffled, and if those find two solutions, the set
is ambiguous. Otherwise the report is just what it would have been without it.

The designer colors a board at random and cuts it up. While the search finds a rival solution, it
repaints an edge that the rival depends on. It does that with fewer and fewer colors, and spends
what effort is left on small changes that lengthen the search.

On four cores with AVX-512, a long search makes 2 to 4 billion placements a second, and with only
AVX2 it takes about four times as long. Surveys serve sets of 13 to 256 tiles that keep to the first
64 colors, with none on more than 32 edges. Other sets go a placement at a time, from 100 million a
second on 20x20 down to 10 million on the largest board, where the default effort takes over a
minute. With the defaults, these take under 20 MB:

| Board | Tiles | Colors | Measure | Time |
|-|-:|-:|-:|-:|
| 4x4 | 16 | 7 | 82,531 | 0.5 s |
| 5x5 | 25 | 9 | 4,897,094 | 0.7 s |
| 6x6 | 36 | 11 | 109,639,341 | 1.0 s |
| hexagon-2 | 24 | 11 | 1,037,443 | 0.7 s |
| hexagon-3 | 54 | 25 | 167,658,145 | 0.9 s |
| 16x16 | 256 | 53 | 44,609,737 | 1.0 s |

Each module's tests are beside it, and those in src/commands/ run whole commands on a simulated
machine. The scripts in test/ try larger sets, and `stet test --thorough --scripts` runs them with
the rest. Two longer checks are run by hand, as their first lines say. slow/surveys.stet compares
surveys with single steps on every board of up to 256 tiles, and slow/boards.stet sets up every
board.
