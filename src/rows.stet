// Rows of 64 bytes, which the compiler keeps in vector registers. A *lane* is one byte of a row.
import masks { Lane64 }

part proofs/rows

pub const width = 64

pub type Row = [u8; width]

pub const zeros: Row = [0; width]

pub inline fn row(lane: fn(Lane64) -> u8) -> Row {
  var made = zeros
  for k in 0..width { made[k] = lane(k) }
  made
}

// Looks each lane up in a table. Like the instruction that it becomes, this ignores the top two
// bits of an index.
pub inline fn pick(table: Row, indexes: Row) -> Row { row(k => table[indexes[k] & 63]) }

// Moves each lane's value to a later lane, and fills the first ones with zeros.
pub inline fn shifted(values: Row, distance: u8) -> Row {
  claim every k in 0..width {
    result[k] == if k >= distance { values[k - distance] } else { 0 }
  }

  rotated = pick(values, row(k => u8(k) -% distance))
  row(k => if u8(k) >= distance { rotated[k] } else { 0 })
}

// An instruction's result takes several cycles to arrive, so long chains of them are run on several
// rows abreast.
pub const abreast = 2

pub type Rows = [Row; abreast]
pub type RowNumber = Int where 0 <= it < abreast

pub inline fn each_row(make: fn(RowNumber) -> Row) -> Rows {
  var made: Rows = [[0; width]; abreast]
  for r in 0..abreast { made[r] = make(r) }
  made
}

pub inline fn each_lane(make: fn(RowNumber, Lane64) -> u8) -> Rows {
  each_row(r => row(k => make(r, k)))
}

pub inline fn filled(value: u8) -> Rows { each_lane((_, _) => value) }

pub inline fn look_up(table: Row, indexes: Rows) -> Rows { each_row(r => pick(table, indexes[r])) }

// Returns `chosen` in the lanes whose key is `key`, and `others` in the rest.
pub inline fn blend(keys: Rows, key: u8, chosen: Rows, others: Rows) -> Rows {
  each_lane((r, k) => if keys[r][k] == key { chosen[r][k] } else { others[r][k] })
}

pub inline fn count_ones(bits: Rows) -> Rows { each_lane((r, k) => u8(bits[r][k].count_ones())) }

// Returns the sum of each lane and all those before it in its row, modulo 256.
pub inline fn running_totals(counts: Rows) -> Rows {
  claim every r in 0..abreast { are_totals_of(result[r], counts[r]) }

  prove sums_spans(counts, counts, 1)
  eights = add_earlier(add_earlier(add_earlier(counts, 1), 2), 4)
  add_earlier(add_earlier(add_earlier(eights, 8), 16), 32)
}

pub spec fn are_totals_of(ends: Row, counts: Row) -> Bool {
  every k in 0..width { ends[k] == total_before(counts, k + 1) % 256 }
}

pub spec fn total_before(counts: Row, end: Int) -> Int {
  claim result >= 0

  if end <= 0 { 0 } else { total_before(counts, end - 1) + (counts.get(end - 1) else 0) }
}

inline fn add_earlier(sums: Rows, distance: u8) -> Rows {
  claim every counts: Rows {
    if sums_spans(sums, counts, distance) { sums_spans(result, counts, 2 * distance) }
  } by {
    spans_double(counts, sums, result, distance)
  }

  earlier = each_row(r => shifted(sums[r], distance))
  each_lane((r, k) => sums[r][k] +% earlier[r][k])
}

// Deals out 64 items to each row, so that each lane's share stops at its entry in `ends`. Returns
// the lane that gets each item, with the last lane getting any that are left over.
pub inline fn owners(ends: Rows) -> Rows {
  claim narrows_owners(ends, result, 1)

  eighths = bisect(ends, bisect(ends, bisect(ends, filled(0), 32), 16), 8)
  bisect(ends, bisect(ends, bisect(ends, eighths, 4), 2), 1)
}

spec fn narrows_owners(ends: Rows, lowest: Rows, span: Int) -> Bool {
  every r in 0..abreast {
    every item in 0..width { has_owner_among(ends[r], item, lowest[r][item], span) }
  }
}

// The item's owner is among the `span` lanes from the first on. The lane before them has had all
// its share, and the last of them hasn't.
spec fn has_owner_among(ends: Row, item: Int, first: u8, span: Int) -> Bool {
  opaque
  last = first + span - 1
  span > 0
    and first % span == 0
    and last < width
    and (first == 0 or ends[first - 1] <= item)
    and (last == width - 1 or item < ends[last])
}

inline fn bisect(ends: Rows, lowest: Rows, step: u8) -> Rows {
  proved require step is 1 | 2 | 4 | 8 | 16 | 32, narrows_owners(ends, lowest, 2 * step)
  claim narrows_owners(ends, result, step) by {
    prove every r in 0..abreast {
      every item in 0..width {
        result[r][item] == halved(ends[r], item, lowest[r][item], step)
      }
    }

    prove every r in 0..abreast {
      every item in 0..width { has_owner_among(ends[r], item, result[r][item], step) }
    } by {
      halving_keeps_the_owner(ends[r], item, lowest[r][item], step)
    }
  }

  middles = each_lane((r, k) => lowest[r][k] | (step - 1))
  probes = each_row(r => pick(ends[r], middles[r]))
  each_lane((r, k) => if probes[r][k] <= u8(k) { lowest[r][k] +% step } else { lowest[r][k] })
}

// Returns the position of a bit that's set, given how many of the byte's set bits are below it.
pub inline fn nth_set_bit(bits: Rows, ranks: Rows) -> Rows {
  claim every r in 0..abreast {
    every k in 0..width {
      if ranks[r][k] < bits[r][k].count_ones() {
        is_nth_set_bit(result[r][k], bits[r][k], ranks[r][k])
      }
    }
  }

  low = each_lane((r, k) => bits[r][k] & 15)
  in_low = count_ones(low)
  nibbles =
    each_lane((r, k) => if ranks[r][k] < in_low[r][k] { low[r][k] } else { bits[r][k] >> 4 })
  left = each_lane((r, k) => min(ranks[r][k], ranks[r][k] -% in_low[r][k]))
  found = look_up(nth_in_nibble, each_lane((r, k) => nibbles[r][k] | (left[r][k] <<% 4)))
  each_lane((r, k) => if ranks[r][k] < in_low[r][k] { found[r][k] } else { found[r][k] +% 4 })
}

spec fn is_nth_set_bit(position: u8, bits: u8, rank: u8) -> Bool {
  position < 8
    and (bits >> position) & 1 == 1
    and (bits & ((u8(1) << position) - 1)).count_ones() == rank
}

// The entry at `16 * rank + nibble` is the position of the nibble's set bit with that rank.
const nth_in_nibble: Row = row(k => {
  var nibble = u8(k % 16)
  for _ in 0..k / 16 { nibble &= nibble -% 1 }
  u8(nibble.trailing_zeros())
})

// Return the byte of a bitset that stands for each number, and the bit within that byte.
pub inline fn byte_of(numbers: Rows) -> Rows { each_lane((r, k) => numbers[r][k] >> 3) }
pub inline fn bit_of(numbers: Rows) -> Rows { look_up(single_bits, numbers) }

const single_bits: Row = row(k => u8(1) << (k % 8))

// A *page* is the largest table that one instruction can read.
pub const page_size = 128

pub type Page = [u8; page_size]

// For each lane, a place in a table of several pages.
pub data Places { pages: Rows, offsets: Rows }

// Reads the places that are on one page, and leaves the other lanes as they are in `found`.
pub inline fn Places.read(self, number: Size, page: Page, found: Rows) -> Rows {
  blend(@pages, u8(number), @read_first(page), found)
}

// Reads every place as if it were on the given page.
pub inline fn Places.read_first(self, page: Page) -> Rows {
  each_lane((r, k) => page[@offsets[r][k] & 127])
}

// Where each of 64 lists begins in a table of several pages.
pub data Starts { pages: Row = zeros, offsets: Row = zeros }

pub inline fn Starts.get(self, list: Size) -> Size {
  page_size * Int(@pages[list]) + Int(@offsets[list])
}

pub fn Starts.set(edit self, list: Size, place: Size) {
  claim @get(list) == place and @offsets[list] < page_size
  claim every other in 0..width { other == list or @get(other) == (old self).get(other) }

  @pages[list] = u8(place / page_size)
  @offsets[list] = u8(place % page_size)
}

// Finds an item of a list for each lane. No list may be longer than a page.
pub inline fn Starts.places(self, lists: Rows, items: Rows) -> Places {
  claim every r in 0..abreast {
    every k in 0..width {
      (list, item) = (lists[r][k], items[r][k])
      if list < width and item < page_size and @offsets[list] < page_size and @pages[list] < 255 {
        page_size * result.pages[r][k] + (result.offsets[r][k] & 127) == @get(list) + item
      }
    }
  }

  (pages, starts) = (look_up(@pages, lists), look_up(@offsets, lists))
  offsets = each_lane((r, k) => starts[r][k] +% items[r][k])
  Places { pages: each_lane((r, k) => pages[r][k] +% (offsets[r][k] >> 7)), offsets }
}
