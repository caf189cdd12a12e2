// Rows of 64 bytes, which the compiler keeps in vector registers. A *lane* is one byte of a row.
import masks { Lane64 }

pub const width = 64

pub type Row = [u8; width]

pub const zeros: Row = [0; width]

pub inline fn row(lane: fn(Lane64) -> u8) -> Row {
  var made = zeros
  for k in 0..width { made[k] = lane(k) }
  made
}

// Looks each lane up in a table. Like the instruction that it becomes, this ignores the top two
// bits of an index.
pub inline fn pick(table: Row, indexes: Row) -> Row { row(k => table[indexes[k] & 63]) }

// Returns `chosen` in the lanes whose key is `key`, and `others` in the rest.
pub inline fn blend(keys: Row, key: u8, chosen: Row, others: Row) -> Row {
  row(k => if keys[k] == key { chosen[k] } else { others[k] })
}

pub inline fn count_ones(bits: Row) -> Row { row(k => u8(bits[k].count_ones())) }

// Returns the sum of each lane and all those before it, modulo 256.
pub inline fn running_totals(counts: Row) -> Row {
  add_earlier(
    add_earlier(add_earlier(add_earlier(add_earlier(add_earlier(counts, 1), 2), 4), 8), 16),
    32,
  )
}

inline fn add_earlier(sums: Row, distance: u8) -> Row {
  earlier = shifted(sums, distance)
  row(k => sums[k] +% earlier[k])
}

// Moves each lane's value to a later lane, and fills the first ones with zeros.
pub inline fn shifted(values: Row, distance: u8) -> Row {
  rotated = pick(values, row(k => u8(k) -% distance))
  row(k => if u8(k) >= distance { rotated[k] } else { 0 })
}

// Deals out 64 items in order, so that each lane's share stops at its entry in `ends`. Returns the
// lane that gets each item, with the last lane getting any that are left over.
pub inline fn owners(ends: Row) -> Row {
  eighths = bisect(ends, bisect(ends, bisect(ends, zeros, 32), 16), 8)
  bisect(ends, bisect(ends, bisect(ends, eighths, 4), 2), 1)
}

inline fn bisect(ends: Row, lowest: Row, step: u8) -> Row {
  probes = pick(ends, row(k => lowest[k] | (step - 1)))
  row(k => if probes[k] <= u8(k) { lowest[k] +% step } else { lowest[k] })
}

// Returns the position of a bit that's set, given how many of the byte's set bits are below it.
pub inline fn nth_set_bit(bits: Row, ranks: Row) -> Row {
  low = row(k => bits[k] & 15)
  in_low = count_ones(low)
  nibbles = row(k => if ranks[k] < in_low[k] { low[k] } else { bits[k] >> 4 })
  left = row(k => if ranks[k] < in_low[k] { ranks[k] } else { ranks[k] -% in_low[k] })
  found = pick(nth_in_nibble, row(k => nibbles[k] | (left[k] <<% 4)))
  row(k => if ranks[k] < in_low[k] { found[k] } else { found[k] +% 4 })
}

// The entry at `16 * rank + nibble` is the position of the nibble's set bit with that rank.
const nth_in_nibble: Row = row(k => {
  var nibble = u8(k % 16)
  for _ in 0..k / 16 { nibble &= nibble -% 1 }
  u8(nibble.trailing_zeros())
})

// Returns the bit that stands for each number, within its byte of a bitset.
pub inline fn bit_of(numbers: Row) -> Row { pick(single_bits, numbers) }

const single_bits: Row = row(k => u8(1) << (k % 8))

// For each lane, a place in a table that takes several rows.
pub data Places { rows: Row = zeros, lanes: Row = zeros }

pub inline fn Places.get(self, lane: Size) -> Size { width * Int(@rows[lane]) + Int(@lanes[lane]) }

pub fn Places.set(edit self, lane: Size, place: Size) {
  @rows[lane] = u8(place / width)
  @lanes[lane] = u8(place % width)
}

// Picks a place for each lane, and goes on from there by an offset that's less than a row.
pub inline fn Places.after(self, indexes: Row, offsets: Row) -> Places {
  (rows, starts) = (pick(@rows, indexes), pick(@lanes, indexes))
  lanes = row(k => starts[k] +% offsets[k])
  Places { rows: row(k => if lanes[k] >= width { rows[k] +% 1 } else { rows[k] }), lanes }
}
