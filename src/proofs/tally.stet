part of tally

proof fn counting_by_shifts(bits: u64, lane: Int) {
  require 0 <= lane < width
  claim (bits <<% (width - 1 - lane)).count_ones() == bits_before(bits, lane + 1)

  if lane > 0 {
    counting_by_shifts(bits, lane - 1)
    one_more_bit_is_counted(bits, lane)
  }
}

proof fn one_more_bit_is_counted(bits: u64, lane: Int) {
  require 0 < lane < width
  claim (bits <<% (63 - lane)).count_ones()
    == (bits <<% (64 - lane)).count_ones() + Int(has_bit(bits, lane))

  word = bits <<% (63 - lane)
  the_top_bit_is_counted(word)
}

proof fn the_top_bit_is_counted(word: u64) {
  claim word.count_ones() == (word <<% 1).count_ones() + Int(word >> 63 == 1)
}

proof fn each_wrap_is_a_fall(counts: Row, ends: Row, falls: u64, lane: Int) {
  require 0 <= lane < width
  require every k in 0..width { has_bit(falls, k) == (k > 0 and ends[k] < ends[k - 1]) }
  claim if are_totals_of(ends, counts) {
    256 * bits_before(falls, lane + 1) + ends[lane] == total_before(counts, lane + 1)
  }

  if lane > 0 { each_wrap_is_a_fall(counts, ends, falls, lane - 1) }
}
