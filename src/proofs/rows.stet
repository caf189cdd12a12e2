part of rows

// Each lane has the sum of the `span` counts that end there, modulo 256.
spec fn sums_spans(sums: Rows, counts: Rows, span: Int) -> Bool {
  opaque
  every r in 0..abreast {
    every k in 0..width {
      sums[r][k]
        == (total_before(counts[r], k + 1) - total_before(counts[r], k + 1 - span)).floor_mod(256)
    }
  }
}

proof fn spans_double(counts: Rows, sums: Rows, next: Rows, span: u8) {
  require every r in 0..abreast {
    every k in 0..width {
      next[r][k] == sums[r][k] +% (if k >= span { sums[r][k - span] } else { 0 })
    }
  }

  claim if sums_spans(sums, counts, span) { sums_spans(next, counts, 2 * span) }
}

spec fn halved(ends: Row, item: Int, first: u8, step: u8) -> u8 {
  if ends[(first | (step -% 1)) & 63] <= item { first +% step } else { first }
}

proof fn halving_keeps_the_owner(ends: Row, item: Int, first: u8, step: u8) {
  require step is 1 | 2 | 4 | 8 | 16 | 32, has_owner_among(ends, item, first, 2 * step)
  claim has_owner_among(ends, item, halved(ends, item, first, step), step)
}
