test "running totals are the sums so far, modulo 256" (counts: Row) {
  expect running_totals(counts) == row(k => u8.wrap(counts[..k + 1].sum(count => Int(count))))
}

test "each lane owns as many items as its count" (bytes: Row) {
  counts = row(k => bytes[k] % 4)
  var dealt = List<u8>()
  for lane, count in counts { dealt.grow_by(count, u8(lane)) }
  expect owners(running_totals(counts)) == row(k => dealt.get(k) else 63)
}

test "every set bit of every byte is found by its rank" {
  for byte in 0..256 {
    positions = List.filled_by(8, bit => u8(bit)).filter(bit => { (byte >> bit) & 1 == 1 })
    expect nth_set_bit([u8(byte); width], row(k => u8(k)))[..positions.size] == positions
  }
}

test "an offset carries a place into the next row" {
  var starts = Places {}
  starts.set(5, 100)
  places = starts.after([5; width], row(k => u8(k)))
  for k in 0..width {
    expect width * Int(places.rows[k]) + Int(places.lanes[k] % 64) == 100 + k
  }
}
