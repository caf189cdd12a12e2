test "running totals are the sums so far, modulo 256" (counts: Rows) {
  expect running_totals(counts)
    == each_lane((r, k) => u8.wrap(counts[r][..k + 1].sum(count => Int(count))))
}

test "each lane owns as many items as its count" (bytes: Rows) {
  counts = each_lane((r, k) => bytes[r][k] % 4)
  for r, found in owners(running_totals(counts)) {
    var dealt = List<u8>()
    for lane, count in counts[r] { dealt.grow_by(count, u8(lane)) }
    expect found == row(k => dealt.get(k) else 63)
  }
}

test "every set bit of every byte is found by its rank" {
  for byte in 0..256 {
    positions = List.filled_by(8, bit => u8(bit)).filter(bit => { (byte >> bit) & 1 == 1 })
    for found in nth_set_bit(filled(u8(byte)), each_lane((_, k) => u8(k))) {
      expect found[..positions.size] == positions
    }
  }
}

test "a list can run on into the next page" {
  var starts = Starts {}, pages: [Page; 2] = [[0; page_size]; 2]
  starts.set(5, 100)
  for place in 0..256 { pages[place / page_size][place % page_size] = u8(place) }
  places = starts.places(filled(5), each_lane((_, k) => u8(k)))
  expect places.read(1, pages[1], places.read_first(pages[0])) == each_lane((_, k) => u8(100 + k))
}
