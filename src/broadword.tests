fn expect_scan_agrees(word: u64) {
  var ones = 0
  for position in 0..64 {
    expect rank(word, position) == ones
    if (word >> position) & 1 == 1 {
      expect select(word, ones) == position
      ones += 1
    }
  }
}

test "any word matches a scan" (word: u64) {
  expect_scan_agrees(word)
  expect_scan_agrees(~word)
}

test "every byte matches a scan, at each place among zeros or ones" {
  for byte in 0..256 {
    for start in 0..64 by 8 {
      expect_scan_agrees(u64(byte) << start)
      expect_scan_agrees(~(u64(byte) << start))
    }
  }
}

test "every block matches a scan" {
  for bits in 0..1 << 16 {
    var rest = u16(bits)
    for n in 0..bits.count_ones() {
      expect select_in_block(u16(bits), u16(n)) == rest.trailing_zeros()
      rest &= rest - 1
    }
  }
}
