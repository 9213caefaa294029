import ./rows { Texture, row, to_words }

fn stored(bits: [Bool]) -> (Form, List<u8>) {
  var words = [u64(0); blocks], bytes = List<u8>()
  for b, word in to_words(bits) { words[b] = word }
  form = write(words, bits.size, edit bytes)
  (form, bytes)
}

// What follows a stretch mustn't affect it, so this puts ones there.
fn expect_scan_agrees(bits: [Bool]) {
  (form, bytes) = stored(bits)
  padded = bytes + List.filled(padding, u8(0xff))
  stretch = Stretch { form, bytes: padded }
  var ones = 0
  for position, bit in bits {
    expect stretch.get(position) == bit and stretch.rank(position) == ones
    expect stretch.select(bit, if bit { ones } else { position - ones }) == position
    ones += Int(bit)
  }
}

// The size of the coded form, worked out from the format's description alone.
fn coded_bytes(bits: [Bool]) -> Int {
  counts = bits.chunks(64).map(chunk => chunk.count(bit => bit)).sorted()
  var planes = 0, number_bits = 0
  while counts[counts.size - 1] - counts[0] >= 1 << planes { planes += 1 }
  for count in counts {
    var patterns = i128(1), width = 0
    for k in 0..count { patterns = patterns * (64 - k) / (k + 1) }
    while patterns > 1 << width { width += 1 }
    number_bits += width
  }

  4 * planes + number_bits.ceil_div(8)
}

fn expect_smaller_form(bits: [Bool]) {
  (form, bytes) = stored(bits)
  expect form.is_coded() == (coded_bytes(bits) < bits.size.ceil_div(8))
  expect bytes.size == min(coded_bytes(bits), bits.size.ceil_div(8))
}

test "a coded stretch, worked by hand" {
  // Blocks 0 and 9 have a count of 1, so there's one plane. Their numbers are 1 and 63.
  (form, bytes) = stored(List.filled_by(size, i => i == 49 or i == 9 * 64 + 15))
  expect form == Form.coded(0, 1)
  expect bytes == [0b1, 0b10, 0, 0, 0b11_000001, 0b1111]
}

test "a plain stretch, worked by hand" {
  (form, bytes) = stored([true, false, true, true, false, false, false, false, true])
  expect form == Form.plain(4, 0, 0) and bytes == [0b1101, 0b1]
}

test "a stretch of all zeros or all ones takes no bytes" {
  (form, bytes) = stored(List.filled(size, each(false, true)))
  expect form.is_coded() and bytes.is_empty()
}

test "a tie stays plain" {
  // One block with a count of 1 is coded in a byte.
  expect not stored(List.filled_by(8, i => i == 0)).0.is_coded()
  expect stored(List.filled_by(9, i => i == 0)).0.is_coded()
}

test "the smaller form is chosen" (texture: Texture, length: Length, seed: u8) {
  expect_smaller_form(row(texture, length, seed))
}

test "the smaller form is chosen where the two are close" {
  for percent in 35..=65 { expect_smaller_form(row(:scattered(percent), size, percent)) }
}

test "queries match a scan" (texture: Texture, length: Length, seed: u8) {
  expect_scan_agrees(row(texture, length, seed))
}

test "queries match a scan with each number of planes" {
  planes = each(0..=7)
  most = min((1 << planes) - 1, 64)
  bits = List.filled_by(size, i => i * 37 % 64 < most * (i / 64 % 4) / 3)
  expect stored(bits).0 == Form.coded(0, planes)
  expect_scan_agrees(bits)
}

test "queries match a scan when the widest numbers start at every bit of a byte" {
  bits = row(:alternating, size, 0)
  expect stored(bits).0 == Form.coded(32, 0)
  expect_scan_agrees(bits)
}

test "queries match a scan when a plain stretch has a block of all zeros or all ones" {
  bits = List.filled(64, each(false, true)) + row(:alternating, size - 64, 0)
  expect not stored(bits).0.is_coded()
  expect_scan_agrees(bits)
}
