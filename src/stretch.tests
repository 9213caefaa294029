import ./pile { Pile }
import /tests/rows { Texture, row, to_words }

fn words_of(bits: [Bool]) -> Words {
  var words = [u64(0); word_count]
  for w, word in to_words(bits) { words[w] = word }
  words
}

fn stored(bits: [Bool]) -> (Form, List<u8>) {
  var bytes = Pile<u8>.new(0)
  form = write(words_of(bits), bits.size, edit bytes)
  (form, bytes.finish())
}

// What follows a stretch mustn't affect it, so this puts ones there. The exception is a short plain
// stretch, which is the last in its vector, and counts on the zeros that follow that.
fn expect_scan_agrees(bits: [Bool]) {
  (form, bytes) = stored(bits)
  zeros = if form.is_coded() { 0 } else { plain_bytes - bytes.size }
  padded = bytes + List.filled(zeros, u8(0)) + List.filled(padding, u8(0xff))
  stretch = Stretch.new(form, bits.count(bit => bit), padded[..padding], proof_only(words_of(bits)))
  var ones = 0
  for position, bit in bits {
    expect stretch.get(position) == bit and stretch.rank(position) == ones
    expect stretch.select(bit, if bit { ones } else { position - ones }) == position
    ones += Int(bit)
  }

  // Expanding doesn't count on those zeros, or on any padding.
  expect expand(bytes, form, bits.size) == words_of(bits)
  expect expand(bytes + List.filled(padding, u8(0xff)), form, bits.size) == words_of(bits)
}

// The size of the coded form, worked out from the format's description alone.
fn coded_bytes(bits: [Bool]) -> Int {
  whole = bits + List.filled(1024 - bits.size, false)
  rare_bit = bits.count(bit => bit) <= 512
  counts = whole.chunks(16).map(chunk => chunk.count(bit => bit == rare_bit))
  if counts.all(count => count <= 1) and counts.sum() <= 4 { return 2 * counts.sum() }

  var planes = 0, number_bits = 0
  while counts.any(count => count >= 1 << planes) { planes += 1 }
  for count in counts {
    var patterns = 1, width = 0
    for k in 0..count { patterns = patterns * (16 - k) / (k + 1) }
    while patterns > 1 << width { width += 1 }
    number_bits += width
  }

  8 * planes + number_bits.ceil_div(8)
}

fn expect_smaller_form(bits: [Bool]) {
  (form, bytes) = stored(bits)
  expect form.is_coded() == (coded_bytes(bits) < bits.size.ceil_div(8))
  expect bytes.size == min(coded_bytes(bits), bits.size.ceil_div(8))
}

test "a coded stretch, worked by hand" {
  // Block 0 has a count of 1 and the number 5. Block 9 has a count of 2 and the number 119.
  is_flipped = each(false, true)
  bits = List.filled_by(size, i => (i == 5 or i == 9 * 16 + 14 or i == 9 * 16 + 15) != is_flipped)
  (form, bytes) = stored(bits)
  expect form == Form.with_planes(is_flipped, 2)
  expect bytes[..16] == [0b1, 0, 0, 0, 0, 0, 0, 0, 0, 0b10, 0, 0, 0, 0, 0, 0]
  expect bytes[16..] == [0b0111_0101, 0b111]
}

test "a listed stretch, worked by hand" {
  is_flipped = each(false, true)
  (form, bytes) = stored(List.filled_by(size, i => (i == 5 or i == 63 * 16 + 15) != is_flipped))
  expect form == Form.listed(is_flipped, 2) and bytes == [0x05, 0x00, 0xff, 0x03]
}

test "a plain stretch, worked by hand" {
  (form, bytes) = stored([true, false, true, true, false, false, false, false, true])
  expect form == plain_form and bytes == [0b1101, 0b1]
}

test "a stretch of all zeros or all ones takes no bytes" {
  (form, bytes) = stored(List.filled(size, each(false, true)))
  expect form.is_coded() and bytes.is_empty()
}

test "a tie stays plain" {
  // One listed block takes 2 bytes.
  expect not stored(List.filled_by(16, i => i == 0)).0.is_coded()
  expect stored(List.filled_by(17, i => i == 0)).0.is_coded()

  // One block with a count of 2 is coded in 17 bytes.
  expect not stored(List.filled_by(8 * 17, i => i < 2)).0.is_coded()
  expect stored(List.filled_by(8 * 17 + 1, i => i < 2)).0.is_coded()
}

// These two show where coding misses a saving. That's settled, and saved vectors depend on it.
test "a short stretch is coded with the zeros that fill it out" {
  expect stored(List.filled(300, false)).1.is_empty()
  expect stored(List.filled(300, true)).0 == plain_form
  expect stored(List.filled(1000, true)).1.size == 42
}

test "only the rarer bit is tried" {
  // One full block needs a fifth plane. Flipped, there would be four, and so 121 bytes.
  counts = [16] + List.filled(8, 5) + List.filled(55, 4)
  bits = List.filled_by(size, i => i % 16 < counts[i / 16])
  expect coded_bytes(bits) == 129 and stored(bits).0 == plain_form
}

test "the smaller form is chosen" (texture: Texture, length: Length, seed: u8) {
  expect_smaller_form(row(texture, length, seed))
}

test "the smaller form is chosen where the two are close" {
  for percent in 25..=75 { expect_smaller_form(row(:scattered(percent), size, percent)) }
}

test "queries match a scan" (texture: Texture, length: Length, seed: u8) {
  expect_scan_agrees(row(texture, length, seed))
}

test "queries match a scan with each number of planes, flipped or not" {
  planes = each(1..=5)
  is_flipped = each(false, true)
  most = min((1 << planes) - 1, 16)
  bits = List.filled_by(size, i => (i * 5 % 16 < most * (i / 16 % 5 % 4) / 3) != is_flipped)
  expect stored(bits).0 == Form.with_planes(is_flipped, planes)
  expect_scan_agrees(bits)
}

// The places are at the ends, side by side in two blocks, and side by side in one.
test "queries match a scan with each choice of up to six rare bits, listed or not" {
  is_flipped = each(false, true)
  places = [0, 15, 16, 500, 1007, 1008, 1023]
  choice = each(0..127)
  bits = List.filled_by(size, i => {
    (places.find(i) is some(k) and (choice >> k) & 1 == 1) != is_flipped
  })

  expect_smaller_form(bits)
  expect_scan_agrees(bits)
}

// Numbers of 14 and 7 bits take turns.
test "queries match a scan when the widest numbers start at every bit of a byte" {
  bits = List.filled_by(size, i => i % 16 >= (if i / 16 % 2 == 0 { 8 } else { 14 }))
  expect stored(bits).0 == Form.with_planes(false, 4)
  expect_scan_agrees(bits)
}

// Their running total is then as large as a search by bytes allows.
test "queries match a scan when eight consecutive blocks are all ones" {
  start = each(0, 16, 128, 896)
  bits = List.filled_by(size, i => start <= i < start + 128)
  expect stored(bits).0 == Form.with_planes(false, 5)
  expect_scan_agrees(bits)
}

test "queries match a scan when a plain stretch has a word of all zeros or all ones" {
  bits = List.filled(64, each(false, true)) + row(:alternating, size - 64, 0)
  expect not stored(bits).0.is_coded()
  expect_scan_agrees(bits)
}

test "expanding refuses what can't be a stretch" {
  // A form that means nothing.
  for bits in [5, 7, 14, 21, 30, 31] { expect expand([], Form { bits }, size) is none }

  // A one beyond the end.
  expect expand([0b1001_0110], plain_form, 5) is none
  expect expand([], Form.listed(true, 0), size - 1) is none
  expect expand([0x00, 0x04], Form.listed(false, 1), size) is none

  // Counts of 31, a count of 2 with the number 127, and counts of 8 that need too many bytes.
  (clear, set) = (List.filled(plane_bytes, u8(0)), List.filled(plane_bytes, u8(0xff)))
  expect expand(set + set + set + set + set, Form.with_planes(false, 5), size) is none
  expect expand(clear + set + [127], Form.with_planes(false, 2), size) is none
  expect expand(clear + clear + clear + set, Form.with_planes(false, 4), size) is none
}
