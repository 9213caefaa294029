// Lemmas about what a query reads from a stretch's planes and numbers.

part of stretch

// Whether the bytes are a query's view of these words, as planes and numbers.
spec fn has_planes(bytes: [u8], words: Words, bit: Bool, planes: Int) -> Bool {
  opaque

  claim if result { bytes.size == padding and 0 <= planes <= max_planes }

  end = blocks * planes + widths_to(words, bit, blocks)
  bytes.size == padding
    and 0 <= planes <= max_planes
    and end <= size
    and is_packed(bytes, words, bit, planes, end)
    and every b in 0..blocks { block_count(words, bit, b) <= low_bits[planes] }
}

proof fn stored_in_some_form(bytes: [u8], form: Form, words: Words) {
  require bytes.size == padding, is_stored(bytes, form, words)
  claim form.is_coded() or is_plain(bytes, words)
  claim if form.is_coded() and not form.is_listed() {
    has_planes(bytes, words, not form.is_flipped(), form.parts())
  }

  unfold is_stored(bytes, form, words)
  unfold has_planes(bytes, words, not form.is_flipped(), form.parts())
}

// Block b's count, if there were this many planes.
spec fn count_from_planes(bytes: [u8], b: Int, planes: Int) -> u8 {
  opaque
  (if planes > 0 and stored_bit(bytes, b) { u8(1) } else { 0 })
    + (if planes > 1 and stored_bit(bytes, 64 + b) { u8(2) } else { 0 })
    + (if planes > 2 and stored_bit(bytes, 128 + b) { u8(4) } else { 0 })
    + (if planes > 3 and stored_bit(bytes, 192 + b) { u8(8) } else { 0 })
    + (if planes > 4 and stored_bit(bytes, 256 + b) { u8(16) } else { 0 })
}

proof fn one_more_plane(bytes: [u8], b: Int, p: Int) {
  require bytes.size == padding, 0 <= b < blocks, 0 <= p < max_planes

  spec is_set = bytes.load_le64(p * plane_bytes) & (u64(1) << b) != 0
  claim count_from_planes(bytes, b, p + 1)
      == count_from_planes(bytes, b, p) + if is_set { u8(1) << p } else { 0 } by {
    cases p
  }

  loaded_bit(bytes, p * plane_bytes, b)
  prove is_set == has_bit(bytes.load_le64(p * plane_bytes), b) by {
    masked_bit(bytes.load_le64(p * plane_bytes), b)
  }

  unfold count_from_planes(bytes, b, p)
  unfold count_from_planes(bytes, b, p + 1)
}

proof fn masked_bit(word: u64, k: Int) {
  require 0 <= k < 64
  claim (word & (u64(1) << k) != 0) == has_bit(word, k) by bits
}

proof fn same_low_bits(found: u8, count: u8, planes: Int) {
  require 0 <= planes <= max_planes, count <= low_bits[planes]
  require every p in 0..5 { p >= planes or has_bit(found, p) == has_bit(count, p) }
  claim found & low_bits[planes] == count by bits
}

proof fn planes_give_count(bytes: [u8], words: Words, bit: Bool, planes: Int, b: Int) {
  require has_planes(bytes, words, bit, planes), 0 <= b < blocks

  spec found = count_from_planes(bytes, b, max_planes)
  claim found & low_bits[planes] == block_count(words, bit, b)

  unfold has_planes(bytes, words, bit, planes)
  prove every p in 0..planes { has_bit(found, p) == has_bit(block_count(words, bit, b), p) } by {
    packed_count_bit(words, bit, planes, p, b)
    count_has_plane_bit(bytes, b, p)
  }

  same_low_bits(found, block_count(words, bit, b), planes)
}

proof fn count_has_plane_bit(bytes: [u8], b: Int, p: Int) {
  require 0 <= p < max_planes
  claim has_bit(count_from_planes(bytes, b, max_planes), p)
      == stored_bit(bytes, blocks * p + b) by {
    cases p
  }

  unfold count_from_planes(bytes, b, max_planes)
}

proof fn field_has_bit(word: u32, shift: Int, width: Int, k: Int) {
  require 0 <= shift < 8, 0 <= width <= 14, 0 <= k < 32
  claim has_bit((word >> shift) & ((u32(1) << width) - 1), k)
    == (k < width and has_bit(word, shift + k)) by bits
}

proof fn loaded_bit_32(bytes: [u8], at: Int, k: Int) {
  require 0 <= at, at + 4 <= bytes.size <= 1 << 48, 0 <= k < 32
  claim has_bit(bytes.load_le32(at), k) == stored_bit(bytes, 8 * at + k)

  bit_of_byte(bytes.load_le32(at), k)
  prove (8 * at + k) / 8 == at + k / 8 and (8 * at + k) % 8 == k % 8
  prove every j in 0..4 { byte_of(bytes.load_le32(at), j) == bytes[at + j] } by { cases j }
  prove byte_of(bytes.load_le32(at), k / 8) == bytes[at + k / 8]
  unfold stored_bit(bytes, 8 * at + k)
}

proof fn same_bits_are_equal(a: u32, b: u16) {
  require every k in 0..32 { has_bit(a, k) == has_bit(b, k) }
  claim a == b by bits
}

proof fn number_reads_back(bytes: [u8], words: Words, bit: Bool, planes: Int, b: Int) {
  require has_planes(bytes, words, bit, planes), 0 <= b < blocks

  spec at = widths_to(words, bit, b)
  spec start = planes * plane_bytes + at / 8
  spec width = block.width_of(block_count(words, bit, b))
  spec number = block.number_of(block_of(words, bit, b))
  claim start <= plain_bytes
    and (bytes.load_le32(start) >> (at % 8)) & ((u32(1) << width) - 1) == number

  unfold has_planes(bytes, words, bit, planes)
  widths_grow(words, bit, b + 1, blocks)
  prove widths_to(words, bit, b + 1) == at + width and start <= plain_bytes
  count_of_block(words, bit, b)
  block.number_fits(block_of(words, bit, b))
  spec field = (bytes.load_le32(start) >> (at % 8)) & ((u32(1) << width) - 1)
  prove every k in 0..32 { has_bit(field, k) == has_bit(number, k) } by {
    field_has_bit(bytes.load_le32(start), at % 8, width, k)
    if k < width {
      loaded_bit_32(bytes, start, at % 8 + k)
      packed_number_bit(words, bit, planes, b, k)
      prove stored_bit(bytes, blocks * planes + at + k) == has_bit(number, k)
    } else {
      small_number_lacks_bit(number, width, k)
    }
  }

  same_bits_are_equal(field, number)
}

// The sum of a row's first `end` bytes.
spec fn row_total(row: Row, end: Int) -> Int {
  decreases end
  claim 0 <= result <= 255 * max(end, 0)

  if end <= 0 or end > blocks { 0 } else { row_total(row, end - 1) + row[end - 1] }
}

proof fn one_more_byte(word: u64, k: Int) {
  require 0 <= k < 8
  claim broadword.bytes_total(word, k + 1) == broadword.bytes_total(word, k) + byte_of(word, k) by {
    cases k
  }
}

proof fn total_in_eight(row: Row, e: Int, count: Int) {
  require 0 <= e < 8, 0 <= count <= 8
  decreases count
  claim broadword.bytes_total(row.load_le64(8 * e), count)
    == row_total(row, 8 * e + count) - row_total(row, 8 * e)

  if count > 0 {
    total_in_eight(row, e, count - 1)
    one_more_byte(row.load_le64(8 * e), count - 1)
    loaded_word_has_bytes(row, 8 * e)
    prove byte_of(row.load_le64(8 * e), count - 1) == row[8 * e + count - 1]
  }
}

// The counts of the first 8 * e blocks times 2^32, plus their widths.
spec fn both_totals(counts: Row, widths: Row, e: Int) -> Int {
  row_total(counts, 8 * e) * (1 << 32) + row_total(widths, 8 * e)
}

proof fn totals_come_apart(both: u64, counts: Int, widths: Int) {
  require 0 <= counts < 1 << 32, 0 <= widths < 1 << 32, both == counts * (1 << 32) + widths
  claim both >> 32 == counts and u32.wrap(both) == widths
}

// Whether a row has the counts, or the widths, of the blocks before `end`, and then zeros.
spec fn has_counts(row: Row, words: Words, bit: Bool, end: Int) -> Bool {
  every b in 0..blocks {
    row[b] == if b < end { block_count(words, bit, b) } else { 0 }
  }
}

spec fn has_widths(row: Row, words: Words, bit: Bool, end: Int) -> Bool {
  every b in 0..blocks {
    row[b] == if b < end { block.width_of(block_count(words, bit, b)) } else { 0 }
  }
}

proof fn total_of_counts(row: Row, words: Words, bit: Bool, end: Int, count: Int) {
  require has_counts(row, words, bit, end), 0 <= count <= blocks, end >= 0
  decreases count
  claim row_total(row, count) == count_to(words, bit, 16 * min(count, end))

  if count > 0 {
    total_of_counts(row, words, bit, end, count - 1)
    count_of_block(words, bit, count - 1)
  }
}

proof fn total_of_widths(row: Row, words: Words, bit: Bool, end: Int, count: Int) {
  require has_widths(row, words, bit, end), 0 <= count <= blocks, end >= 0
  decreases count
  claim row_total(row, count) == widths_to(words, bit, min(count, end))

  if count > 0 { total_of_widths(row, words, bit, end, count - 1) }
}

proof fn small_bytes_add_little(row: Row, start: Int, end: Int) {
  require 0 <= start <= end <= blocks, every b in 0..blocks { row[b] <= 16 }
  decreases end
  claim 0 <= row_total(row, end) - row_total(row, start) <= 16 * (end - start)

  if start < end { small_bytes_add_little(row, start, end - 1) }
}

// Flipping a block, or its count, gives the one for the other bit.
proof fn block_flips(words: Words, rare: Bool, bit: Bool, flip: u64, b: Int) {
  require 0 <= b < blocks, flip == if bit == rare { 0 } else { u64.max_value() }
  claim block_of(words, rare, b) ^ u16.wrap(flip) == block_of(words, bit, b) by {
    quarter_flips(words[b / 4], b % 4)
    unfold block_of(words, rare, b)
    unfold block_of(words, bit, b)
  }

  claim (block_count(words, rare, b) ^ u8.wrap(flip)) +% (u8.wrap(flip) & 17)
      == block_count(words, bit, b) by {
    count_of_block(words, true, b)
    count_of_block(words, false, b)
    counts_add_up(words, 16 * b)
    counts_add_up(words, 16 * b + 16)
    prove block_count(words, true, b) + block_count(words, false, b) == 16
    count_flips(block_count(words, rare, b), flip)
  }
}

proof fn quarter_flips(word: u64, q: Int) {
  require 0 <= q < 4
  claim u16.wrap(word >> (16 * q)) ^ 0xffff == u16.wrap(~word >> (16 * q)) by bits
  claim u16.wrap(~word >> (16 * q)) ^ 0xffff == u16.wrap(word >> (16 * q)) by bits
}

proof fn count_flips(count: u8, flip: u64) {
  require count <= 16, flip == 0 or flip == u64.max_value()
  claim (count ^ u8.wrap(flip)) +% (u8.wrap(flip) & 17)
    == if flip == 0 { count } else { 16 - count } by bits
}
