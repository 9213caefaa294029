// Lemmas about what a query reads from a stretch's planes and numbers.

part of stretch

// Whether the bytes are a query's view of these words, as planes and numbers.
spec fn has_planes(bytes: [u8], words: Words, bit: Bool, planes: Int) -> Bool {
  opaque

  claim if result { bytes.size == padding and 0 <= planes <= max_planes }

  end = blocks * planes + widths_to(words, bit, blocks)
  bytes.size == padding
    and 0 <= planes <= max_planes
    and end <= size
    and is_packed(bytes, words, bit, planes, end)
    and every b in 0..blocks { block_count(words, bit, b) <= low_bits[planes] }
}

// Block b's count, if there were this many planes.
spec fn count_from_planes(bytes: [u8], b: Int, planes: Int) -> u8 {
  opaque
  (if planes > 0 and stored_bit(bytes, b) { u8(1) } else { 0 })
    + (if planes > 1 and stored_bit(bytes, 64 + b) { u8(2) } else { 0 })
    + (if planes > 2 and stored_bit(bytes, 128 + b) { u8(4) } else { 0 })
    + (if planes > 3 and stored_bit(bytes, 192 + b) { u8(8) } else { 0 })
    + (if planes > 4 and stored_bit(bytes, 256 + b) { u8(16) } else { 0 })
}

proof fn one_more_plane(bytes: [u8], b: Int, p: Int) {
  require bytes.size == padding, 0 <= b < blocks, 0 <= p < max_planes

  spec is_set = bytes.load_le64(p * plane_bytes) & (u64(1) << b) != 0
  claim count_from_planes(bytes, b, p + 1)
    == count_from_planes(bytes, b, p) + if is_set { u8(1) << p } else { 0 }

  loaded_bit(bytes, p * plane_bytes, b)
}

proof fn planes_give_count(bytes: [u8], words: Words, bit: Bool, planes: Int, b: Int) {
  require has_planes(bytes, words, bit, planes), 0 <= b < blocks

  spec found = count_from_planes(bytes, b, max_planes)
  claim found & low_bits[planes] == block_count(words, bit, b)

  unfold has_planes(bytes, words, bit, planes)
  prove every p in 0..planes { has_bit(found, p) == has_bit(block_count(words, bit, b), p) } by {
    count_has_plane_bit(bytes, b, p)
  }
}

proof fn count_has_plane_bit(bytes: [u8], b: Int, p: Int) {
  require 0 <= p < max_planes
  claim has_bit(count_from_planes(bytes, b, max_planes), p) == stored_bit(bytes, blocks * p + b)
}

proof fn loaded_bit_32(bytes: [u8], at: Int, k: Int) {
  require 0 <= at, at + 4 <= bytes.size <= 1 << 48, 0 <= k < 32
  claim has_bit(bytes.load_le32(at), k) == stored_bit(bytes, 8 * at + k)

  bit_of_byte(bytes.load_le32(at), k)
}

proof fn number_reads_back(bytes: [u8], words: Words, bit: Bool, planes: Int, b: Int) {
  require has_planes(bytes, words, bit, planes), 0 <= b < blocks

  spec at = widths_to(words, bit, b)
  spec start = planes * plane_bytes + at / 8
  spec width = block.width_of(block_count(words, bit, b))
  spec number = block.number_of(block_of(words, bit, b))
  claim start <= plain_bytes
    and (bytes.load_le32(start) >> (at % 8)) & ((u32(1) << width) - 1) == number

  widths_grow(words, bit, b + 1, blocks)
  block.number_fits(block_of(words, bit, b))
  spec field = (bytes.load_le32(start) >> (at % 8)) & ((u32(1) << width) - 1)
  prove every k in 0..32 { has_bit(field, k) == has_bit(number, k) } by {
    if k < width {
      loaded_bit_32(bytes, start, at % 8 + k)
      packed_number_bit(words, bit, planes, b, k)
    } else {
      small_number_lacks_bit(number, width, k)
    }
  }
}

// The sum of the first `end` items.
spec fn total_to(items: PerBlock, end: Int) -> Int {
  decreases end
  claim 0 <= result <= 255 * max(end, 0)

  if end <= 0 or end > blocks { 0 } else { total_to(items, end - 1) + items[end - 1] }
}

proof fn total_in_eight(items: PerBlock, e: Int, count: Int) {
  require 0 <= e < 8, 0 <= count <= 8
  decreases count
  claim broadword.bytes_total(items.load_le64(8 * e), count)
    == total_to(items, 8 * e + count) - total_to(items, 8 * e)

  if count > 0 { total_in_eight(items, e, count - 1) }
}

// The counts of the first 8 * e blocks times 2^32, plus their widths.
spec fn both_totals(counts: PerBlock, widths: PerBlock, e: Int) -> Int {
  total_to(counts, 8 * e) * (1 << 32) + total_to(widths, 8 * e)
}

proof fn totals_come_apart(both: u64, counts: Int, widths: Int) {
  require 0 <= counts < 1 << 32, 0 <= widths < 1 << 32, both == counts * (1 << 32) + widths
  claim both >> 32 == counts and u32.wrap(both) == widths
}

// Whether these are the counts, or the widths, of the blocks before `end`, and then zeros.
spec fn has_counts(items: PerBlock, words: Words, bit: Bool, end: Int) -> Bool {
  every b in 0..blocks {
    items[b] == if b < end { block_count(words, bit, b) } else { 0 }
  }
}

spec fn has_widths(items: PerBlock, words: Words, bit: Bool, end: Int) -> Bool {
  every b in 0..blocks {
    items[b] == if b < end { block.width_of(block_count(words, bit, b)) } else { 0 }
  }
}

proof fn total_of_counts(items: PerBlock, words: Words, bit: Bool, end: Int, count: Int) {
  require has_counts(items, words, bit, end), 0 <= count <= blocks, end >= 0
  decreases count
  claim total_to(items, count) == count_to(words, bit, 16 * min(count, end))

  if count > 0 {
    total_of_counts(items, words, bit, end, count - 1)
    count_of_block(words, bit, count - 1)
  }
}

proof fn total_of_widths(items: PerBlock, words: Words, bit: Bool, end: Int, count: Int) {
  require has_widths(items, words, bit, end), 0 <= count <= blocks, end >= 0
  decreases count
  claim total_to(items, count) == widths_to(words, bit, min(count, end))

  if count > 0 { total_of_widths(items, words, bit, end, count - 1) }
}

// Flipping a block, or its count, gives the one for the other bit.
proof fn block_flips(words: Words, rare: Bool, bit: Bool, flip: u64, b: Int) {
  require 0 <= b < blocks, flip == if bit == rare { 0 } else { u64.max_value() }
  claim block_of(words, rare, b) ^ u16.wrap(flip) == block_of(words, bit, b)

  claim (block_count(words, rare, b) ^ u8.wrap(flip)) +% (u8.wrap(flip) & 17)
    == block_count(words, bit, b)
}
