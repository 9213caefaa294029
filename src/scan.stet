// A plain scan of a row of bits, in words that only claims use, and how a stretch relates to it.

import ./stretch { Words, bit_of, count_to }

// The bit at a position, as if zeros followed the row.
pub spec fn bit_at(bits: [Bool], position: Int) -> Bool {
  0 <= position < bits.size and bits[position]
}

// How many of the bits before a position equal `bit`.
pub spec fn rank(bits: [Bool], bit: Bool, end: Int) -> Int {
  decreases end
  claim 0 <= result <= max(end, 0)

  if end <= 0 { 0 } else { rank(bits, bit, end - 1) + Int(bit_at(bits, end - 1) == bit) }
}

// Whether the bit at a position equals `bit`, and has n such bits before it.
pub spec fn is_nth(bits: [Bool], bit: Bool, n: Int, position: Int) -> Bool {
  position >= 0 and bit_at(bits, position) == bit and rank(bits, bit, position) == n
}

// Whether the words have a stretch of the row, from `start` on.
pub spec fn is_part(words: Words, bits: [Bool], start: Int) -> Bool {
  every position in 0..stretch.size { bit_of(words, position) == bit_at(bits, start + position) }
}

pub proof fn rank_is_count(bits: [Bool], bit: Bool, end: Int) {
  require 0 <= end <= bits.size
  decreases end
  claim rank(bits, bit, end) == bits[..end].count_of(bit)

  if end > 0 { rank_is_count(bits, bit, end - 1) }
}

pub proof fn ranks_add_up(bits: [Bool], end: Int) {
  require end >= 0
  decreases end
  claim rank(bits, true, end) + rank(bits, false, end) == end

  if end > 0 { ranks_add_up(bits, end - 1) }
}

pub proof fn rank_grows(bits: [Bool], bit: Bool, a: Int, b: Int) {
  require a <= b
  decreases b - a
  claim rank(bits, bit, a) <= rank(bits, bit, b)
  claim if bit and a >= bits.size { rank(bits, bit, a) == rank(bits, bit, b) }

  if a < b { rank_grows(bits, bit, a, b - 1) }
}

pub proof fn later_bits_keep_rank(bits: [Bool], more: [Bool], end: Int) {
  require bits.is_prefix_of(more), end <= bits.size
  decreases end
  claim rank(more, true, end) == rank(bits, true, end)

  if end > 0 { later_bits_keep_rank(bits, more, end - 1) }
}

pub proof fn rank_in_part(words: Words, bits: [Bool], bit: Bool, start: Int, count: Int) {
  require is_part(words, bits, start), start >= 0, 0 <= count <= stretch.size
  decreases count
  claim rank(bits, bit, start + count) == rank(bits, bit, start) + count_to(words, bit, count)

  if count > 0 { rank_in_part(words, bits, bit, start, count - 1) }
}

pub proof fn opposite_counts(a: [Bool], b: [Bool], end: Int) {
  require 0 <= end <= a.size, a.size == b.size, every i in 0..a.size { a[i] != b[i] }
  decreases end
  claim b[..end].count_of(true) == a[..end].count_of(false)
  claim b[..end].count_of(false) == a[..end].count_of(true)

  if end > 0 { opposite_counts(a, b, end - 1) }
}
