// Lemmas that tie a stretch's words and blocks to a plain scan of it.

part of stretch

pub proof fn counts_add_up(words: Words, end: Int) {
  require end >= 0
  decreases end
  claim count_to(words, true, end) + count_to(words, false, end) == end

  if end > 0 { counts_add_up(words, end - 1) }
}

proof fn count_grows(words: Words, bit: Bool, a: Int, b: Int) {
  require a <= b
  decreases b - a
  claim count_to(words, bit, a) <= count_to(words, bit, b)

  if a < b { count_grows(words, bit, a, b - 1) }
}

// `word` marks which of the bits from `start` on equal `bit`.
proof fn count_in_word(words: Words, bit: Bool, start: Int, word: u64, count: Int) {
  require start >= 0, count >= 0
  require every k in 0..count { has_bit(word, k) == (bit_of(words, start + k) == bit) }
  decreases count
  claim count_to(words, bit, start + count)
    == count_to(words, bit, start) + broadword.ones_below(word, count)

  if count > 0 { count_in_word(words, bit, start, word, count - 1) }
}

proof fn count_of_word(words: Words, w: Int) {
  require 0 <= w < word_count
  claim count_to(words, true, 64 * w + 64) == count_to(words, true, 64 * w) + words[w].count_ones()

  count_in_word(words, true, 64 * w, words[w], 64)
}

proof fn quarter_has_bit(word: u64, bit: Bool, q: Int, k: Int) {
  require 0 <= q < 4, 0 <= k < 16
  claim has_bit(u16.wrap((if bit { word } else { ~word }) >> (16 * q)), k)
    == (has_bit(word, 16 * q + k) == bit) by bits
}

proof fn block_has_bit(words: Words, bit: Bool, b: Int, k: Int) {
  require 0 <= b < blocks, 0 <= k < 16
  claim has_bit(block_of(words, bit, b), k) == (bit_of(words, 16 * b + k) == bit)

  quarter_has_bit(words[b / 4], bit, b % 4, k)
}

proof fn count_in_block(words: Words, bit: Bool, b: Int, count: Int) {
  require 0 <= b < blocks, 0 <= count <= 16
  claim count_to(words, bit, 16 * b + count)
    == count_to(words, bit, 16 * b) + broadword.ones_below(block_of(words, bit, b), count)
}

proof fn count_of_block(words: Words, bit: Bool, b: Int) {
  require 0 <= b < blocks
  claim block_count(words, bit, b) == block_of(words, bit, b).count_ones()
  claim count_to(words, bit, 16 * b + 16)
    == count_to(words, bit, 16 * b) + block_count(words, bit, b)

  count_in_block(words, bit, b, 16)
}

proof fn empty_blocks_add_nothing(words: Words, bit: Bool, first: Int, end: Int) {
  require 0 <= first <= end <= blocks, every b in first..end { block_of(words, bit, b) == 0 }
  decreases end
  claim count_to(words, bit, 16 * end) == count_to(words, bit, 16 * first)

  if first < end {
    empty_blocks_add_nothing(words, bit, first, end - 1)
    count_of_block(words, bit, end - 1)
  }
}

proof fn widths_grow(words: Words, bit: Bool, a: Int, b: Int) {
  require a <= b
  decreases b - a
  claim widths_to(words, bit, a) <= widths_to(words, bit, b)

  if a < b { widths_grow(words, bit, a, b - 1) }
}
