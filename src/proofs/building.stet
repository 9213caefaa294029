// Lemmas about adding bits to a row.

part of rrr

proof fn new_stretch(bits: [Bool], more: [Bool], index: Int, words: Words) {
  require bits.size == index * stretch.size,
    bits.is_prefix_of(more),
    more.size <= bits.size + stretch.size
  require scan.is_part(words, more, bits.size)

  spec before = scan.rank(bits, true, bits.size)
  claim is_stretch_of(more, index, words, before)
  claim scan.rank(more, true, more.size) == before + stretch.count_to(words, true, stretch.size)

  scan.later_bits_keep_rank(bits, more, bits.size)
  scan.rank_in_part(words, more, true, bits.size, stretch.size)
  scan.rank_grows(more, true, more.size, bits.size + stretch.size)
}

proof fn stretch_stays(bits: [Bool], more: [Bool], index: Int, words: Words, ones_before: Int) {
  require bits.is_prefix_of(more),
    (index + 1) * stretch.size <= bits.size,
    is_stretch_of(bits, index, words, ones_before)
  claim is_stretch_of(more, index, words, ones_before)
}

// What `set_range` adds to word w.
spec fn range_mask(start: Int, end: Int, w: Int) -> u64 {
  opaque
  if start < 0 or end < 1 or w < start / 64 or w > (end - 1) / 64 { return 0 }
  from_start = if w == start / 64 { u64.max_value() <<% (start % 64) } else { u64.max_value() }
  from_start
    & if w == (end - 1) / 64 { u64.max_value() >> (63 - (end - 1) % 64) } else { u64.max_value() }
}

proof fn range_is_set(before: Words, after: Words, start: Int, end: Int, p: Int) {
  require 0 <= start < end <= stretch.size, 0 <= p < stretch.size
  require after[p / 64] == before[p / 64] | range_mask(start, end, p / 64)
  claim bit_of(after, p) == (bit_of(before, p) or start <= p < end)
}

// Whether a row's bits from `start` on are those of a word.
spec fn ends_with_word(bits: [Bool], start: Int, word: u64) -> Bool {
  bits.size <= start + 64 and every k in 0..64 { has_bit(word, k) == scan.bit_at(bits, start + k) }
}

proof fn pending_takes_word(
  before: Pending,
  after: Pending,
  bits: [Bool],
  all: [Bool],
  fitted: [Bool],
  word: u64,
) {
  spec at = bits.size % stretch.size

  require before.holds(bits, bits.size - at), after.singles == before.singles
  require bits.is_prefix_of(all), ends_with_word(all, bits.size, word)
  require fitted == all[..min(all.size, bits.size + 64 - at % 64)]
  require every w in 0..stretch.word_count {
    after.words[w]
      == if w == at / 64 { before.words[w] | (word <<% (at % 64)) } else { before.words[w] }
  }

  claim after.holds(fitted, bits.size - at)
}

proof fn pending_takes_rest(
  before: Pending,
  after: Pending,
  fitted: [Bool],
  all: [Bool],
  word: u64,
  used: Int,
) {
  spec at = fitted.size % stretch.size

  require before.holds(fitted, fitted.size - at), after.singles == before.singles, at % 64 == 0
  require 0 <= used < 64, fitted.is_prefix_of(all), ends_with_word(all, fitted.size - used, word)
  require every w in 0..stretch.word_count {
    after.words[w] == if w == at / 64 { word >> used } else { before.words[w] }
  }

  claim after.holds(all, fitted.size - at)
}
