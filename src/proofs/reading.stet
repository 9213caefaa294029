// Lemmas about what a query reads from a plain or a listed stretch.

part of stretch

// Word w of a plain stretch, with a one wherever its bit equals `bit`.
spec fn plain_word(bytes: [u8], bit: Bool, w: Int) -> u64 {
  if bytes.size != padding or w < 0 or w >= word_count { return 0 }
  if bit { bytes.load_le64(8 * w) } else { ~bytes.load_le64(8 * w) }
}

proof fn flipped_bit(word: u64, k: Int) {
  require 0 <= k < 64
  claim has_bit(~word, k) != has_bit(word, k) by bits
}

proof fn plain_word_has_bit(bytes: [u8], words: Words, bit: Bool, w: Int, k: Int) {
  require bytes.size == padding, is_plain(bytes, words), 0 <= w < word_count, 0 <= k < 64
  claim has_bit(plain_word(bytes, bit, w), k) == (bit_of(words, 64 * w + k) == bit)

  loaded_bit(bytes, 8 * w, k)
  flipped_bit(bytes.load_le64(8 * w), k)
}

proof fn count_in_plain_word(bytes: [u8], words: Words, bit: Bool, w: Int, count: Int) {
  require bytes.size == padding, is_plain(bytes, words), 0 <= w < word_count, 0 <= count <= 64

  spec word = plain_word(bytes, bit, w)
  claim count_to(words, bit, 64 * w + count)
    == count_to(words, bit, 64 * w) + broadword.ones_below(word, count)
  claim word.count_ones() == broadword.ones_below(word, 64)

  prove every k in 0..count { has_bit(word, k) == (bit_of(words, 64 * w + k) == bit) } by {
    plain_word_has_bit(bytes, words, bit, w, k)
  }

  broadword.word_count(word)
}

proof fn outer_word_is_kept(index: Int, w: Int, word: u64) {
  require 0 <= index < word_count, 0 <= w < 8
  claim word & outer_words[index][w] == if is_outer(index, w) { word } else { 0 }
}

spec fn is_outer(index: Int, w: Int) -> Bool {
  if index < 8 { w < index } else { 8 + w >= index }
}

// A position comes after the nth bit of some kind just if more than n of those come before it.
proof fn nth_is_before(words: Words, bit: Bool, n: Int, nth: Int, position: Int) {
  require is_nth(words, bit, n, nth)
  claim (nth < position) == (n < count_to(words, bit, position))
}

// Where the nth bit of some kind is, if that's before `end`.
spec fn find_nth(words: Words, bit: Bool, n: Int, end: Int) -> Int {
  decreases end
  claim if 0 <= n < count_to(words, bit, end) and end <= size { is_nth(words, bit, n, result) }

  if end <= 0 {
    0
  } else if count_to(words, bit, end - 1) <= n {
    end - 1
  } else {
    find_nth(words, bit, n, end - 1)
  }
}

// How many of a list's first items are below `limit`, plus their own index if `is_rising`.
spec fn items_below(bytes: [u8], listed: Int, limit: Int, is_rising: Bool) -> Int {
  decreases listed

  if listed <= 0 { return 0 }
  items_below(bytes, listed - 1, limit, is_rising)
    + Int(list_item(bytes, listed - 1) < limit + if is_rising { listed - 1 } else { 0 })
}

proof fn list_gives_rank(bytes: [u8], words: Words, bit: Bool, listed: Int, position: Int) {
  require listed >= 0, is_list(bytes, words, bit, listed)
  decreases listed
  claim items_below(bytes, listed, position, false) == min(listed, count_to(words, bit, position))

  if listed > 0 { list_gives_rank(bytes, words, bit, listed - 1, position) }
}

proof fn list_gives_select(bytes: [u8], words: Words, bit: Bool, listed: Int, n: Int, nth: Int) {
  require listed >= 0, is_list(bytes, words, bit, listed), is_nth(words, not bit, n, nth)
  decreases listed
  claim items_below(bytes, listed, n + 1, true) == min(listed, count_to(words, bit, nth))

  if listed > 0 {
    spec item = list_item(bytes, listed - 1)
    list_gives_select(bytes, words, bit, listed - 1, n, nth)
    nth_is_before(words, not bit, n, nth, item)
    counts_add_up(words, item)
  }
}

proof fn tops_are_counted(word: u64, listed: Int) {
  require 0 <= listed <= max_listed
  claim (word & top_of_items[listed]).count_ones()
    == Int(listed > 0 and has_bit(word, 15))
      + Int(listed > 1 and has_bit(word, 31))
      + Int(listed > 2 and has_bit(word, 47))
      + Int(listed > 3 and has_bit(word, 63)) by bits
}

proof fn list_is_compared(bytes: [u8], listed: Int, limit: Int, is_rising: Bool) {
  require bytes.size == padding, 0 <= listed <= max_listed, 0 <= limit <= size
  require every k in 0..listed { list_item(bytes, k) < size }

  spec limits = u64(0x7fff + limit) *% each_item +% if is_rising { item_indexes } else { 0 }
  spec items = bytes.load_le64(0)
  claim ((limits -% items) & top_of_items[listed]).count_ones()
    == items_below(bytes, listed, limit, is_rising)

  prove every k in 0..listed {
    has_bit(limits -% items, 16 * k + 15)
      == (list_item(bytes, k) < limit + if is_rising { k } else { 0 })
  }

  tops_are_counted(limits -% items, listed)
  unfold items_below(bytes, listed, limit, is_rising) 5
}
