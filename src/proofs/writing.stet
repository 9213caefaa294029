// Lemmas about the bits of a stretch's bytes, and how they get there.

part of stretch

proof fn bit_of_byte(word: u64, k: Int) {
  require 0 <= k < 64
  claim has_bit(word, k) == has_bit(byte_of(word, k / 8), k % 8) by bits
}

proof fn loaded_bit(bytes: [u8], at: Int, k: Int) {
  require 0 <= at, at + 8 <= bytes.size <= 1 << 48, 0 <= k < 64
  claim has_bit(bytes.load_le64(at), k) == stored_bit(bytes, 8 * at + k)

  bit_of_byte(bytes.load_le64(at), k)
}

proof fn same_bytes_have_same_bits(a: [u8], b: [u8], count: Int) {
  require every i in 0..count { byte_at(a, i) == byte_at(b, i) }
  claim every i in 0..8 * count { stored_bit(a, i) == stored_bit(b, i) }
}

proof fn same_bytes_have_same_items(a: [u8], b: [u8], count: Int) {
  require every i in 0..2 * count { byte_at(a, i) == byte_at(b, i) }
  claim every k in 0..count { list_item(a, k) == list_item(b, k) }
}

// What follows a whole stretch makes no difference to it.
pub proof fn stays_stored(a: [u8], b: [u8], form: Form, words: Words) {
  require is_stored(a, form, words)
  require every i in 0..bytes_in(form, words) { byte_at(a, i) == byte_at(b, i) }
  claim is_stored(b, form, words)

  if form.is_listed() {
    same_bytes_have_same_items(a, b, form.parts())
  } else {
    same_bytes_have_same_bits(a, b, bytes_in(form, words))
  }
}

proof fn end_stays_clear(a: [u8], b: [u8], form: Form, words: Words) {
  require has_clear_end(a, form, words)
  require every i in 0..bytes_in(form, words) { byte_at(a, i) == byte_at(b, i) }
  claim has_clear_end(b, form, words)

  same_bytes_have_same_bits(a, b, bytes_in(form, words))
}

// The bytes of the words, with a one wherever their bit equals `bit`.
spec fn has_words(bytes: [u8; plain_bytes], words: Words, bit: Bool, end: Int) -> Bool {
  every w in 0..min(end, word_count) {
    bytes.load_le64(8 * w) == if bit { words[w] } else { ~words[w] }
  }
}

proof fn words_as_bytes(bytes: [u8; plain_bytes], words: Words, bit: Bool) {
  require has_words(bytes, words, bit, word_count)
  claim every b in 0..blocks { bytes.load_le16(2 * b) == block_of(words, bit, b) }

  claim if bit { is_plain(bytes, words) } by {
    prove every i in 0..size { stored_bit(bytes, i) == bit_of(words, i) } by {
      loaded_bit(bytes, 8 * (i / 64), i % 64)
    }
  }
}

// A block with one one lists as that one's position.
proof fn lone_one(words: Words, bit: Bool, b: Int) {
  require 0 <= b < blocks, block_of(words, bit, b) != 0, block_count(words, bit, b) <= 1

  spec number = Int(block.number_of(block_of(words, bit, b)))
  claim number < 16 and is_nth(words, bit, count_to(words, bit, 16 * b), 16 * b + number)
  claim count_to(words, bit, 16 * b + 16) == count_to(words, bit, 16 * b) + 1

  count_of_block(words, bit, b)
  block.number_fits(block_of(words, bit, b))
  prove block_of(words, bit, b).count_ones() == 1
  prove has_bit(block_of(words, bit, b), number)
  block_has_bit(words, bit, b, number)
}

// `rest` marks the blocks from `done` on that aren't empty, and `index` is its first bit.
proof fn next_listed_block(words: Words, bit: Bool, rest: u64, done: Int, index: Int) {
  spec listed = count_to(words, bit, 16 * done)
  spec number = block.number_of(block_of(words, bit, index))

  require 0 <= done <= blocks, listed < count_to(words, bit, size)
  require every b in 0..blocks { block_count(words, bit, b) <= 1 }
  require every b in 0..blocks {
    has_bit(rest, b) == (b >= done and block_of(words, bit, b) != 0)
  }

  require index == blocks or has_bit(rest, index), every b in 0..index { not has_bit(rest, b) }

  claim done <= index < blocks and count_to(words, bit, 16 * index + 16) == listed + 1
  claim is_nth(words, bit, listed, 16 * index + number)

  empty_blocks_add_nothing(words, bit, done, index)
  lone_one(words, bit, index)
}

proof fn list_grows(bytes: [u8], words: Words, bit: Bool, listed: Int, item: u16) {
  require bytes.size == 2 * listed,
    is_list(bytes, words, bit, listed),
    is_nth(words, bit, listed, item)

  spec longer = bytes + [u8.wrap(item), u8.wrap(item >> 8)]
  claim is_list(longer, words, bit, listed + 1)
}

proof fn number_bit_is_in_block(words: Words, bit: Bool, end: Int, b: Int, k: Int) {
  require 0 <= b < end, 0 <= k < block.width_of(block_count(words, bit, b))
  decreases end
  claim number_bit(words, bit, end, widths_to(words, bit, b) + k)
    == has_bit(block.number_of(block_of(words, bit, b)), k)

  if b < end - 1 {
    number_bit_is_in_block(words, bit, end - 1, b, k)
    widths_grow(words, bit, b + 1, end - 1)
  }
}

proof fn packed_number_bit(words: Words, bit: Bool, planes: Int, b: Int, k: Int) {
  require 0 <= b < blocks, 0 <= k < block.width_of(block_count(words, bit, b))

  spec i = blocks * planes + widths_to(words, bit, b) + k
  claim packed_bit(words, bit, planes, i) == has_bit(block.number_of(block_of(words, bit, b)), k)

  number_bit_is_in_block(words, bit, blocks, b, k)
}

// Whether a word has `width` of the packed bits, from `start` on, and then zeros.
spec fn is_buffer(word: u64, words: Words, bit: Bool, planes: Int, start: Int, width: Int) -> Bool {
  opaque
  every k in 0..64 {
    has_bit(word, k) == (k < width and packed_bit(words, bit, planes, start + k))
  }
}

proof fn small_number_lacks_bit(number: u16, width: Int, k: Int) {
  require 0 <= width <= 14, number < 1 << width, width <= k < 64
  claim not has_bit(number, k) by bits
}

proof fn buffer_takes_number(
  rest: u64,
  words: Words,
  bit: Bool,
  planes: Int,
  start: Int,
  width: Int,
  b: Int,
) {
  spec number = block.number_of(block_of(words, bit, b))
  spec more = block.width_of(block_count(words, bit, b))

  require 0 <= b < blocks, 0 <= width <= 50, is_buffer(rest, words, bit, planes, start, width)
  require start + width == blocks * planes + widths_to(words, bit, b)

  claim u64(number) << width == u64(number) <<% width
  claim is_buffer(rest | (u64(number) <<% width), words, bit, planes, start, width + more)

  count_of_block(words, bit, b)
  block.number_fits(block_of(words, bit, b))
  prove number < 1 << 14
  spec longer = rest | (u64(number) <<% width)
  prove every k in 0..64 {
    has_bit(longer, k) == (k < width + more and packed_bit(words, bit, planes, start + k))
  } by {
    if width <= k < width + more { packed_number_bit(words, bit, planes, b, k - width) }
  }
}

// Whether a word is now at byte `at`, and what comes before that is as it was.
spec fn has_stored(before: Packed, after: Packed, at: Int, word: u64) -> Bool {
  opaque
  0 <= at <= plain_bytes
    and after.load_le64(at) == word
    and every i in 0..at { after[i] == before[i] }
}

proof fn buffer_is_stored(
  before: Packed,
  after: Packed,
  word: u64,
  words: Words,
  bit: Bool,
  planes: Int,
  at: Int,
  width: Int,
) {
  require 0 <= at <= plain_bytes, 0 <= width <= 64, is_packed(before, words, bit, planes, 8 * at)
  require is_buffer(word, words, bit, planes, 8 * at, width), has_stored(before, after, at, word)
  claim is_packed(after, words, bit, planes, 8 * at + width)

  prove every i in 8 * at..8 * at + width {
    stored_bit(after, i) == packed_bit(words, bit, planes, i)
  } by {
    loaded_bit(after, at, i - 8 * at)
  }
}

proof fn buffer_fills_out(
  before: Packed,
  after: Packed,
  word: u64,
  words: Words,
  bit: Bool,
  planes: Int,
  at: Int,
  width: Int,
) {
  require 0 <= at <= plain_bytes, 0 <= width <= 64
  require is_buffer(word, words, bit, planes, 8 * at, width), has_stored(before, after, at, word)
  claim is_filled_out(after, 8 * at + width)

  prove every i in 8 * at + width..8 * at + 64 { not stored_bit(after, i) } by {
    loaded_bit(after, at, i - 8 * at)
  }
}

// A plane that the stretch doesn't need is stored too, but beyond those that it does.
proof fn plane_is_stored(
  before: Packed,
  after: Packed,
  plane: u64,
  words: Words,
  bit: Bool,
  planes: Int,
  p: Int,
) {
  require 0 <= p < max_planes, 0 <= planes <= max_planes, has_stored(before, after, 8 * p, plane)
  require is_packed(before, words, bit, planes, blocks * min(p, planes))
  require every b in 0..blocks {
    has_bit(plane, b) == (block_count(words, bit, b) & (u8(1) << p) != 0)
  }

  claim is_packed(after, words, bit, planes, blocks * min(p + 1, planes))

  if p < planes {
    buffer_is_stored(before, after, plane, words, bit, planes, 8 * p, 64)
  }
}
