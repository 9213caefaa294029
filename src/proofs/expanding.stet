// Lemmas about turning a stretch's bytes back into its words.

part of stretch

// Whether the bytes have a one just where the words' bit equals `bit`.
spec fn marks(bytes: [u8], words: Words, bit: Bool) -> Bool {
  opaque
  every i in 0..size { stored_bit(bytes, i) == (bit_of(words, i) == bit) }
}

spec fn is_whole_list(bytes: [u8], words: Words, bit: Bool, listed: Int) -> Bool {
  opaque
  is_list(bytes, words, bit, listed) and listed == count_to(words, bit, size)
}

proof fn padding_keeps_stretch(bytes: [u8], padded: [u8], form: Form, words: Words, length: Int) {
  require 1 <= length <= size, begins_with(bytes, form, words, length), padded.size == padding
  require every i in 0..padding {
    padded[i] == if i < (length + 7) / 8 { byte_at(bytes, i) } else { 0 }
  }

  claim is_stored(padded, form, words)

  spec end = if form.says_plain() { (length + 7) / 8 } else { bytes_in(form, words) }
  stays_stored(bytes[..end], padded, form, words)
}

proof fn same_bits_make_same_word(a: u64, b: u64) {
  require every k in 0..64 { has_bit(a, k) == has_bit(b, k) }
  claim a == b by bits
}

pub proof fn same_bits_make_same_words(a: Words, b: Words) {
  require every i in 0..size { bit_of(a, i) == bit_of(b, i) }
  claim a == b

  prove every w in 0..word_count { a[w] == b[w] } by { same_bits_make_same_word(a[w], b[w]) }
}

proof fn marks_give_words(bytes: [u8], bit: Bool, found: Words, words: Words) {
  require plain_bytes <= bytes.size <= 1 << 48, marks(bytes, words, bit)
  require every w in 0..word_count {
    found[w] == if bit { bytes.load_le64(8 * w) } else { ~bytes.load_le64(8 * w) }
  }

  claim found == words

  prove every i in 0..size { bit_of(found, i) == bit_of(words, i) } by {
    loaded_bit(bytes, 8 * (i / 64), i % 64)
    flipped_bit(bytes.load_le64(8 * (i / 64)), i % 64)
  }

  same_bits_make_same_words(found, words)
}

// Whether `stored` has a one just at each of a list's first `end` items.
spec fn marks_items(stored: Blocks, list: [u8], end: Int) -> Bool {
  opaque
  every i in 0..size {
    stored_bit(stored, i) == any k in 0..end { list_item(list, k) == i }
  }
}

proof fn items_mark_words(stored: Blocks, list: [u8], words: Words, bit: Bool, listed: Int) {
  require marks_items(stored, list, listed), is_whole_list(list, words, bit, listed)
  claim marks(stored, words, bit)

  prove every i in 0..size {
    if bit_of(words, i) == bit { stored_bit(stored, i) }
  } by {
    spec k = count_to(words, bit, i)
    count_grows(words, bit, i + 1, size)
    nth_is_before(words, bit, k, i, list_item(list, k))
  }
}

spec fn has_blocks(stored: Blocks, words: Words, bit: Bool, end: Int) -> Bool {
  every b in 0..min(end, blocks) { stored.load_le16(2 * b) == block_of(words, bit, b) }
}

// Whether block b has this count, and its number is `at` bits after the planes.
spec fn is_next_block(
  bytes: [u8],
  planes: Int,
  count: Int,
  at: Int,
  words: Words,
  bit: Bool,
  b: Int,
) -> Bool {
  if bytes.size != padding or planes < 0 or at < 0 or blocks * planes + at > size { return false }
  (bits, width) = (block_of(words, bit, b), block.width_of(count))
  field = (bytes.load_le32(planes * plane_bytes + at / 8) >> (at % 8)) & ((u32(1) << width) - 1)
  count == bits.count_ones()
    and field == block.number_of(bits)
    and at + width == widths_to(words, bit, b + 1)
}

proof fn planes_give_block(bytes: [u8], words: Words, bit: Bool, planes: Int, b: Int) {
  require has_planes(bytes, words, bit, planes), 0 <= b < blocks

  spec count = count_from_planes(bytes, b, max_planes) & low_bits[planes]
  claim is_next_block(bytes, planes, count, widths_to(words, bit, b), words, bit, b)

  planes_give_count(bytes, words, bit, planes, b)
  number_reads_back(bytes, words, bit, planes, b)
  widths_grow(words, bit, b, blocks)
}

proof fn blocks_mark_words(stored: Blocks, words: Words, bit: Bool) {
  require has_blocks(stored, words, bit, blocks)
  claim marks(stored, words, bit)

  prove every i in 0..size { stored_bit(stored, i) == (bit_of(words, i) == bit) } by {
    block_has_bit(words, bit, i / 16, i % 16)
    bit_of_byte(stored.load_le16(2 * (i / 16)), i % 16)
  }
}

// Bytes can't stand for two stretches, since expanding them would have to give both.
pub proof fn read_one_way(bytes: [u8], form: Form, a: Words, b: Words, length: Length) {
  require bytes.size <= 1 << 48
  require begins_with(bytes, form, a, length), begins_with(bytes, form, b, length)
  claim a == b

  spec found = expand(bytes, form, length)
  prove found == a and found == b
}
