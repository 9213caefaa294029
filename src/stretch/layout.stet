// What a stretch's bytes have to be, in words that only claims use. `write` is proved to store
// bytes like these, and the queries are proved to give a plain scan's answers from any such bytes.

part of stretch

// The bit at a position of a stretch.
pub spec fn bit_of(words: Words, position: Int) -> Bool {
  opaque
  0 <= position < size and has_bit(words[position / 64], position % 64)
}

// How many of the bits before a position equal `bit`.
pub spec fn count_to(words: Words, bit: Bool, end: Int) -> Int {
  decreases end
  claim 0 <= result <= max(end, 0)

  if end <= 0 {
    0
  } else {
    count_to(words, bit, end - 1) + Int(bit_of(words, end - 1) == bit)
  }
}

// Whether the bit at a position equals `bit`, and has n such bits before it.
pub spec fn is_nth(words: Words, bit: Bool, n: Int, position: Int) -> Bool {
  0 <= position < size and bit_of(words, position) == bit and count_to(words, bit, position) == n
}

pub spec fn is_zeros_from(words: Words, start: Int) -> Bool {
  every position in start..size { not bit_of(words, position) }
}

// Block b, with a one wherever its bit equals `bit`. In a coded stretch, that's the rarer bit.
spec fn block_of(words: Words, bit: Bool, b: Int) -> u16 {
  opaque
  if b < 0 or b >= blocks { return 0 }
  u16.wrap((if bit { words[b / 4] } else { ~words[b / 4] }) >> (16 * (b % 4)))
}

spec fn block_count(words: Words, bit: Bool, b: Int) -> u8 {
  opaque

  claim result <= block.size

  u8(block_of(words, bit, b).count_ones())
}

// The bits that the pattern numbers of the first `end` blocks take.
spec fn widths_to(words: Words, bit: Bool, end: Int) -> Int {
  decreases end
  claim 0 <= result <= 14 * max(end, 0)

  if end <= 0 { return 0 }
  widths_to(words, bit, end - 1) + block.width_of(block_count(words, bit, end - 1))
}

// Bit i of those numbers, laid end to end.
spec fn number_bit(words: Words, bit: Bool, end: Int, i: Int) -> Bool {
  decreases end

  if end <= 0 { return false }
  start = widths_to(words, bit, end - 1)
  if i < start { return number_bit(words, bit, end - 1, i) }
  has_bit(block.number_of(block_of(words, bit, end - 1)), i - start)
}

// Bit i of a stretch's planes, followed by its numbers.
spec fn packed_bit(words: Words, bit: Bool, planes: Int, i: Int) -> Bool {
  opaque
  if i >= blocks * planes { return number_bit(words, bit, blocks, i - blocks * planes) }
  has_bit(block_count(words, bit, i % blocks), i / blocks)
}

// What a form's bits mean. These don't call the methods that the code uses, since a package whose
// `proved require` reaches ordinary code is refused under an importer's `must not panic`.
pub spec fn Form.says_plain(self) -> Bool { @bits == plain_form.bits }
spec fn Form.says_listed(self) -> Bool { @bits & 8 == 0 }
spec fn Form.part_count(self) -> Int { @bits % 8 }

// The bit that a coded stretch stores as a one.
spec fn Form.rare_bit(self) -> Bool { @bits < 16 }

// Whether a coded form can hold these words.
spec fn can_code(form: Form, words: Words) -> Bool {
  (bit, parts) = (form.rare_bit(), form.part_count())
  if form.says_listed() {
    parts == count_to(words, bit, size)
      and parts <= max_listed
      and every b in 0..blocks { block_count(words, bit, b) <= 1 }
  } else {
    parts <= max_planes and every b in 0..blocks { block_count(words, bit, b) <= low_bits[parts] }
  }
}

// The bytes that a whole stretch takes in some form.
pub spec fn bytes_in(form: Form, words: Words) -> Int {
  if form.says_plain() { return plain_bytes }
  if form.says_listed() { return 2 * form.part_count() }
  form.part_count() * plane_bytes + (widths_to(words, form.rare_bit(), blocks) + 7) / 8
}

// The bytes that a stretch's pattern numbers take. A listed block's is said to take one.
pub spec fn number_bytes_in(form: Form, words: Words) -> Int {
  if form.says_plain() { return 0 }
  if form.says_listed() { return form.part_count() }
  (widths_to(words, form.rare_bit(), blocks) + 7) / 8
}

// A short stretch counts as filled out with zeros, and a tie goes to the ones.
spec fn rarer_bit(words: Words) -> Bool {
  count_to(words, true, size) <= count_to(words, false, size)
}

// Whether a form is one that these words may be coded in.
spec fn is_choice(form: Form, words: Words) -> Bool {
  not form.says_plain() and can_code(form, words) and form.rare_bit() == rarer_bit(words)
}

// Whether none of those forms takes fewer bytes than this.
pub spec fn is_fewest(byte_count: Int, words: Words) -> Bool {
  opaque
  every form: Form {
    not is_choice(form, words) or byte_count <= bytes_in(form, words)
  }
}

spec fn can_list(words: Words, bit: Bool) -> Bool {
  count_to(words, bit, size) <= max_listed
    and every b in 0..blocks { block_count(words, bit, b) <= 1 }
}

// This settles any tie between codings: it's the rarer bit that's coded, and as a list if it can
// be.
spec fn is_preferred(form: Form, words: Words) -> Bool {
  opaque
  if form.says_plain() { return true }
  form.rare_bit() == rarer_bit(words) and form.says_listed() == can_list(words, form.rare_bit())
}

// These read some bytes as if zeros followed them.
pub spec fn byte_at(bytes: [u8], i: Int) -> u8 {
  if 0 <= i < bytes.size { bytes[i] } else { 0 }
}

spec fn stored_bit(bytes: [u8], i: Int) -> Bool {
  opaque
  has_bit(byte_at(bytes, i / 8), i % 8)
}

spec fn list_item(bytes: [u8], k: Int) -> Int {
  opaque
  Int(byte_at(bytes, 2 * k)) + 256 * Int(byte_at(bytes, 2 * k + 1))
}

spec fn is_plain(bytes: [u8], words: Words) -> Bool {
  every i in 0..size { stored_bit(bytes, i) == bit_of(words, i) }
}

spec fn is_list(bytes: [u8], words: Words, bit: Bool, listed: Int) -> Bool {
  every k in 0..listed { is_nth(words, bit, k, list_item(bytes, k)) }
}

// Whether the bytes start with the first `end` bits of the planes and numbers.
spec fn is_packed(bytes: [u8], words: Words, bit: Bool, planes: Int, end: Int) -> Bool {
  every i in 0..end { stored_bit(bytes, i) == packed_bit(words, bit, planes, i) }
}

// Whether zeros fill out the byte that has bit `end`.
spec fn is_filled_out(bytes: [u8], end: Int) -> Bool {
  opaque
  every i in end..(end + 7) / 8 * 8 { not stored_bit(bytes, i) }
}

// No query reads what follows the last pattern number, but it's saved and compared.
spec fn has_clear_end(bytes: [u8], form: Form, words: Words) -> Bool {
  opaque
  if form.says_plain() or form.says_listed() { return true }
  is_filled_out(bytes, blocks * form.part_count() + widths_to(words, form.rare_bit(), blocks))
}

// Whether the bytes start with these words, in this form.
pub spec fn is_stored(bytes: [u8], form: Form, words: Words) -> Bool {
  opaque
  (bit, parts) = (form.rare_bit(), form.part_count())
  if form.says_plain() { return is_plain(bytes, words) }
  if not can_code(form, words) or bytes_in(form, words) >= plain_bytes { return false }
  if form.says_listed() { return is_list(bytes, words, bit, parts) }
  is_packed(bytes, words, bit, parts, blocks * parts + widths_to(words, bit, blocks))
}

// Whether the bytes are all that's stored for a stretch of this length, and no more. If it's coded,
// eight bits for each byte are fewer than the stretch has, so rounding can't hide a loss.
pub spec fn is_written(bytes: [u8], form: Form, words: Words, length: Int) -> Bool {
  if not is_stored(bytes, form, words) or not is_fewest(bytes.size, words) { return false }
  if not is_preferred(form, words) or not has_clear_end(bytes, form, words) { return false }
  if form.says_plain() { return bytes.size == (length + 7) / 8 }
  bytes.size == bytes_in(form, words) and 8 * bytes.size < length
}

// Whether the bytes begin with a stretch of this length.
pub spec fn begins_with(bytes: [u8], form: Form, words: Words, length: Int) -> Bool {
  opaque
  end = if form.says_plain() { (length + 7) / 8 } else { bytes_in(form, words) }
  0 <= end <= bytes.size
    and is_written(bytes[..end], form, words, length)
    and is_zeros_from(words, length)
}
