// Lemmas which show that coding one bit of a stretch is the same as coding the other bit of its
// opposite.

part of stretch

pub proof fn opposite_counts(a: Words, b: Words, bit: Bool, end: Int) {
  require are_opposite(a, b), end <= size
  decreases end
  claim count_to(b, not bit, end) == count_to(a, bit, end)

  if end > 0 { opposite_counts(a, b, bit, end - 1) }
}

proof fn opposite_block(a: Words, b: Words, bit: Bool, index: Int) {
  require are_opposite(a, b), 0 <= index < blocks
  claim block_of(b, not bit, index) == block_of(a, bit, index)
  claim block_count(b, not bit, index) == block_count(a, bit, index)

  spec (own, other) = (block_of(a, bit, index), block_of(b, not bit, index))
  prove every k in 0..16 { has_bit(own, k) == has_bit(other, k) } by {
    block_has_bit(a, bit, index, k)
  }
}

proof fn opposite_widths(a: Words, b: Words, bit: Bool, end: Int) {
  require are_opposite(a, b), end <= blocks
  decreases end
  claim widths_to(b, not bit, end) == widths_to(a, bit, end)

  if end > 0 {
    opposite_widths(a, b, bit, end - 1)
    opposite_block(a, b, bit, end - 1)
  }
}

proof fn opposite_number_bit(a: Words, b: Words, bit: Bool, end: Int, i: Int) {
  require are_opposite(a, b), end <= blocks
  decreases end
  claim number_bit(b, not bit, end, i) == number_bit(a, bit, end, i)

  if end > 0 {
    opposite_number_bit(a, b, bit, end - 1, i)
    opposite_widths(a, b, bit, end - 1)
    opposite_block(a, b, bit, end - 1)
  }
}

proof fn opposite_is_packed(bytes: [u8], a: Words, b: Words, bit: Bool, planes: Int, end: Int) {
  require are_opposite(a, b), is_packed(bytes, a, bit, planes, end)
  claim is_packed(bytes, b, not bit, planes, end)

  prove every i in 0..end { stored_bit(bytes, i) == packed_bit(b, not bit, planes, i) } by {
    opposite_number_bit(a, b, bit, blocks, i - blocks * planes)
    opposite_block(a, b, bit, i % blocks)
  }
}

// This is what fails in a tie.
proof fn opposite_rarer_bit(a: Words, b: Words) {
  require are_opposite(a, b), count_to(a, true, size) != size / 2
  claim rarer_bit(b) != rarer_bit(a)

  counts_add_up(a, size)
  opposite_counts(a, b, true, size)
}

proof fn flipped_form_codes_opposite(form: Form, a: Words, b: Words) {
  require are_opposite(a, b), not form.says_plain(), can_code(form, a)

  spec (bit, flipped) = (form.rare_bit(), form.flipped())
  claim not flipped.says_plain() and flipped.rare_bit() != bit
  claim flipped.says_listed() == form.says_listed() and flipped.part_count() == form.part_count()
  claim can_code(flipped, b) and bytes_in(flipped, b) == bytes_in(form, a)
  claim can_list(b, not bit) == can_list(a, bit)

  opposite_counts(a, b, bit, size)
  opposite_widths(a, b, bit, blocks)
  prove every index in 0..blocks {
    block_count(b, not bit, index) == block_count(a, bit, index)
  } by {
    opposite_block(a, b, bit, index)
  }
}

proof fn opposite_is_fewest(byte_count: Int, a: Words, b: Words) {
  require are_opposite(a, b), count_to(a, true, size) != size / 2, is_fewest(byte_count, a)
  claim is_fewest(byte_count, b)

  opposite_rarer_bit(a, b)
  prove every form: Form {
    if is_choice(form, b) { byte_count <= bytes_in(form, b) }
  } by {
    flipped_form_codes_opposite(form, b, a)
  }
}

proof fn coded_opposite_is_written(bytes: [u8], form: Form, a: Words, b: Words) {
  require are_opposite(a, b), count_to(a, true, size) != size / 2
  require not form.says_plain(), is_written(bytes, form, a, size)
  claim is_written(bytes, form.flipped(), b, size)

  spec (bit, parts) = (form.rare_bit(), form.part_count())
  flipped_form_codes_opposite(form, a, b)
  opposite_rarer_bit(a, b)
  opposite_is_fewest(bytes.size, a, b)
  opposite_widths(a, b, bit, blocks)
  if not form.says_listed() {
    opposite_is_packed(bytes, a, b, bit, parts, blocks * parts + widths_to(a, bit, blocks))
  }
}

proof fn plain_opposite_is_written(bytes: [u8], inverted: [u8], a: Words, b: Words) {
  require are_opposite(a, b), count_to(a, true, size) != size / 2
  require is_written(bytes, plain_form, a, size), inverted.size == plain_bytes
  require every i in 0..plain_bytes { inverted[i] == ~bytes[i] }
  claim is_written(inverted, plain_form, b, size)

  opposite_is_fewest(plain_bytes, a, b)
  prove every i in 0..size { stored_bit(inverted, i) != stored_bit(bytes, i) }
}
