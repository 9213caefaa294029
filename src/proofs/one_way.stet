// Lemmas which show that there's only one way to write a stretch.

part of stretch

pub proof fn written_one_way(
  a: [u8],
  a_form: Form,
  b: [u8],
  b_form: Form,
  words: Words,
  length: Int,
) {
  require 1 <= length <= size
  require is_written(a, a_form, words, length), is_written(b, b_form, words, length)
  claim a_form == b_form and a == b

  // Neither can be larger than the other, and a stretch that's coded is smaller than a plain one.
  prove a.size == b.size and a_form.says_plain() == b_form.says_plain()

  if not a_form.says_plain() { tied_forms_are_equal(a_form, b_form, words) }

  if a_form.says_plain() {
    same_bits_make_same_bytes(a, b)
  } else if a_form.says_listed() {
    listed_one_way(a, b, words, a_form.rare_bit(), a_form.part_count())
  } else {
    packed_one_way(a, b, words, a_form.rare_bit(), a_form.part_count())
  }
}

proof fn tied_forms_are_equal(a: Form, b: Form, words: Words) {
  require not a.says_plain(), not b.says_plain(), is_preferred(a, words), is_preferred(b, words)
  require bytes_in(a, words) == bytes_in(b, words)
  claim a == b
}

proof fn listed_one_way(a: [u8], b: [u8], words: Words, bit: Bool, listed: Int) {
  require a.size == 2 * listed, is_list(a, words, bit, listed)
  require b.size == 2 * listed, is_list(b, words, bit, listed)
  claim a == b

  prove every i in 0..a.size { a[i] == b[i] } by {
    nth_is_before(words, bit, i / 2, list_item(a, i / 2), list_item(b, i / 2))
  }
}

proof fn packed_one_way(a: [u8], b: [u8], words: Words, bit: Bool, planes: Int) {
  spec end = blocks * planes + widths_to(words, bit, blocks)

  require a.size == (end + 7) / 8, is_packed(a, words, bit, planes, end), is_filled_out(a, end)
  require b.size == (end + 7) / 8, is_packed(b, words, bit, planes, end), is_filled_out(b, end)

  claim a == b

  same_bits_make_same_bytes(a, b)
}

proof fn same_bits_make_same_bytes(a: [u8], b: [u8]) {
  require a.size == b.size, every i in 0..8 * a.size { stored_bit(a, i) == stored_bit(b, i) }
  claim a == b

  prove every i in 0..a.size { a[i] == b[i] } by {
    prove every k in 0..8 { has_bit(a[i], k) == has_bit(b[i], k) } by {
      prove stored_bit(a, 8 * i + k) == stored_bit(b, 8 * i + k)
    }
  }
}
