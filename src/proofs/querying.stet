// Lemmas that take a vector's claims to the stretch that a query needs.

part of rrr

proof fn stretch_has_bits(vector: BitVector, index: Int, bit: Bool, count: Int) {
  require 0 <= index < vector.stretch_words.size, 0 <= count <= stretch.size

  spec (words, position) = (vector.stretch_words[index], index * stretch.size + count)
  claim scan.rank(vector.bits, bit, position)
    == vector.samples.before(bit, index) + stretch.count_to(words, bit, count)
  claim if count < stretch.size { bit_of(words, count) == scan.bit_at(vector.bits, position) }

  scan.ranks_add_up(vector.bits, index * stretch.size)
}

proof fn samples_give_count(vector: BitVector, index: Int, bit: Bool) {
  require 0 <= index < vector.stretch_words.size
  claim vector.samples.before(bit, index + 1) - vector.samples.before(bit, index)
    == stretch.count_to(vector.stretch_words[index], bit, stretch.size)

  stretch_has_bits(vector, index, true, stretch.size)
  stretch.counts_add_up(vector.stretch_words[index], stretch.size)
  if index + 1 == vector.stretch_words.size {
    scan.rank_is_count(vector.bits, true, vector.size)
    scan.rank_grows(vector.bits, true, vector.size, index * stretch.size + stretch.size)
  }
}

// A query loads more than a stretch's own bytes. That only matters to a short plain stretch, which
// is the last, and so is followed by the padding's zeros.
proof fn query_sees_stretch(vector: BitVector, index: Int) {
  require 0 <= index < vector.stretch_words.size

  spec (start, form, words) =
    (vector.samples.start(index), vector.samples.form(index), vector.stretch_words[index])
  claim 0 <= start <= vector.bytes.size - stretch.padding
    and stretch.is_stored(vector.bytes[start..start + stretch.padding], form, words)

  spec (end, length) = (end_of(vector.samples, vector.bytes, index), length_of(vector.size, index))
  ends_before_padding(vector, index)
  stretch.stays_stored(
    vector.bytes[start..end],
    vector.bytes[start..start + stretch.padding],
    form,
    words,
  )
}

proof fn ends_before_padding(vector: BitVector, index: Int) {
  require 0 <= index < vector.stretch_words.size
  decreases vector.stretch_words.size - index
  claim end_of(vector.samples, vector.bytes, index) <= vector.bytes.size - stretch.padding

  if index + 1 < vector.stretch_words.size { ends_before_padding(vector, index + 1) }
}

// A coded stretch has nothing but its counts and its pattern numbers.
proof fn numbers_follow_counts(vector: BitVector, index: Int) {
  require 0 <= index < vector.stretch_words.size

  spec (start, end) = (vector.samples.start(index), end_of(vector.samples, vector.bytes, index))
  spec (form, words) = (vector.samples.form(index), vector.stretch_words[index])
  claim form.says_plain()
    or end - start == form.count_bytes() + stretch.number_bytes_in(form, words)
}

// A bit that a scan finds isn't one of the zeros that fill out the last stretch.
proof fn found_bit_is_in_row(bits: [Bool], bit: Bool, n: Int, position: Int) {
  require n < bits.count_of(bit), scan.is_nth(bits, bit, n, position)
  claim position < bits.size and bits[position] == bit and bits[..position].count_of(bit) == n

  scan.rank_is_count(bits, bit, bits.size)
}
