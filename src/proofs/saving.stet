// Lemmas about rebuilding a vector from what was saved.

part of rrr

// Whether a vector's first `count` stretches have been written again, and took as many bytes.
spec fn Written.has_first(self, count: Int, vector: BitVector) -> Bool {
  @bits.is_prefix_of(vector.bits) and @bytes.size == vector.bytes_before(count)
}

proof fn words_follow_bits(bits: [Bool], more: [Bool], words: Words, length: Int) {
  require 1 <= length <= stretch.size, stretch.is_zeros_from(words, length)
  require more == bits + range_list(0, length).map(p => bit_of(words, p))
  claim bits.is_prefix_of(more) and more.size == bits.size + length
  claim scan.is_part(words, more, bits.size)
}

proof fn one_more_is_rebuilt(before: Written, after: Written, vector: BitVector, index: Int) {
  require 0 <= index < vector.rows.size, before.has_first(index, vector)
  require before.bits.size == index * stretch.size, before.bits.is_prefix_of(after.bits)
  require after.bits.size == before.bits.size + length_of(vector.size, index)
  require after.rows == before.rows + [vector.rows[index]],
    after.samples.start(index) == before.bytes.size
  claim after.has_first(index + 1, vector) and after.bytes.size <= vector.unpadded().size

  spec (words, form) = (vector.rows[index], after.samples.form(index))
  stretch_is_written(vector, index)
  prove after.rows.size == index + 1 and after.rows[index] == words
  prove is_row(after.bits, index, words, after.samples.total(index))
  written_alike(vector, index, after.bytes, after.bytes.size, form)
  prove every i in before.bits.size..after.bits.size { after.bits[i] == vector.bits[i] } by {
    prove bit_of(words, i - before.bits.size) == after.bits[i]
  }
}
