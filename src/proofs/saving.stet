// Lemmas about saving a vector, and rebuilding it from what was saved.

part of rrr

proof fn no_longer_than_plain(vector: BitVector, count: Int) {
  require 0 <= count <= vector.stretch_words.size
  decreases count
  claim vector.bytes_before(count) <= (min(count * stretch.size, vector.size) + 7) / 8

  if count > 0 { no_longer_than_plain(vector, count - 1) }
}

// Whether a vector's first `count` stretches have been written again, and took as many bytes.
spec fn Ledger.has_first(self, count: Int, vector: BitVector) -> Bool {
  @bits.is_prefix_of(vector.bits) and @bytes.size == vector.bytes_before(count)
}

proof fn one_more_is_rebuilt(before: Ledger, after: Ledger, vector: BitVector, index: Int) {
  require 0 <= index < vector.stretch_words.size, before.has_first(index, vector)
  require before.bits.size == index * stretch.size, before.bits.is_prefix_of(after.bits)
  require after.bits.size == before.bits.size + length_of(vector.size, index)
  require after.stretch_words == before.stretch_words + [vector.stretch_words[index]],
    after.samples.start(index) == before.bytes.size
  claim after.has_first(index + 1, vector) and after.bytes.size <= vector.unpadded().size

  spec (words, form) = (vector.stretch_words[index], after.samples.form(index))
  stretch_is_written(vector, index)
  prove after.stretch_words.size == index + 1 and after.stretch_words[index] == words
  written_alike(vector, index, after.bytes, after.bytes.size, form)
}
