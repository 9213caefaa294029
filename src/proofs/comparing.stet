// Lemmas which show that two vectors are stored alike exactly when they hold the same bits.

part of rrr

spec fn have_same_forms(a: BitVector, b: BitVector, count: Int) -> Bool {
  every i in 0..count { a.samples.form(i) == b.samples.form(i) }
}

// The bytes that the first `count` stretches take.
spec fn BitVector.bytes_before(self, count: Int) -> Int { end_of(@samples, @bytes, count - 1) }

spec fn BitVector.unpadded(self) -> [u8] { @bytes[..max(@bytes.size - stretch.padding, 0)] }

proof fn stored_alike_just_if_same(a: BitVector, b: BitVector) {
  claim (a.bits == b.bits)
    == (a.size == b.size and a.bytes == b.bytes and have_same_forms(a, b, a.samples.count))

  if a.bits == b.bits {
    same_bits_are_stored_alike(a, b, a.stretch_words.size)
  } else if a.size == b.size
      and a.bytes == b.bytes
      and have_same_forms(a, b, a.stretch_words.size) {
    stored_alike_have_same_bits(a, b)
  }
}

// What a vector's claims say about one of its stretches.
proof fn stretch_is_written(vector: BitVector, index: Int) {
  require 0 <= index < vector.stretch_words.size

  spec (start, end) = (vector.bytes_before(index), vector.bytes_before(index + 1))
  spec (form, words) = (vector.samples.form(index), vector.stretch_words[index])
  spec length = length_of(vector.size, index)
  claim 0 <= start <= end <= vector.unpadded().size and 1 <= length <= stretch.size
  claim scan.is_part(words, vector.bits, index * stretch.size)
  claim is_written_between(vector.bytes, start, end, form, words, length)
  claim stretch.begins_with(vector.unpadded()[start..], form, words, length)

  ends_before_padding(vector, index)
}

// Wherever else a vector's stretch is written, it has the same form and bytes.
proof fn written_alike(vector: BitVector, index: Int, bytes: [u8], end: Int, form: Form) {
  require 0 <= index < vector.stretch_words.size

  spec (start, length) = (vector.bytes_before(index), length_of(vector.size, index))

  require is_written_between(bytes, start, end, form, vector.stretch_words[index], length)

  claim form == vector.samples.form(index) and end == vector.bytes_before(index + 1)
  claim end <= vector.bytes.size and every i in start..end { bytes[i] == vector.bytes[i] }

  spec own = vector.bytes[start..vector.bytes_before(index + 1)]
  stretch.written_one_way(
    own,
    vector.samples.form(index),
    bytes[start..end],
    form,
    vector.stretch_words[index],
    length,
  )
}

proof fn same_bits_are_stored_alike(a: BitVector, b: BitVector, count: Int) {
  require a.bits == b.bits, 0 <= count <= a.stretch_words.size
  decreases count

  spec end = a.bytes_before(count)
  claim have_same_forms(a, b, count) and end == b.bytes_before(count)
  claim end <= min(a.bytes.size, b.bytes.size) and every i in 0..end { a.bytes[i] == b.bytes[i] }

  if count > 0 {
    same_bits_are_stored_alike(a, b, count - 1)
    stretch.same_bits_make_same_words(a.stretch_words[count - 1], b.stretch_words[count - 1])
    written_alike(a, count - 1, b.bytes, b.bytes_before(count), b.samples.form(count - 1))
  }
}

// It's enough for one's bytes to begin the other's, since each stretch shows where it ends.
proof fn stored_alike_have_same_bits(a: BitVector, b: BitVector) {
  require a.size == b.size,
    have_same_forms(a, b, a.stretch_words.size),
    a.unpadded().is_prefix_of(b.unpadded())
  claim a.bits == b.bits

  stored_alike_have_same_words(a, b, a.stretch_words.size)
  prove every i in 0..a.size { a.bits[i] == b.bits[i] } by {
    stretch_has_bits(a, i / stretch.size, true, i % stretch.size)

    // The other vector's bit comes from the same words.
    stretch_has_bits(b, i / stretch.size, true, i % stretch.size)
  }
}

proof fn stored_alike_have_same_words(a: BitVector, b: BitVector, count: Int) {
  require a.size == b.size,
    have_same_forms(a, b, a.stretch_words.size),
    a.unpadded().is_prefix_of(b.unpadded())
  require 0 <= count <= a.stretch_words.size
  decreases count
  claim a.bytes_before(count) == b.bytes_before(count)
  claim every i in 0..count { a.stretch_words[i] == b.stretch_words[i] }

  if count > 0 {
    spec index = count - 1
    spec (start, form) = (a.bytes_before(index), a.samples.form(index))
    spec length = length_of(a.size, index)
    stored_alike_have_same_words(a, b, index)
    stretch_is_written(a, index)
    stretch_is_written(b, index)
    stretch.read_one_way(
      b.unpadded()[start..],
      form,
      a.stretch_words[index],
      b.stretch_words[index],
      length,
    )
  }
}
