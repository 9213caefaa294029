// Makes the opposite of a vector, a stretch at a time.

part of rrr

// Returns a vector with a one wherever this one has a zero, and a zero wherever it has a one.
pub simd fn BitVector.opposite(self) -> BitVector {
  claim result.size == @size and result.ones == @zeros()
  claim every i in 0..@size { result.bits[i] != @bits[i] }
  claim never panics
  claim terminates

  spec bits = @bits.map(bit => not bit)

  // The opposite can take fewer bytes, so this is the least that it could. A stretch with 512 ones
  // has four planes or five, so it loses at most one, and a short last stretch could lose all.
  least_bytes =
    @bytes_without_padding().size - @samples.count * stretch.plane_bytes - stretch.plain_bytes
  var written = Written.new(@samples.count, max(least_bytes, 0))
  for index in 0..@samples.count {
    invariant written.ledger.bits == bits[..min(index * stretch.size, @size)]

    proof {
      stretch_is_written(self, index)
      samples_give_count(self, index, true)
    }

    entry = @samples.entry(index)
    length = stretch_length(@size, index)
    spec so_far = bits[..index * stretch.size + length]
    bytes = @own_bytes(entry)

    // There's only one way to store any row, which comparing and loading rely on. So a stretch has
    // to be stored again if it has no rarer bit, or is filled out with zeros that mustn't change.
    if entry.ones == stretch.size / 2 or length < stretch.size {
      // These bytes are just what was written for the stretch, so they do expand.
      prove stretch.begins_with(bytes, entry.form, @stretch_words[index], length)
      words = stretch.expand(bytes, entry.form, length) else panic("a stored stretch expands")
      written.add(inverted(words, length), length, proof_only(so_far))
    } else {
      written.add_opposite(entry, bytes, proof_only(@stretch_words[index]), proof_only(so_far))
    }
  }

  written.finish(@size)
}

// Returns a stretch's bytes, without any that follow it.
inline fn BitVector.own_bytes(self, entry: Entry) -> [u8] {
  proved require @samples.has(entry)
  claim never panics
  claim result == @bytes[entry.start..end_of(@samples, @bytes, entry.index)]

  if entry.index + 1 == @samples.count { return @bytes_without_padding()[entry.start..] }
  @bytes[entry.start..@samples.entry(entry.index + 1).start]
}

// Inverts the first `length` bits, and leaves the zeros that fill out a short stretch.
inline fn inverted(words: Words, length: stretch.Length) -> Words {
  claim every p in 0..stretch.size { bit_of(result, p) == (p < length and not bit_of(words, p)) }

  var found = [u64(0); stretch.word_count]
  set_range(edit found, 0, length)
  for w in 0..stretch.word_count { found[w] &= ~words[w] }
  found
}

// Taking the opposite twice loses nothing.
pub proof fn opposite_undoes_itself(vector: BitVector) {
  claim vector.opposite().opposite().has_same_bits(vector)
}

// The ranks and the selects of ones and zeros change places.
pub proof fn opposite_swaps_ranks(vector: BitVector, position: Int) {
  require 0 <= position <= vector.size
  claim vector.opposite().rank_ones(position) == vector.rank_zeros(position)
  claim vector.opposite().rank_zeros(position) == vector.rank_ones(position)
}

pub proof fn opposite_swaps_selects(vector: BitVector, n: Int) {
  spec opposite = vector.opposite()
  claim opposite.select_one(n) == vector.select_zero(n)
  claim opposite.select_zero(n) == vector.select_one(n)

  if opposite.select_one(n) is some(at) { scan.opposite_counts(vector.bits, opposite.bits, at) }
  if opposite.select_zero(n) is some(at) { scan.opposite_counts(vector.bits, opposite.bits, at) }
}
