// Stores a row a stretch at a time, and says what a vector's lists have to hold.

part of rrr

// The stretches that have been stored so far. Proofs also remember their bits, and their words.
type Written {
  samples: SampleWriter,
  bytes: Pile<u8>,
  bits: ProofOnly<List<Bool>>,
  stretch_words: ProofOnly<List<Words>>,
}
  claim @stretch_words.size == @samples.count()
    and @stretch_words.size == (@bits.size + stretch.size - 1) / stretch.size
  claim @samples.ones == scan.rank(@bits, true, @bits.size)
  claim (if @stretch_words.size == 0 { @bytes.items.size } else { @samples.start(0) }) == 0
  claim every i in 0..@stretch_words.size {
    is_stretch_of(@bits, i, @stretch_words[i], @samples.total(i))
  }
  claim every i in 0..@stretch_words.size {
    is_written_between(
      @bytes.items,
      @samples.start(i),
      if i + 1 < @stretch_words.size { @samples.start(i + 1) } else { @bytes.items.size },
      @samples.form(i),
      @stretch_words[i],
      length_of(@bits.size, i),
    )
  }

// Returns the length of a stretch, in a row of this size.
inline fn stretch_length(size: Size, index: Size) -> Int {
  proved require index * stretch.size < size
  claim result == length_of(size, index)

  min(size - index * stretch.size, stretch.size)
}

// The same, as claims put it. It's kept apart so that one slip can't change both.
spec fn length_of(size: Int, index: Int) -> Int { min(size - index * stretch.size, stretch.size) }

// Whether these are the words of stretch `index` of a row, and the number of ones before it.
spec fn is_stretch_of(bits: [Bool], index: Int, words: Words, ones_before: Int) -> Bool {
  opaque
  scan.is_part(words, bits, index * stretch.size)
    and ones_before == scan.rank(bits, true, index * stretch.size)
}

// Whether a stretch is written in `bytes`, from `start` up to `end`.
spec fn is_written_between(
  bytes: [u8],
  start: Int,
  end: Int,
  form: Form,
  words: Words,
  length: Int,
) -> Bool {
  opaque

  claim if result { 0 <= start <= end <= bytes.size }
  claim if result {
    if form.is_coded() { 8 * (end - start) < length } else { end - start == (length + 7) / 8 }
  }

  0 <= start <= end <= bytes.size and stretch.is_written(bytes[start..end], form, words, length)
}

// At least this many stretches and bytes have to follow, or the vector is left with spare room.
fn Written.new(count: Size, byte_count: Size) -> Written {
  claim result.bits == []

  Written {
    samples: SampleWriter.new(count),
    bytes: Pile.new(byte_count + stretch.padding),
    bits: proof_only([]),
    stretch_words: proof_only([]),
  }
}

// Stores the first `length` bits of `words`, after which the whole row is `bits`.
simd fn Written.add(edit self, words: Words, length: stretch.Length, bits: ProofOnly<List<Bool>>) {
  spec was = old self
  proved require was.bits.size % stretch.size == 0 and was.bits.is_prefix_of(bits)
  proved require bits.size == was.bits.size + length and bits.size <= max_size
  proved require scan.is_part(words, bits, was.bits.size)
  claim never panics
  claim @bits == bits
  claim @stretch_words == was.stretch_words + [words]
    and @samples.start(was.stretch_words.size) == was.bytes.items.size

  spec count = was.stretch_words.size
  start = @bytes.size()
  form = stretch.write(words, length, edit @bytes)
  @samples.push(stretch.count_ones(words), start, form)
  @bits = bits
  @stretch_words = proof_only(was.stretch_words + [words])
  proof new_stretch(was.bits, bits, count, words)

  prove every i in 0..count { is_stretch_of(bits, i, @stretch_words[i], @samples.total(i)) } by {
    stretch_stays(was.bits, bits, i, was.stretch_words[i], was.samples.total(i))
  }

  // The earlier stretches' bytes stay where they were.
  prove every i in 0..count {
    is_written_between(
      @bytes.items,
      @samples.start(i),
      @samples.start(i + 1),
      @samples.form(i),
      @stretch_words[i],
      length_of(bits.size, i),
    )
  }
}

// Stores the opposite of another vector's whole stretch, after which the whole row is `bits`.
inline fn Written.add_opposite(
  edit self,
  entry: Entry,
  bytes: [u8],
  words: ProofOnly<Words>,
  bits: ProofOnly<List<Bool>>,
) {
  spec was = old self
  proved require was.bits.size % stretch.size == 0 and was.bits.is_prefix_of(bits)
  proved require bits.size == was.bits.size + stretch.size and bits.size <= max_size
  proved require every p in 0..stretch.size { bits[was.bits.size + p] != bit_of(words, p) }
  proved require stretch.is_written(bytes, entry.form, words, stretch.size)
  proved require entry.ones == stretch.count_to(words, true, stretch.size)
  proved require entry.ones != stretch.size / 2
  claim never panics
  claim @bits == bits

  spec opposite = inverted(words, stretch.size)
  start = @bytes.size()
  form = stretch.write_opposite(bytes, entry.form, edit @bytes, words, proof_only(opposite))
  @samples.push(entry.count(false), start, form)
  @bits = bits
  @stretch_words = proof_only(was.stretch_words + [opposite])
  proof {
    stretch.opposite_counts(words, opposite, false, stretch.size)
    stretch.counts_add_up(words, stretch.size)
    new_stretch(was.bits, bits, was.stretch_words.size, opposite)
  }

  // The earlier stretches stay as they were.
  prove every i in 0..was.stretch_words.size {
    is_stretch_of(bits, i, @stretch_words[i], @samples.total(i))
  }

  prove every i in 0..was.stretch_words.size {
    is_written_between(
      @bytes.items,
      @samples.start(i),
      @samples.start(i + 1),
      @samples.form(i),
      @stretch_words[i],
      length_of(bits.size, i),
    )
  }
}

fn Written.finish(take self, size: Size) -> BitVector {
  spec was = old self
  proved require size == was.bits.size
  claim never panics
  claim result.bits == was.bits

  Written { samples: writer, bytes: stored, bits, stretch_words } = take self
  (ones, end) = (writer.ones, stored.size())
  all = writer.finish(end)
  var padded = stored
  padded.extend([u8(0); stretch.padding])
  bytes = padded.finish()

  proof scan.rank_is_count(bits, true, size)

  one_hints = Hints.new(all, true, ones)
  zero_hints = Hints.new(all, false, size - ones)
  BitVector { size, ones, samples: all, one_hints, zero_hints, bytes, bits, stretch_words }
}

// Where a finished vector's stretch ends.
spec fn end_of(all: Samples, bytes: [u8], index: Int) -> Int {
  if index + 1 < all.count { all.start(index + 1) } else { bytes.size - stretch.padding }
}
