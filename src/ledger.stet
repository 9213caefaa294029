// Keeps track of the stretches that have been written, and says what a vector's lists have to hold.

part of rrr

// All that's known about the stretches so far, apart from their real bytes. Only the samples exist
// when the program runs. Proofs also remember the bits, each stretch's words, and the bytes.
type Ledger {
  samples: SampleWriter,
  bits: ProofOnly<List<Bool>>,
  stretch_words: ProofOnly<List<Words>>,
  bytes: ProofOnly<List<u8>>,
}
  claim @stretch_words.size == @samples.count()
    and @stretch_words.size == (@bits.size + stretch.size - 1) / stretch.size
  claim @samples.ones == scan.rank(@bits, true, @bits.size)
  claim (if @stretch_words.size == 0 { @bytes.size } else { @samples.start(0) }) == 0
  claim every i in 0..@stretch_words.size {
    is_stretch_of(@bits, i, @stretch_words[i], @samples.total(i))
  }
  claim every i in 0..@stretch_words.size {
    is_written_between(
      @bytes,
      @samples.start(i),
      if i + 1 < @stretch_words.size { @samples.start(i + 1) } else { @bytes.size },
      @samples.form(i),
      @stretch_words[i],
      length_of(@bits.size, i),
    )
  }

// At least `count` stretches have to follow, or the samples are left with spare room.
inline fn Ledger.new(count: Size) -> Ledger {
  claim result.bits == [] and result.bytes == []

  Ledger {
    samples: SampleWriter.new(count),
    bits: proof_only([]),
    stretch_words: proof_only([]),
    bytes: proof_only([]),
  }
}

// Whether one more stretch, of this length, could make the whole row `bits`.
spec fn Ledger.can_grow_to(self, bits: [Bool], length: Int) -> Bool {
  @bits.size % stretch.size == 0
    and @bits.is_prefix_of(bits)
    and bits.size == @bits.size + length
    and bits.size <= max_size
}

// Records the stretch that has just been written, from `start` to the end of `bytes`.
inline fn Ledger.record(
  edit self,
  ones: stretch.Ones,
  start: Size,
  form: Form,
  words: ProofOnly<Words>,
  bits: ProofOnly<List<Bool>>,
  bytes: ProofOnly<List<u8>>,
) {
  spec was = old self
  spec count = was.stretch_words.size
  spec length = bits.size - was.bits.size
  proved require 1 <= length <= stretch.size and was.can_grow_to(bits, length)
  proved require scan.is_part(words, bits, was.bits.size)
  proved require ones == stretch.count_to(words, true, stretch.size)
  proved require start == was.bytes.size and was.bytes.is_prefix_of(bytes)
  proved require stretch.is_written(bytes[start..], form, words, length)
  claim never panics
  claim @bits == bits and @bytes == bytes
  claim @stretch_words == was.stretch_words + [words] and @samples.start(count) == start

  @samples.push(ones, start, form)
  @bits = bits
  @stretch_words = proof_only(was.stretch_words + [words])
  @bytes = bytes
  proof new_stretch(was.bits, bits, count, words)

  prove every i in 0..count { is_stretch_of(bits, i, @stretch_words[i], @samples.total(i)) } by {
    stretch_stays(was.bits, bits, i, was.stretch_words[i], was.samples.total(i))
  }

  // The earlier stretches' bytes stay where they were.
  prove every i in 0..count {
    is_written_between(
      bytes,
      @samples.start(i),
      @samples.start(i + 1),
      @samples.form(i),
      @stretch_words[i],
      length_of(bits.size, i),
    )
  }
}

// Whether these are the words of stretch `index` of a row, and the number of ones before it.
spec fn is_stretch_of(bits: [Bool], index: Int, words: Words, ones_before: Int) -> Bool {
  opaque
  scan.is_part(words, bits, index * stretch.size)
    and ones_before == scan.rank(bits, true, index * stretch.size)
}

// Whether a stretch is written in `bytes`, from `start` up to `end`.
spec fn is_written_between(
  bytes: [u8],
  start: Int,
  end: Int,
  form: Form,
  words: Words,
  length: Int,
) -> Bool {
  opaque

  claim if result { 0 <= start <= end <= bytes.size }
  claim if result {
    if form.is_coded() { 8 * (end - start) < length } else { end - start == (length + 7) / 8 }
  }

  0 <= start <= end <= bytes.size and stretch.is_written(bytes[start..end], form, words, length)
}

// Where a finished vector's stretch ends.
spec fn end_of(all: Samples, bytes: [u8], index: Int) -> Int {
  if index + 1 < all.count { all.start(index + 1) } else { bytes.size - stretch.padding }
}

// Returns the length of a stretch, in a row of this size.
inline fn stretch_length(size: Size, index: Size) -> Int {
  proved require index * stretch.size < size
  claim result == length_of(size, index)

  min(size - index * stretch.size, stretch.size)
}

// The same, as claims put it. It's kept apart so that one slip can't change both.
spec fn length_of(size: Int, index: Int) -> Int { min(size - index * stretch.size, stretch.size) }
