// Stores a row a stretch at a time, and says what a vector's lists have to hold.

part of rrr

// The stretches that have been stored so far. Proofs also remember their bits, and their words.
type Written {
  samples: SampleWriter,
  bytes: Pile<u8>,
  bits: ProofOnly<List<Bool>>,
  rows: ProofOnly<List<Words>>,
}
  claim @rows.size == @samples.count()
    and @rows.size == (@bits.size + stretch.size - 1) / stretch.size
  claim @samples.ones == scan.rank(@bits, true, @bits.size)
  claim (if @rows.size == 0 { @bytes.items.size } else { @samples.start(0) }) == 0
  claim every i in 0..@rows.size { is_row(@bits, i, @rows[i], @samples.total(i)) }
  claim every i in 0..@rows.size {
    is_between(
      @bytes.items,
      @samples.start(i),
      if i + 1 < @rows.size { @samples.start(i + 1) } else { @bytes.items.size },
      @samples.form(i),
      @rows[i],
      length_of(@bits.size, i),
    )
  }

// The length of a stretch, in a row of this size.
spec fn length_of(size: Int, index: Int) -> Int { min(size - index * stretch.size, stretch.size) }

// Whether these are a stretch's words, and the number of ones before it.
spec fn is_row(bits: [Bool], index: Int, words: Words, ones_before: Int) -> Bool {
  opaque
  scan.is_part(words, bits, index * stretch.size)
    and ones_before == scan.rank(bits, true, index * stretch.size)
}

// Whether a stretch is stored from `start` up to `end`.
spec fn is_between(
  bytes: [u8],
  start: Int,
  end: Int,
  form: Form,
  words: Words,
  length: Int,
) -> Bool {
  opaque

  claim if result { 0 <= start <= end <= bytes.size }
  claim if result {
    if form.is_coded() { 8 * (end - start) < length } else { end - start == (length + 7) / 8 }
  }

  0 <= start <= end <= bytes.size and stretch.is_written(bytes[start..end], form, words, length)
}

// At least this many stretches and bytes have to follow, or the vector is left with spare room.
fn Written.new(count: Size, byte_count: Size) -> Written {
  claim result.bits == []

  Written {
    samples: SampleWriter.new(count),
    bytes: Pile.new(byte_count + stretch.padding),
    bits: proof_only([]),
    rows: proof_only([]),
  }
}

// Stores the first `length` bits of `words`, after which the whole row is `bits`.
simd fn Written.add(edit self, words: Words, length: stretch.Length, bits: ProofOnly<List<Bool>>) {
  spec was = old self
  proved require was.bits.size % stretch.size == 0 and was.bits.is_prefix_of(bits)
  proved require bits.size == was.bits.size + length and bits.size <= max_size
  proved require scan.is_part(words, bits, was.bits.size)
  claim never panics
  claim @bits == bits
  claim @rows == was.rows + [words] and @samples.start(was.rows.size) == was.bytes.items.size

  spec count = was.rows.size
  start = @bytes.size()
  form = stretch.write(words, length, edit @bytes)
  @samples.push(stretch.count_ones(words), start, form)
  @bits = bits
  @rows = proof_only(was.rows + [words])
  proof new_row(was.bits, bits, count, words)

  prove every i in 0..count { is_row(bits, i, @rows[i], @samples.total(i)) } by {
    row_stays(was.bits, bits, i, was.rows[i], was.samples.total(i))
  }

  // The earlier stretches' bytes stay where they were.
  prove every i in 0..count {
    is_between(
      @bytes.items,
      @samples.start(i),
      @samples.start(i + 1),
      @samples.form(i),
      @rows[i],
      length_of(bits.size, i),
    )
  }
}

// Stores the opposite of another vector's whole stretch, after which the whole row is `bits`.
inline fn Written.add_opposite(
  edit self,
  entry: Entry,
  bytes: [u8],
  words: ProofOnly<Words>,
  bits: ProofOnly<List<Bool>>,
) {
  spec was = old self
  proved require was.bits.size % stretch.size == 0 and was.bits.is_prefix_of(bits)
  proved require bits.size == was.bits.size + stretch.size and bits.size <= max_size
  proved require every p in 0..stretch.size { bits[was.bits.size + p] != bit_of(words, p) }
  proved require stretch.is_written(bytes, entry.form, words, stretch.size)
  proved require entry.ones == stretch.count_to(words, true, stretch.size)
  proved require entry.ones != stretch.size / 2
  claim never panics
  claim @bits == bits

  spec opposite = inverted(words, stretch.size)
  start = @bytes.size()
  form = stretch.write_opposite(bytes, entry.form, edit @bytes, words, proof_only(opposite))
  @samples.push(entry.count(false), start, form)
  @bits = bits
  @rows = proof_only(was.rows + [opposite])
  proof {
    stretch.opposite_counts(words, opposite, false, stretch.size)
    stretch.counts_add_up(words, stretch.size)
    new_row(was.bits, bits, was.rows.size, opposite)
  }

  // The earlier stretches stay as they were.
  prove every i in 0..was.rows.size { is_row(bits, i, @rows[i], @samples.total(i)) }
  prove every i in 0..was.rows.size {
    is_between(
      @bytes.items,
      @samples.start(i),
      @samples.start(i + 1),
      @samples.form(i),
      @rows[i],
      length_of(bits.size, i),
    )
  }
}

fn Written.finish(take self, size: Size) -> BitVector {
  spec was = old self
  proved require size == was.bits.size
  claim never panics
  claim result.bits == was.bits

  Written { samples: writer, bytes: stored, bits, rows } = take self
  (ones, end) = (writer.ones, stored.size())
  all = writer.finish(end)
  var padded = stored
  padded.extend([u8(0); stretch.padding])
  bytes = padded.finish()

  proof scan.rank_is_count(bits, true, size)

  one_hints = Hints.new(all, true, ones)
  zero_hints = Hints.new(all, false, size - ones)
  BitVector { size, ones, samples: all, one_hints, zero_hints, bytes, bits, rows }
}

// Where a finished vector's stretch ends.
spec fn end_of(all: Samples, bytes: [u8], index: Int) -> Int {
  if index + 1 < all.count { all.start(index + 1) } else { bytes.size - stretch.padding }
}
