// Stores a row a stretch at a time. Every way of making a vector comes through here.

part of rrr

// The stretches that have been stored so far.
type Written { ledger: Ledger, bytes: Pile<u8> }
  claim @ledger.bytes == @bytes.items

// At least this many stretches and bytes have to follow, or the vector is left with spare room.
fn Written.new(count: Size, byte_count: Size) -> Written {
  claim result.ledger.bits == []

  Written { ledger: Ledger.new(count), bytes: Pile.new(byte_count + stretch.padding) }
}

// Stores the first `length` bits of `words`, after which the whole row is `bits`.
simd fn Written.add(edit self, words: Words, length: stretch.Length, bits: ProofOnly<List<Bool>>) {
  spec was = old @ledger
  proved require was.can_grow_to(bits, length) and scan.is_part(words, bits, was.bits.size)
  claim never panics
  claim @ledger.bits == bits and @ledger.stretch_words == was.stretch_words + [words]
  claim @ledger.samples.start(was.stretch_words.size) == was.bytes.size

  start = @bytes.size()
  form = stretch.write(words, length, edit @bytes)
  @ledger.record(stretch.count_ones(words), start, form, proof_only(words), bits, @bytes.items)
}

// Stores the opposite of another vector's whole stretch, after which the whole row is `bits`.
inline fn Written.add_opposite(
  edit self,
  entry: Entry,
  bytes: [u8],
  words: ProofOnly<Words>,
  bits: ProofOnly<List<Bool>>,
) {
  spec was = old @ledger
  proved require was.can_grow_to(bits, stretch.size)
  proved require every p in 0..stretch.size { bits[was.bits.size + p] != bit_of(words, p) }
  proved require stretch.is_written(bytes, entry.form, words, stretch.size)
  proved require entry.ones == stretch.count_to(words, true, stretch.size)
  proved require entry.ones != stretch.size / 2
  claim never panics
  claim @ledger.bits == bits

  spec opposite = inverted(words, stretch.size)
  proof {
    stretch.opposite_counts(words, opposite, false, stretch.size)
    stretch.counts_add_up(words, stretch.size)
  }

  start = @bytes.size()
  form = stretch.write_opposite(bytes, entry.form, edit @bytes, words, proof_only(opposite))
  @ledger.record(entry.count(false), start, form, proof_only(opposite), bits, @bytes.items)
}

fn Written.finish(take self, size: Size) -> BitVector {
  spec was = old self
  proved require size == was.ledger.bits.size
  claim never panics
  claim result.bits == was.ledger.bits

  Written { ledger, bytes: stored } = take self
  Ledger { samples: writer, bits, stretch_words, .. } = take ledger
  (ones, end) = (writer.ones, stored.size())
  all = writer.finish(end)
  var padded = stored
  padded.extend([u8(0); stretch.padding])
  bytes = padded.finish()

  proof scan.rank_is_count(bits, true, size)

  one_hints = Hints.new(all, true, ones)
  zero_hints = Hints.new(all, false, size - ones)
  BitVector { size, ones, samples: all, one_hints, zero_hints, bytes, bits, stretch_words }
}
