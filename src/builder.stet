// Makes a vector piece by piece.

part of rrr

// Makes a BitVector from bits that are added in order. It compresses them as they come, so the
// plain bits never have to be in memory all at once.
pub type Builder {
  pub readonly size: Size,
  pending: Pending,
  written: Written,
  // The bits that have been added. Only proofs have these.
  pub readonly bits: ProofOnly<List<Bool>>,
}
  claim @size == @bits.size and @written.ledger.bits.size == @size - @size % stretch.size
  claim @written.ledger.bits.is_prefix_of(@bits)
    and @pending.holds(@bits, @written.ledger.bits.size)

// The bits since the last whole stretch. Each is in one of the two fields. Those that came singly
// get a byte each, since storing a byte is quicker than changing a word.
type Pending { words: Words, singles: [u8; stretch.size] }

// Whether these are a row's bits from `start` on, and then zeros.
spec fn Pending.holds(self, bits: [Bool], start: Int) -> Bool {
  every p in 0..stretch.size {
    (bit_of(@words, p) or @singles[p] != 0) == scan.bit_at(bits, start + p)
  }
}

pub fn Builder.new() -> Builder {
  claim result.size == 0 and result.bits == []

  pending = Pending { words: [0; stretch.word_count], singles: [0; stretch.size] }
  Builder { size: 0, pending, written: Written.new(0, 0), bits: proof_only([]) }
}

pub inline fn Builder.add(edit self, bit: Bool) {
  require @size < max_size
  claim never panics
  claim @size == old @size + 1 and @bits == old @bits + [bit]

  at = @size % stretch.size
  @size += 1
  @bits = proof_only(@bits + [bit])
  @pending.singles[at] = u8(Int(bit))
  if at == stretch.size - 1 { @pending.write(stretch.size, edit @written, @bits) }
}

// Adds the low `count` bits of a word, lowest first, and ignores the rest.
pub inline fn Builder.add_bits(edit self, word: u64, count: Int) {
  require 0 <= count <= 64, @size + count <= max_size
  spec all = old @bits + range_list(0, count).map(k => has_bit(word, k))
  claim never panics
  claim @size == old @size + count and @bits == all

  if count == 0 { return }
  bits = word & (u64.max_value() >> (64 - count))
  at = @size % stretch.size
  spec fitted = all[..@size + min(count, 64 - at % 64)]
  spec before = @pending
  @pending.words[at / 64] |= bits <<% (at % 64)
  proof pending_takes_word(before, @pending, @bits, all, fitted, bits)
  @size += count
  @bits = proof_only(all)
  if at + count >= stretch.size {
    @pending.write(stretch.size, edit @written, proof_only(fitted))
  }

  // What didn't fit starts the next word, which may be the first of a new stretch.
  if at % 64 + count > 64 {
    spec partly = @pending
    @pending.words[(at / 64 + 1) % stretch.word_count] = bits >> (64 - at % 64)
    proof pending_takes_rest(partly, @pending, fitted, all, bits, 64 - at % 64)
  }
}

// Adds `count` copies of a bit.
pub fn Builder.add_run(edit self, bit: Bool, count: Size) {
  require @size + count <= max_size
  claim never panics
  claim @size == old @size + count and (old @bits).is_prefix_of(@bits)
  claim every i in old @size..@size { @bits[i] == bit }

  end = @size + count
  while @size < end {
    decreases end - @size

    @add_short_run(bit, min(end - @size, stretch.size - @size % stretch.size))
  }
}

// Adds a run that doesn't go beyond the end of the stretch.
inline fn Builder.add_short_run(edit self, bit: Bool, length: stretch.Length) {
  proved require @size % stretch.size + length <= stretch.size and @size + length <= max_size
  claim never panics
  claim @bits == old @bits + range_list(0, length).map(_ => bit)

  at = @size % stretch.size
  if bit { set_range(edit @pending.words, at, at + length) }
  @size += length
  @bits = proof_only(@bits + range_list(0, length).map(_ => bit))
  if at + length == stretch.size { @pending.write(stretch.size, edit @written, @bits) }
}

pub fn Builder.finish(take self) -> BitVector {
  claim never panics
  claim result.size == old @size and result.bits == old @bits

  if @size % stretch.size != 0 { @pending.write(@size % stretch.size, edit @written, @bits) }
  @written.finish(@size)
}

// Moves the first `length` bits to `written`, after which its whole row is `bits`.
simd fn Pending.write(
  edit self,
  length: stretch.Length,
  edit written: Written,
  bits: ProofOnly<List<Bool>>,
) {
  proved require written.ledger.can_grow_to(bits, length)
  proved require @holds(bits, written.ledger.bits.size)
  claim never panics
  claim written.ledger.bits == bits and @holds(bits, bits.size)

  words = @merged()
  @words.fill(0)
  @singles.fill(0)
  written.add(words, length, bits)
}

inline fn Pending.merged(self) -> Words {
  claim every p in 0..stretch.size { bit_of(result, p) == (bit_of(@words, p) or @singles[p] != 0) }

  var words = [u64(0); stretch.word_count]
  for w in 0..stretch.word_count {
    invariant every p in 0..64 * w {
      has_bit(words[p / 64], p % 64) == (bit_of(@words, p) or @singles[p] != 0)
    }

    singles = masks.bitmask_x64(k => @singles[64 * w + k] != 0)
    words[w] = @words[w] | singles
  }

  words
}

// Sets the bits from `start` up to `end`.
fn set_range(edit words: Words, start: stretch.Position, end: stretch.Length) {
  proved require start < end
  claim every p in 0..stretch.size {
    bit_of(words, p) == (bit_of(old words, p) or start <= p < end)
  } by {
    range_is_set(old words, words, start, end, p)
  }

  first = start / 64
  last = (end - 1) / 64
  for w in first..last + 1 {
    from_start = if w == first { u64.max_value() <<% (start % 64) } else { u64.max_value() }
    up_to_end = if w == last { u64.max_value() >> (63 - (end - 1) % 64) } else { u64.max_value() }
    words[w] |= from_start & up_to_end
  }
}
