// A read-only bit vector that's stored compressed, by RRR coding, and counts its ones and zeros
// without being expanded.
//
// src/block.stet codes 64 bits, src/stretch.stet stores 32 such blocks, and src/samples.stet keeps
// the totals that lead a query to the right stretch.

pub module

import ./src/samples { Entry, Samples }
import ./src/stretch { Stretch }

pub type BitVector {
  pub readonly size: Size,
  pub readonly ones: Size,
  samples: Samples,
  bytes: List<u8>,
} where ones <= size

pub fn BitVector.of_bools(bits: [Bool]) -> BitVector {
  var builder = Builder.new()
  for bit in bits { builder.add(bit) }
  builder.finish()
}

pub fn BitVector.zeros(self) -> Size { @size - @ones }

// Returns the bit at a position, or none if the position is outside the vector.
pub simd fn BitVector.get(self, position: Int) -> Bool? {
  claim (result is none) == (position < 0 or position >= @size)

  if position < 0 or position >= @size { return none }
  @stretch(@samples.entry(position / stretch.size)).get(position % stretch.size)
}

// Returns the number of ones before a position, not counting the bit that's there.
pub simd fn BitVector.rank_ones(self, position: Int) -> Size {
  require 0 <= position <= @size

  if position == @size { return @ones }
  entry = @samples.entry(position / stretch.size)
  entry.ones_before + @stretch(entry).rank(position % stretch.size)
}

// Returns the number of zeros before a position, not counting the bit that's there.
pub fn BitVector.rank_zeros(self, position: Int) -> Size {
  require 0 <= position <= @size
  claim result + @rank_ones(position) == position

  position - @rank_ones(position)
}

inline fn BitVector.stretch(self, entry: Entry) -> Stretch {
  Stretch { form: entry.form, bytes: @bytes[entry.start..] }
}

// Makes a BitVector from bits that are added in order. It compresses them as they come, so the
// plain bits never have to be in memory all at once.
pub type Builder {
  pub readonly size: Size,
  // The bits since the last whole stretch, followed by zeros.
  pending: stretch.Words,
  // These three cover the stretches that have been written.
  ones: Size,
  samples: Samples,
  bytes: List<u8>,
}

pub fn Builder.new() -> Builder {
  Builder { size: 0, pending: [0; stretch.blocks], ones: 0, samples: Samples.new(), bytes: [] }
}

pub fn Builder.add(edit self, bit: Bool) {
  claim @size == old @size + 1

  @pending[@size % stretch.size / 64] |= u64(Int(bit)) << (@size % 64)
  @size += 1
  if @size % stretch.size == 0 { @write_pending(stretch.size) }
}

pub fn Builder.finish(take self) -> BitVector {
  claim result.size == old @size

  if @size % stretch.size != 0 { @write_pending(@size % stretch.size) }
  @bytes.reserve_exact(stretch.padding)
  @bytes.grow_by(stretch.padding, 0)
  @bytes.shrink_to_fit()
  @samples.shrink_to_fit()
  BitVector { size: @size, ones: @ones, samples: @samples, bytes: @bytes }
}

fn Builder.write_pending(edit self, length: stretch.Length) {
  start = @bytes.size
  form = stretch.write(@pending, length, edit @bytes)
  @samples.push(Entry { ones_before: @ones, start, form })
  @ones += @pending.sum(word => word.count_ones())
  @pending.fill(0)
}
