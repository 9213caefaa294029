// A read-only bit vector that's stored compressed, by RRR coding, and counts and locates its ones
// and zeros without being expanded.
//
// src/block.stet codes 16 bits, src/stretch.stet stores 64 such blocks, and src/samples.stet and
// src/hints.stet lead a query to the right stretch.

pub module

import masks
import ./src/hints { Hints }
import ./src/report as space
import ./src/samples { Entry, SampleWriter, Samples }
import ./src/stretch { Stretch }

pub type Report = space.Report

pub type BitVector {
  pub readonly size: Size,
  pub readonly ones: Size,
  samples: Samples,
  one_hints: Hints,
  zero_hints: Hints,
  bytes: List<u8>,
} where ones <= size and samples.count == size.ceil_div(stretch.size)

pub fn BitVector.of_bools(bits: [Bool]) -> BitVector {
  claim result.size == bits.size

  var builder = Builder.new()
  for bit in bits { builder.add(bit) }
  builder.finish()
}

// Takes the first `size` bits of some words. Bit i is bit i % 64 of word i / 64, counting from the
// lowest.
pub simd fn BitVector.of_words(words: [u64], size: Size) -> BitVector {
  require size <= 64 * words.size
  claim result.size == size

  // Measuring first is quicker than moving the bytes afterward, and never holds them twice.
  var written = Written.new(), byte_count = 0
  each_stretch(words, size, (row, length) => { byte_count += stretch.plan(row, length).byte_count })
  written.bytes.reserve_exact(byte_count + stretch.padding)
  each_stretch(words, size, (row, length) => written.add(row, length))
  written.pad()
  written.finish(size)
}

// Visits the first `size` bits of `words`, a stretch at a time. The last is filled out with zeros.
inline fn each_stretch(words: [u64], size: Size, visit: fn(stretch.Words, stretch.Length)) {
  for start in 0..size by stretch.size {
    length = min(size - start, stretch.size)
    rest = words[start / 64..]
    var row = [u64(0); stretch.word_count]
    if length == stretch.size {
      row.copy_from(rest[..stretch.word_count])
    } else {
      set_range(edit row, 0, length)
      for w in 0..length.ceil_div(64) { row[w] &= rest[w] }
    }

    visit(row, length)
  }
}

pub fn BitVector.zeros(self) -> Size { @size - @ones }

// Returns the bit at a position, or none if the position is outside the vector.
pub simd fn BitVector.get(self, position: Int) -> Bool? {
  claim (result is none) == (position < 0 or position >= @size)

  if position < 0 or position >= @size { return none }
  @stretch(@entry_at(position)).get(position % stretch.size)
}

// Returns the number of ones before a position, not counting the bit that's there.
pub simd fn BitVector.rank_ones(self, position: Int) -> Size {
  require 0 <= position <= @size

  if position == @size { return @ones }
  entry = @entry_at(position)
  entry.ones_before + @stretch(entry).rank(position % stretch.size)
}

// Returns the number of zeros before a position, not counting the bit that's there.
pub fn BitVector.rank_zeros(self, position: Int) -> Size {
  require 0 <= position <= @size
  claim result + @rank_ones(position) == position

  position - @rank_ones(position)
}

// Returns the position of the one that has n ones before it, so `select_one(0)` finds the first.
// Returns none if there's no such one.
pub simd fn BitVector.select_one(self, n: Int) -> Size? {
  claim (result is none) == (n < 0 or n >= @ones)

  if n < 0 or n >= @ones { return none }
  @select(@one_hints, true, n)
}

// Returns the position of the zero that has n zeros before it, or none if there's no such zero.
pub simd fn BitVector.select_zero(self, n: Int) -> Size? {
  claim (result is none) == (n < 0 or n >= @size - @ones)

  if n < 0 or n >= @zeros() { return none }
  @select(@zero_hints, false, n)
}

// Says where the space went. It visits every stretch's sample, but decodes nothing.
pub fn BitVector.report(self) -> Report {
  var report = Report {
    bits: @size,
    sample_bytes: @samples.byte_count(),
    hint_bytes: @one_hints.byte_count() + @zero_hints.byte_count(),
    padding_bytes: stretch.padding + samples.padding,
  }

  var end = @bytes.size - stretch.padding
  for index in reverse 0..@samples.count {
    entry = @samples.entry(index)
    if entry.form.is_coded() {
      report.coded_stretches += 1
      report.count_bytes += entry.form.count_bytes()
      report.number_bytes += end - entry.start - entry.form.count_bytes()
    } else {
      report.plain_stretches += 1
      report.plain_bytes += end - entry.start
    }

    end = entry.start
  }

  report
}

inline fn BitVector.select(self, hints: Hints, bit: Bool, n: Size) -> Size {
  guess = hints.guess_stretch(n)
  @prefetch(@samples.guess_start(guess))
  index = @samples.search_window(bit, n, max(guess - samples.window / 2, 0))
  if index < @samples.count {
    entry = @samples.entry(index)
    if entry.holds(bit, n) { return @select_in(entry, bit, n) }
  }

  @select_far_from_guess(hints, bit, n)
}

// This is seldom needed, so it's kept out of the usual path, which then needs fewer registers.
simd fn BitVector.select_far_from_guess(self, hints: Hints, bit: Bool, n: Size) -> Size {
  @select_in(@samples.entry(hints.find_stretch(@samples, bit, n)), bit, n)
}

inline fn BitVector.select_in(self, entry: Entry, bit: Bool, n: Size) -> Size {
  entry.index * stretch.size + @stretch(entry).select(bit, n - entry.before(bit))
}

// A sample often isn't in the cache either, so the stretch's bytes are sent for before it's read.
inline fn BitVector.entry_at(self, position: Size) -> Entry {
  index = position / stretch.size
  @prefetch(@samples.guess_start(index))
  @samples.entry(index)
}

inline fn BitVector.stretch(self, entry: Entry) -> Stretch {
  @prefetch(entry.start)
  bytes = @bytes[entry.start..entry.start + stretch.padding]
  Stretch.new(entry.form, entry.ones, bytes, proof_only([0; stretch.word_count]))
}

// Starts to load every cache line that a stretch could reach. Otherwise its pattern number would
// only be sent for once its counts had come.
inline fn BitVector.prefetch(self, start: Int) {
  @bytes.prefetch(start)
  @bytes.prefetch(start + 64)
  @bytes.prefetch(start + 127)
}

// Makes a BitVector from bits that are added in order. It compresses them as they come, so the
// plain bits never have to be in memory all at once.
pub type Builder {
  pub readonly size: Size,
  // The bits since the last whole stretch are in one of these two, and the rest of both is zeros.
  // Those that came singly get a byte each, since storing a byte is quicker than changing a word.
  pending: stretch.Words,
  singles: [u8; stretch.size],
  written: Written,
}

pub fn Builder.new() -> Builder {
  claim result.size == 0

  Builder {
    size: 0,
    pending: [0; stretch.word_count],
    singles: [0; stretch.size],
    written: Written.new(),
  }
}

pub inline fn Builder.add(edit self, bit: Bool) {
  claim @size == old @size + 1

  at = @size % stretch.size
  @size += 1
  @singles[at] = u8(Int(bit))
  if at == stretch.size - 1 { @write_pending(stretch.size) }
}

// Adds the low `count` bits of a word, lowest first, and ignores the rest.
pub inline fn Builder.add_bits(edit self, word: u64, count: Int) {
  require 0 <= count <= 64
  claim @size == old @size + count

  if count == 0 { return }
  bits = word & (u64.max_value() >> (64 - count))
  at = @size % stretch.size
  @pending[at / 64] |= bits <<% (at % 64)
  @size += count
  if at + count >= stretch.size { @write_pending(stretch.size) }

  // What didn't fit starts the next word, which may be the first of a new stretch.
  if at % 64 + count > 64 {
    @pending[(at / 64 + 1) % stretch.word_count] = bits >> (64 - at % 64)
  }
}

// Adds `count` copies of a bit.
pub fn Builder.add_run(edit self, bit: Bool, count: Size) {
  claim @size == old @size + count

  end = @size + count
  while @size < end {
    at = @size % stretch.size
    length = min(end - @size, stretch.size - at)
    if bit { set_range(edit @pending, at, at + length) }
    @size += length
    if at + length == stretch.size { @write_pending(stretch.size) }
  }
}

pub fn Builder.finish(take self) -> BitVector {
  claim result.size == old @size

  if @size % stretch.size != 0 { @write_pending(@size % stretch.size) }
  @written.pad()
  @written.bytes.shrink_to_fit()
  @written.finish(@size)
}

simd fn Builder.write_pending(edit self, length: stretch.Length) {
  var words = [u64(0); stretch.word_count]
  for w in 0..stretch.word_count {
    words[w] = @pending[w] | masks.bitmask_x64(k => @singles[64 * w + k] != 0)
  }

  @pending.fill(0)
  @singles.fill(0)
  @written.add(words, length)
}

// Sets the bits from `start` up to `end`.
fn set_range(edit words: stretch.Words, start: stretch.Position, end: stretch.Length) {
  first = start / 64
  last = (end - 1) / 64
  for w in first..=last {
    from_start = if w == first { u64.max_value() <<% (start % 64) } else { u64.max_value() }
    up_to_end = if w == last { u64.max_value() >> (63 - (end - 1) % 64) } else { u64.max_value() }
    words[w] |= from_start & up_to_end
  }
}

// The stretches that have been stored so far.
type Written { samples: SampleWriter, bytes: List<u8> }

fn Written.new() -> Written { Written { samples: SampleWriter.new(), bytes: [] } }

// Stores the first `length` bits of `words`. The bits after those have to be zeros.
simd fn Written.add(edit self, words: stretch.Words, length: stretch.Length) {
  start = @bytes.size
  form = stretch.write(words, length, edit @bytes)
  @samples.push(stretch.count_ones(words), start, form)
}

// Ends the bytes, which has to be done before `finish`.
fn Written.pad(edit self) {
  @bytes.reserve_exact(stretch.padding)
  @bytes.grow_by(stretch.padding, 0)
}

fn Written.finish(take self, size: Size) -> BitVector {
  claim result.size == size

  ones = @samples.ones
  all = @samples.finish(@bytes.size - stretch.padding)
  one_hints = Hints.new(all, true, ones)
  zero_hints = Hints.new(all, false, size - ones)
  BitVector { size, ones, samples: all, one_hints, zero_hints, bytes: @bytes }
}
