// A read-only bit vector that's stored compressed, by RRR coding, and counts and locates its ones
// and zeros without being expanded.
//
// src/builder.stet has the Builder, src/saving.stet saves and loads, and src/opposite.stet makes a
// vector's opposite. The claims here and in those three are the ones that callers rely on, and
// src/proofs/ has their lemmas. Every vector is stored by src/written.stet and src/ledger.stet.
//
// Beneath those, src/block.stet codes 16 bits, src/stretch.stet stores 64 such blocks, and
// src/samples.stet and src/hints.stet lead a query to the right stretch.
//
// A "row" always means all of a vector's bits.

pub module

must be proved
must not panic
must terminate

part src/builder, src/written, src/ledger, src/saving, src/opposite
part src/proofs/building, src/proofs/querying, src/proofs/comparing, src/proofs/saving

import masks
import ./src/frame { Contents }
import ./src/hints { Hints }
import ./src/pile { Pile }
import ./src/report as space
import ./src/samples { Entry, SampleWriter, Samples }
import ./src/scan
import ./src/stretch { Form, Stretch, Words, bit_of }

pub type Report = space.Report
pub type LoadError = frame.LoadError

// The most bits that a vector can have, which is the largest Size.
pub const max_size = 1 << 56

pub type BitVector {
  pub readonly size: Size,
  pub readonly ones: Size,
  samples: Samples,
  one_hints: Hints,
  zero_hints: Hints,
  bytes: List<u8>,
  // The bits that were put in, and each stretch's words. Only proofs have these, so they're free.
  pub readonly bits: ProofOnly<List<Bool>>,
  stretch_words: ProofOnly<List<Words>>,
} where ones <= size and samples.count == size.ceil_div(stretch.size)
  claim @size == @bits.size and @ones == @bits.count_of(true)
  // The samples and the hints are those of the bits.
  claim @stretch_words.size == @samples.count and @samples.total(@samples.count) == @ones
  claim every i in 0..@stretch_words.size {
    is_stretch_of(@bits, i, @stretch_words[i], @samples.total(i))
  }
  claim @one_hints.are_for(@samples, true) and @zero_hints.are_for(@samples, false)
  claim @one_hints.are_few_for(@samples) and @zero_hints.are_few_for(@samples)
  claim @one_hints.are_enough_for(@samples, @ones)
  claim @zero_hints.are_enough_for(@samples, @size - @ones)
  // The bytes are the stretches, end to end, and then a padding of zeros.
  claim @bytes.size >= stretch.padding and end_of(@samples, @bytes, -1) == 0
  claim every i in 0..@stretch_words.size {
    is_written_between(
      @bytes,
      @samples.start(i),
      end_of(@samples, @bytes, i),
      @samples.form(i),
      @stretch_words[i],
      length_of(@size, i),
    )
  }
  claim every i in @bytes.size - stretch.padding..@bytes.size { @bytes[i] == 0 }

// In a finished vector, each coded stretch takes fewer bits than it holds, and each plain one takes
// just its bits, rounded up to a byte.
proof fn coded_only_when_smaller(vector: BitVector, index: Int) {
  require 0 <= index < vector.samples.count

  spec (start, end) = (vector.samples.start(index), end_of(vector.samples, vector.bytes, index))
  spec (form, length) = (vector.samples.form(index), length_of(vector.size, index))
  claim if form.is_coded() { 8 * (end - start) < length } else { end - start == (length + 7) / 8 }
  claim 0 <= start <= end and (not form.is_coded() or form.count_bytes() <= end - start)

  // Nor would any coding of its rarer bit take fewer bytes, so it can't just be left plain.
  claim stretch.is_fewest(end - start, vector.stretch_words[index])
}

pub fn BitVector.of_bools(bits: [Bool]) -> BitVector {
  claim never panics
  claim result.size == bits.size and result.bits == bits

  var builder = Builder.new()
  for bit in bits { builder.add(bit) }
  builder.finish()
}

// Takes the first `size` bits of some words. Bit i is bit i % 64 of word i / 64, counting from the
// lowest.
pub simd fn BitVector.of_words(words: [u64], size: Size) -> BitVector {
  require size <= 64 * words.size
  claim never panics
  claim result.size == size
  claim every i in 0..size { result.bits[i] == has_bit(words[i / 64], i % 64) }

  // Measuring first lets the bytes go straight to their place.
  count = size.ceil_div(stretch.size)
  var byte_count = 0
  for index in 0..count {
    invariant 0 <= byte_count <= index * stretch.plain_bytes

    length = stretch_length(size, index)
    byte_count += stretch.plan(cut_stretch(words, index, length), length).byte_count
  }

  var written = Written.new(count, byte_count)
  spec bits = range_list(0, size).map(i => has_bit(words[i / 64], i % 64))
  for index in 0..count {
    invariant written.ledger.bits == bits[..min(index * stretch.size, size)]

    length = stretch_length(size, index)
    written.add(
      cut_stretch(words, index, length),
      length,
      proof_only(bits[..index * stretch.size + length]),
    )
  }

  written.finish(size)
}

// Returns `length` bits of `words`, from the start of a stretch, filled out with zeros.
inline fn cut_stretch(words: [u64], index: Size, length: stretch.Length) -> Words {
  spec start = index * stretch.size
  proved require start + length <= 64 * words.size
  claim never panics
  claim every p in 0..stretch.size {
    bit_of(result, p) == (p < length and has_bit(words[(start + p) / 64], (start + p) % 64))
  }

  rest = words[index * stretch.word_count..]
  var cut = [u64(0); stretch.word_count]
  if length == stretch.size {
    cut.copy_from(rest[..stretch.word_count])
  } else {
    set_range(edit cut, 0, length)
    spec mask = cut
    for w in 0..length.ceil_div(64) {
      invariant every v in 0..stretch.word_count {
        cut[v] == if v < w { mask[v] & rest[v] } else { mask[v] }
      }

      cut[w] &= rest[w]
    }
  }

  cut
}

pub fn BitVector.zeros(self) -> Size {
  claim result == @bits.count_of(false)

  @size - @ones
}

// Returns the bit at a position, or none if the position is outside the vector.
pub simd fn BitVector.get(self, position: Int) -> Bool? {
  claim (result is none) == (position < 0 or position >= @size)
  claim result == @bits.get(position)
  claim never panics

  if position < 0 or position >= @size { return none }
  @stretch(@entry_at(position)).get(position % stretch.size)
}

// Returns the number of ones before a position, not counting the bit that's there.
pub simd fn BitVector.rank_ones(self, position: Int) -> Size {
  require 0 <= position <= @size
  claim result == @bits[..position].count_of(true)
  claim never panics

  if position == @size { return @ones }
  proof {
    stretch_has_bits(self, position / stretch.size, true, position % stretch.size)
    scan.rank_is_count(@bits, true, position)
  }

  entry = @entry_at(position)
  entry.ones_before + @stretch(entry).rank(position % stretch.size)
}

// Returns the number of zeros before a position, not counting the bit that's there.
pub fn BitVector.rank_zeros(self, position: Int) -> Size {
  require 0 <= position <= @size
  claim result + @rank_ones(position) == position
  claim result == @bits[..position].count_of(false)
  claim never panics

  position - @rank_ones(position)
}

// Returns the position of the one that has n ones before it, so `select_one(0)` finds the first.
// Returns none if there's no such one.
pub simd fn BitVector.select_one(self, n: Int) -> Size? {
  claim (result is none) == (n < 0 or n >= @ones)
  claim if result is some(at) { @bits.get(at) == true and @bits[..at].count_of(true) == n }
  claim never panics

  if n < 0 or n >= @ones { return none }
  @select(@one_hints, true, n)
}

// Returns the position of the zero that has n zeros before it, or none if there's no such zero.
pub simd fn BitVector.select_zero(self, n: Int) -> Size? {
  claim (result is none) == (n < 0 or n >= @size - @ones)
  claim if result is some(at) { @bits.get(at) == false and @bits[..at].count_of(false) == n }
  claim never panics

  if n < 0 or n >= @zeros() { return none }
  @select(@zero_hints, false, n)
}

// Whether two vectors hold the same bits. It compares them as they're stored, and decodes nothing,
// since there's only one way to store any row.
pub fn BitVector.has_same_bits(self, other: BitVector) -> Bool {
  claim result == (@bits == other.bits)
  claim never panics

  proof stored_alike_just_if_same(self, other)
  if @size != other.size or @bytes != other.bytes { return false }
  for index in 0..@samples.count {
    invariant have_same_forms(self, other, index)

    if @samples.entry(index).form != other.samples.entry(index).form { return false }
  }

  true
}

// Returns all of the stretches' bytes, end to end.
fn BitVector.bytes_without_padding(self) -> [u8] { @bytes[..@bytes.size - stretch.padding] }

// The bytes in all of the vector's lists.
spec fn BitVector.stored_bytes(self) -> Int {
  @bytes.size + @samples.stored_bytes() + @one_hints.stored_bytes() + @zero_hints.stored_bytes()
}

// The bytes that pattern numbers take, and that plain stretches take, from some stretch on.
spec fn BitVector.number_bytes_from(self, index: Int) -> Int {
  decreases @stretch_words.size - index

  if index < 0 or index >= @stretch_words.size { return 0 }
  stretch.number_bytes_in(@samples.form(index), @stretch_words[index])
    + @number_bytes_from(index + 1)
}

spec fn BitVector.plain_bytes_from(self, index: Int) -> Int {
  decreases @stretch_words.size - index

  if index < 0 or index >= @stretch_words.size { return 0 }
  here = if @samples.form(index).says_plain() { (length_of(@size, index) + 7) / 8 } else { 0 }
  here + @plain_bytes_from(index + 1)
}

// Says where the space went. It visits every stretch's sample, but decodes nothing.
pub fn BitVector.report(self) -> Report {
  spec coded_bytes = result.count_bytes + result.number_bytes

  // It accounts for every byte and every stretch, and counts none twice.
  claim result.total_bytes() == @stored_bytes()
  claim coded_bytes + result.plain_bytes == @bytes.size - stretch.padding
  claim result.bits == @size and result.coded_stretches + result.plain_stretches == @samples.count

  // Each byte is on the right line. The counts are what's left of the stretches.
  claim result.number_bytes == @number_bytes_from(0) and result.plain_bytes == @plain_bytes_from(0)
  claim result.hint_bytes == @one_hints.stored_bytes() + @zero_hints.stored_bytes()
  claim result.sample_bytes == @samples.stored_bytes() - samples.padding

  // Coding never costs space: each coded stretch saves at least a byte.
  claim coded_bytes + result.plain_bytes <= (@bits.size + 7) / 8 - result.coded_stretches
  claim result.plain_stretches == result.plain_bytes.ceil_div(stretch.plain_bytes)

  // Whatever its bits, a vector is never much larger than they'd be uncompressed.
  claim result.uncompressed_bytes() == (@bits.size + 7) / 8
  claim result.sample_bytes + result.hint_bytes <= 5 * ((@bits.size + 1023) / 1024) + 31
  claim 100 * (result.total_bytes() - 250) <= 104 * result.uncompressed_bytes()
  claim never panics

  var report = Report {
    bits: @size,
    sample_bytes: @samples.byte_count(),
    hint_bytes: @one_hints.byte_count() + @zero_hints.byte_count(),
    padding_bytes: stretch.padding + samples.padding,
  }

  var end = @bytes.size - stretch.padding
  for index in reverse 0..@samples.count {
    spec counted = report.count_bytes + report.number_bytes + report.plain_bytes

    invariant end == end_of(@samples, @bytes, index - 1)
      and counted == @bytes.size - stretch.padding - end
    invariant report.coded_stretches + report.plain_stretches == @samples.count - index

    // Each line has the bytes of the stretches that have been visited.
    invariant report.plain_bytes == @plain_bytes_from(index)
    invariant report.number_bytes == @number_bytes_from(index)
    invariant counted + report.coded_stretches
      <= max((@size + 7) / 8 - index * stretch.plain_bytes, 0)

    // Each stretch keeps the rule by itself, so their sum does.
    proof coded_only_when_smaller(self, index)
    proof numbers_follow_counts(self, index)
    entry = @samples.entry(index)
    if entry.form.is_coded() {
      report.coded_stretches += 1
      report.count_bytes += entry.form.count_bytes()
      report.number_bytes += end - entry.start - entry.form.count_bytes()
    } else {
      report.plain_stretches += 1
      report.plain_bytes += end - entry.start
    }

    end = entry.start
  }

  report
}

spec fn BitVector.is_nth(self, bit: Bool, n: Int, at: Int) -> Bool {
  0 <= at < @bits.size and @bits[at] == bit and @bits[..at].count_of(bit) == n
}

inline fn BitVector.select(self, hints: Hints, bit: Bool, n: Size) -> Size {
  proved require hints.are_for(@samples, bit) and n < @bits.count_of(bit)
  claim never panics
  claim @is_nth(bit, n, result)

  guess = hints.guess_stretch(n)
  @prefetch(@samples.guess_start(guess))
  index = @samples.search_window(bit, n, max(guess - samples.window / 2, 0))
  if index < @samples.count {
    entry = @samples.entry(index)
    if entry.holds(bit, n) { return @select_in(entry, bit, n) }
  }

  @select_far_from_guess(hints, bit, n)
}

// This is seldom needed, so it's kept out of the usual path, which then needs fewer registers.
simd fn BitVector.select_far_from_guess(self, hints: Hints, bit: Bool, n: Size) -> Size {
  proved require hints.are_for(@samples, bit) and n < @bits.count_of(bit)
  claim never panics
  claim @is_nth(bit, n, result)

  @select_in(@samples.entry(hints.find_stretch(@samples, bit, n)), bit, n)
}

inline fn BitVector.select_in(self, entry: Entry, bit: Bool, n: Size) -> Size {
  proved require @samples.has(entry) and @samples.holds(bit, n, entry.index)
  proved require n < @bits.count_of(bit)
  claim never panics
  claim @is_nth(bit, n, result)

  proof samples_give_count(self, entry.index, bit)
  in_stretch = @stretch(entry).select(bit, n - entry.before(bit))
  proof {
    stretch_has_bits(self, entry.index, bit, in_stretch)
    found_bit_is_in_row(@bits, bit, n, entry.index * stretch.size + in_stretch)
  }

  entry.index * stretch.size + in_stretch
}

// A sample often isn't in the cache either, so the stretch's bytes are sent for before it's read.
inline fn BitVector.entry_at(self, position: Size) -> Entry {
  proved require position < @size
  claim never panics
  claim @samples.has(result) and result.index == position / stretch.size

  index = position / stretch.size
  @prefetch(@samples.guess_start(index))
  @samples.entry(index)
}

inline fn BitVector.stretch(self, entry: Entry) -> Stretch {
  proved require @samples.has(entry)
  claim never panics
  claim result.words == @stretch_words[entry.index]

  proof {
    query_sees_stretch(self, entry.index)
    samples_give_count(self, entry.index, true)
  }

  @prefetch(entry.start)
  bytes = @bytes[entry.start..entry.start + stretch.padding]
  Stretch.new(entry.form, entry.ones, bytes, proof_only(@stretch_words[entry.index]))
}

// Starts to load every cache line that a stretch could reach. Otherwise its pattern number would
// only be sent for once its counts had come.
inline fn BitVector.prefetch(self, start: Int) {
  @bytes.prefetch(start)
  @bytes.prefetch(start + 64)
  @bytes.prefetch(start + 127)
}
