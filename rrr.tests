import sim
import tasks
import ./tests/examples { short_row }
import ./tests/rows { Part, PartLength, Texture, joined, row, to_words }

// Asks every question that the vector can answer, and compares the answers with a plain scan's.
fn expect_scan_agrees(vector: BitVector, bits: [Bool]) {
  var ones = 0, zeros = 0
  for position, bit in bits {
    expect vector.get(position) == some(bit)
    expect vector.rank_ones(position) == ones and vector.rank_zeros(position) == zeros
    expect (if bit { vector.select_one(ones) } else { vector.select_zero(zeros) }) == position
    if bit { ones += 1 } else { zeros += 1 }
  }

  expect vector.size == bits.size and vector.ones == ones and vector.zeros() == zeros
  expect vector.rank_ones(bits.size) == ones and vector.rank_zeros(bits.size) == zeros
  expect vector.get(bits.size) is none and vector.get(-1) is none
  expect vector.select_one(ones) is none and vector.select_one(-1) is none
  expect vector.select_zero(zeros) is none and vector.select_zero(-1) is none
}

fn expect_holds(bits: [Bool]) { expect_scan_agrees(BitVector.of_bools(bits), bits) }

// A vector has fields that only proofs can read, so `==` can't compare two whole ones.
fn expect_same(a: BitVector, b: BitVector) {
  expect a.size == b.size and a.ones == b.ones and a.bytes == b.bytes and a.samples == b.samples
  expect a.one_hints == b.one_hints and a.zero_hints == b.zero_hints
}

fn parsed(digits: Str) -> List<Bool> { digits.bytes.map(digit => digit == '1') }

test "ranks, worked by hand" {
  vector = BitVector.of_bools(short_row)
  expect [0, 1, 2, 3, 4, 5].map(position => vector.rank_ones(position)) == [0, 0, 1, 2, 2, 3]
  expect [0, 1, 2, 3, 4, 5].map(position => vector.rank_zeros(position)) == [0, 1, 1, 1, 2, 2]
}

test "selects, worked by hand" {
  vector = BitVector.of_bools(short_row)
  expect vector.select_one(0) == 1 and vector.select_one(1) == 2 and vector.select_one(2) == 4
  expect vector.select_zero(0) == 0 and vector.select_zero(1) == 3

  // The last block is padded with zeros, which mustn't be found.
  expect vector.select_one(3) is none and vector.select_zero(2) is none
  for n in [Int.min_value(), Int.max_value()] {
    expect vector.select_one(n) is none and vector.select_zero(n) is none and vector.get(n) is none
  }
}

test "every row of up to 9 bits matches a scan" {
  for size in 0..=9 {
    for value in 0..1 << size {
      expect_holds(List.filled_by(size, i => (value >> i) & 1 == 1))
    }
  }
}

test "rows of mixed textures match a scan" (parts: [Part; 4]) { expect_holds(joined(parts)) }

test "rows that end at the edge of a block, a word, a half or a stretch match a scan" {
  texture: Texture = each(:zeros, :ones, :few_ones, :few_zeros, :runs, :scattered(50))
  for edge in [16, 64, 512, 1024, 2048, 4096] {
    for size in edge - 1..=edge + 1 { expect_holds(row(texture, size, size)) }
  }
}

// All ones gives a sample its largest count, and plain stretches give it its largest offset.
test "rows that cross a group of samples match a scan" {
  texture: Texture = each(:ones, :few_ones, :scattered(10), :scattered(50))
  expect_holds(row(texture, 65_536 + each(0, 2100), 1))
}

// Many stretches then have the same total, and hints are far apart or all in one stretch.
test "rows with long gaps between their ones, or their zeros, match a scan" {
  gap = row(:zeros, 40_000, 0)
  bits = gap + [true] + gap + row(:scattered(50), 3000, 0) + gap + [true] + gap
  is_flipped = each(false, true)
  expect_holds(bits.map(bit => bit != is_flipped))
}

// A select's guess is then too far out for a window of samples. Their low bits repeat after 32
// stretches of ones, so only the full total shows that.
test "rows whose clusters mislead a select's first guess match a scan" {
  bit = each(false, true)
  var builder = Builder.new(), starts = List<Int>()
  for gap in [700_000, 3, 2_000_000, 40_000] {
    builder.add_run(not bit, gap)
    starts.push(builder.size)
    builder.add_run(bit, 70_000)
  }

  vector = builder.finish()
  for n in 0..4 * 70_000 by 97 {
    found = if bit { vector.select_one(n) } else { vector.select_zero(n) }
    expect found == starts[n / 70_000] + n % 70_000
  }
}

test "words give the same vector as Bools, whatever follows the last bit" (
  parts: [Part; 2],
  cut: u8,
) {
  bits = joined(parts)
  size = max(bits.size - cut, 0)
  expect_same(BitVector.of_words(to_words(bits), size), BitVector.of_bools(bits[..size]))
}

type BitCount = Int where 0 <= it <= 64
type Step = one(Bool) | several(u64, BitCount) | run(Bool, PartLength)

test "a builder keeps the bits in the order that they were added" (steps: [Step; 8]) {
  var builder = Builder.new(), bits = List<Bool>()
  for step in steps {
    match step {
      :one(bit) => {
        builder.add(bit)
        bits.push(bit)
      }
      :several(word, count) => {
        builder.add_bits(word, count)
        for i in 0..count { bits.push((word >> i) & 1 == 1) }
      }
      :run(bit, count) => {
        builder.add_run(bit, count)
        bits.grow_by(count, bit)
      }
    }
  }

  expect_scan_agrees(builder.finish(), bits)
}

test "a word can cross the end of a stretch at any bit" {
  word: u64 = 0xc3a5_0ff0_1234_5679
  word_bits = List.filled_by(64, i => (word >> i) & 1 == 1)
  for lead in 2048 - 64..=2048 {
    var builder = Builder.new()
    builder.add_run(true, lead)
    builder.add_bits(word, 64)
    expect_same(builder.finish(), BitVector.of_bools(row(:ones, lead, 0) + word_bits))
  }
}

test "a run can start and end on either side of the edge of a word or a stretch" {
  for lead in [0, 1, 63, 64, 65, 1023, 2047, 2048] {
    for count in [0, 1, 63, 64, 65, 1024, 2047, 2048, 4097] {
      var builder = Builder.new()
      builder.add_run(false, lead)
      builder.add_run(true, count)
      builder.add(false)
      bits = row(:zeros, lead, 0) + row(:ones, count, 0) + [false]
      expect_same(builder.finish(), BitVector.of_bools(bits))
    }
  }
}

test "a rank outside the vector is the caller's mistake" {
  vector = BitVector.of_bools(short_row)
  position = each(-1, 6)
  sim.allow_panics(2)
  expect tasks.isolated(() => vector.rank_ones(position)) fails tasks.StopReport { .. }
  expect tasks.isolated(() => vector.rank_zeros(position)) fails tasks.StopReport { .. }
}

fn size_after(step: fn(edit Builder)) -> Size {
  var builder = Builder.new()
  step(edit builder)
  builder.size
}

test "asking to add bits that aren't there is the caller's mistake" {
  count = each(-1, 65)
  sim.allow_panics(3)
  expect tasks.isolated(() => BitVector.of_words([0], count).size) fails tasks.StopReport { .. }
  expect tasks.isolated(() => size_after((edit b) => b.add_bits(0, count))) fails tasks.StopReport {
    ..,
  }

  expect tasks.isolated(
    () => size_after((edit b) => b.add_run(true, -count.abs()))
  ) fails tasks.StopReport { .. }
}

test "a run that would make a vector too long is refused at once" {
  sim.allow_panics(1)
  expect tasks.isolated(() => size_after((edit b) => {
    b.add(true)
    b.add_run(false, max_size)
  })) fails tasks.StopReport { .. }
}

test "a report, worked by hand" {
  // The first stretch has two planes, and numbers of 7 and 4 bits. The second takes no bytes, and
  // the third is 3 plain ones.
  bits = List.filled_by(2048, i => i == 5 or i == 6 or i == 700) + row(:alternating, 20, 0)
  expect "{BitVector.of_bools(bits).report()}" == """
    2,068 bits; stretches: 2 coded, 1 plain
      counts                       16 bytes    6.2%
      pattern numbers               2 bytes    0.8%
      plain stretches               3 bytes    1.2%
      sampled totals               28 bytes   10.8%
      select hints                  0 bytes    0.0%
      padding                     212 bytes   81.9%
      total                       261 bytes  100.8%
      uncompressed                259 bytes  100.0%
    """
}

test "a report gives one byte of each listed block to counts, and one to numbers" {
  is_flipped = each(false, true)
  report = BitVector.of_bools(List.filled_by(1024, i => (i % 400 == 0) != is_flipped)).report()
  expect report.count_bytes == 3 and report.number_bytes == 3 and report.plain_bytes == 0
}

test "an empty vector's report has only padding, and no percentages" {
  report = BitVector.of_bools([]).report()
  expect report == Report { bits: 0, padding_bytes: 212 } and not "{report}".contains("%")
}

test "a report accounts for every byte, and coding never costs space" (parts: [Part; 4]) {
  bits = joined(parts)
  vector = BitVector.of_bools(bits)
  report = vector.report()
  stored = report.count_bytes + report.number_bytes + report.plain_bytes
  expect stored + report.padding_bytes == vector.bytes.size + samples.padding
  expect report.coded_stretches + report.plain_stretches == bits.size.ceil_div(1024)

  // Each coded stretch saves at least a byte.
  expect stored <= bits.size.ceil_div(8) - report.coded_stretches
}

// The last two bits start a new sample, group and pair of hints.
test "samples and hints can take all that their limit allows, which is over 4% of a short row" {
  report = BitVector.of_bools(row(:alternating, (1 << 18) + 2, 0)).report()
  expect report.sample_bytes + report.hint_bytes == 5 * 257 + 31
}

test "samples and hints add under 4% at any density" {
  report = BitVector.of_bools(row(:scattered(each(0, 1, 50, 100)), 1 << 18, 1)).report()
  expect 100 * (report.sample_bytes + report.hint_bytes) < 4 * report.uncompressed_bytes()
}

fn compare_as_same(a: [Bool], b: [Bool]) -> Bool {
  BitVector.of_bools(a).has_same_bits(BitVector.of_bools(b))
}

test "comparing, worked by hand" {
  expect compare_as_same(short_row, short_row) and compare_as_same([], [])
  expect not compare_as_same(short_row, parsed("011010"))
  expect not compare_as_same(short_row, parsed("10101"))
  expect not compare_as_same(row(:zeros, 1023, 0), row(:zeros, 1024, 0))
}

// These have the same size, the same number of ones and the same bytes.
test "vectors that differ only in their stretches' forms aren't the same" {
  (zeros, ones) = (row(:zeros, 1024, 0), row(:ones, 1024, 0))
  expect not compare_as_same(zeros + ones, ones + zeros)
}

test "a vector is the same however it's built, until a bit changes" (parts: [Part; 3], at: u16) {
  var bits = joined(parts) + [false]
  vector = BitVector.of_words(to_words(bits), bits.size)
  expect vector.has_same_bits(BitVector.of_bools(bits))

  position = Int(at) % bits.size
  bits[position] = not bits[position]
  expect not vector.has_same_bits(BitVector.of_bools(bits))
}

// The long gap gives it hints, and a second group of samples.
test "a loaded vector has the original's bytes, samples and hints" (
  parts: [Part; 3],
  has_gap: Bool,
) {
  vector = BitVector.of_bools(row(:zeros, 40_000 * Int(has_gap), 0) + joined(parts))
  expect_same(BitVector.load(vector.save()), vector)
}

test "an opposite matches a scan, and has the bytes, samples and hints that a builder gives" (
  parts: [Part; 3],
  has_gap: Bool,
) {
  bits = row(:zeros, 40_000 * Int(has_gap), 0) + joined(parts)
  opposite = BitVector.of_bools(bits).opposite()
  expect_same(opposite, BitVector.of_bools(bits.map(bit => not bit)))
  if not has_gap { expect_scan_agrees(opposite, bits.map(bit => not bit)) }
}
