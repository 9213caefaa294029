// Checks the answers of a vector with over 2^32 ones and over 2^32 zeros, which no 32-bit total
// could count. The plain bits are never stored: they're made once to build, and again to scan.
// test/large.sh runs it, without optimizing it.
import bytes
import random
import rrr { BitVector, Builder }
import ./support/checking { check }
import ./support/long_rows { rare_bits }

const words = 150_000_000

// A prime, so that the words which are checked fall at every place in a stretch.
const check_every = 4999

// The texture changes every 100,003 words, which is partway through a stretch.
fn next_word(edit rng: random.Rng, index: Int) -> u64 {
  match index / 100_003 % 16 {
    0 => rng.next()
    1 => rare_bits(edit rng, 3)
    2 => rng.next() | rng.next() | rng.next()
    3 => u64(1) << rng.below(64)
    4 => ~(u64(1) << rng.below(64))
    5 => if rng.below(2) == 0 { 0 } else { u64.max_value() }
    6 => if rng.below(12) == 0 { u64(1) << rng.below(64) } else { 0 }
    7 => if rng.below(12) == 0 { ~(u64(1) << rng.below(64)) } else { u64.max_value() }
    8 => rare_bits(edit rng, 2)
    9..=12 => 0
    else => u64.max_value()
  }
}

fn check_word(vector: BitVector, word: u64, start: Int, ones_before: Int) {
  var ones = ones_before
  for position in start..start + 64 {
    bit = (word >> (position - start)) & 1 == 1
    zeros = position - ones
    found = if bit { vector.select_one(ones) } else { vector.select_zero(zeros) }
    ranks = (vector.rank_ones(position), vector.rank_zeros(position))
    if vector.get(position) != some(bit) or ranks != (ones, zeros) or found != position {
      panic("wrong: a query about position {position}")
    }

    ones += Int(bit)
  }
}

// The report's total should be what the runtime says that the vector takes, except that the
// allocator rounds each of its five lists up to a page.
fn check_report(vector: BitVector) {
  empty = BitVector.of_bools([])
  measured = bytes.memory_size(vector) else panic("a vector can be measured")
  measured_empty = bytes.memory_size(empty) else panic("a vector can be measured")
  reported = vector.report().total_bytes() - empty.report().total_bytes()
  check(0 <= measured - measured_empty - reported < 5 * 4096, "the report's total")
}

// The other ways to get a vector, on enough of the row to have each texture.
fn check_other_builders() {
  var rng = random.new(2), by_bit = Builder.new()
  row = List.filled_by(16 * 100_003, index => next_word(edit rng, index))
  size = 64 * row.size - 37
  for i in 0..size { by_bit.add((row[i / 64] >> (i % 64)) & 1 == 1) }

  by_word = BitVector.of_words(row, size)
  opposite = BitVector.of_words(row.map(word => ~word), size).opposite()
  for vector in [BitVector.load(by_word.save()), by_word, by_bit.finish(), opposite] {
    var ones = 0
    for index, word in row[..row.size - 1] {
      if index % 97 == 0 { check_word(vector, word, 64 * index, ones) }
      ones += word.count_ones()
    }

    check_report(vector)
  }
}

fn main() {
  check_other_builders()

  var rng = random.new(1), builder = Builder.new()
  for index in 0..words { builder.add_bits(next_word(edit rng, index), 64) }
  vector = builder.finish()

  rng = random.new(1)
  var ones = 0
  for index in 0..words {
    word = next_word(edit rng, index)
    if index % check_every == 0 or index == words - 1 { check_word(vector, word, 64 * index, ones) }
    ones += word.count_ones()
  }

  zeros = 64 * words - ones
  check(ones > 1 << 32 and zeros > 1 << 32, "the row is too small for this test")
  check(vector.ones == ones and vector.zeros() == zeros, "the totals")
  check(vector.select_one(ones) is none and vector.select_zero(zeros) is none, "beyond the last")
  check_report(vector)
  Console.print("{vector.report()}")
}
