// Makes the long rows that the large checks and the benchmarks share.

import random
import rrr { BitVector, Builder }

// Returns a word whose bits are ones with a chance of 1 in 2^rarity.
pub fn rare_bits(edit rng: random.Rng, rarity: Int) -> u64 {
  var word = u64.max_value()
  for _ in 0..rarity { word &= rng.next() }
  word
}

pub fn scattered_words(count: Size, rarity: Int, seed: Int = 1) -> List<u64> {
  var rng = random.new(seed)
  List.filled_by(count, _ => rare_bits(edit rng, rarity))
}

// The plain bits are never all in memory. The size is rounded down to whole words.
pub fn scattered_vector(size: Size, rarity: Int) -> BitVector {
  var rng = random.new(1), builder = Builder.new()
  for _ in 0..size / 64 { builder.add_bits(rare_bits(edit rng, rarity), 64) }
  builder.finish()
}

pub fn zeros(size: Size) -> BitVector {
  var builder = Builder.new()
  builder.add_run(false, size)
  builder.finish()
}

// Returns a word of a row in which each stretch has 512 ones. Those have empty blocks and no full
// ones, so they have four planes, and their opposites have five.
pub fn uneven_half(index: Size) -> u64 {
  match index % 16 {
    0..=6 => 0
    7 => 0x0000_0003_7fff_7fff
    else => 0x7fff_7fff_7fff_7fff
  }
}

// Gives the first `size` bits of some words to a builder.
pub fn by_words(words: [u64], size: Size) -> BitVector {
  var builder = Builder.new()
  for word in words { builder.add_bits(word, min(size - builder.size, 64)) }
  builder.finish()
}
