// Makes rows of bits for tests. Generated lists of Bools are short and even, so they'd seldom be
// coded. These are made of parts that each have a texture of their own.

import random

pub type Percent = Int where 0 <= it <= 100
pub type Texture = zeros | ones | few_ones | few_zeros | alternating | runs | scattered(Percent)

pub fn row(texture: Texture, length: Size, seed: Int) -> List<Bool> {
  var rng = random.new(seed), is_in_run = false
  List.filled_by(length, i => match texture {
    :zeros => false
    :ones => true
    :few_ones => rng.below(500) == 0
    :few_zeros => rng.below(500) != 0
    :alternating => i % 2 == 0
    :scattered(percent) => rng.below(100) < percent
    :runs => {
      if rng.below(150) == 0 { is_in_run = not is_in_run }
      is_in_run
    }
  })
}

pub fn to_words(bits: [Bool]) -> List<u64> {
  var words = List.filled(bits.size.ceil_div(64), u64(0))
  for i, bit in bits { words[i / 64] |= u64(Int(bit)) << (i % 64) }
  words
}

// With these lengths, a few parts cross several stretches and end anywhere in one.
pub type PartLength = Int where 0 <= it <= 3000
pub data Part { texture: Texture, length: PartLength, seed: u8 }

pub fn joined(parts: [Part]) -> List<Bool> {
  parts.flat_map(part => row(part.texture, part.length, part.seed))
}
