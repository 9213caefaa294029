// Makes large vectors, under limits on memory. test/making.sh runs it.
import random
import rrr { BitVector }
import tasks
import ./support/long_rows { by_words, rare_bits, scattered_vector, uneven_half, zeros }

const mb = 1_000_000

// Whether `work` returns true, with this much memory to itself.
fn fits<E: Copy>(what: Str, memory: Int, work: fn() -> Bool fails E) -> Bool {
  is_right = tasks.isolated(limits: tasks.Limits { memory }, () => work()) catch _ {
    Console.print("wrong: {what} didn't finish in {memory.with_commas()} bytes")
    return false
  }

  if not is_right { Console.print("wrong: {what} has other bits") }
  is_right
}

fn known_rows_fit() -> Bool {
  billion = 1_000_000_000
  (sparse, long) = (scattered_vector(billion, 4), zeros(1 << 32))
  saved = long.save()
  [
    fits("building with a one in 4", 152 * mb, () => scattered_vector(billion, 2).size == billion),
    fits(
      "building with a one in 2",
      15 * mb,
      () => scattered_vector(67_111_424, 1).size == 67_111_424,
    ),
    fits("an opposite with a one in 16", 72 * mb, () => sparse.opposite().ones == sparse.zeros()),
    fits("building 2^32 zeros", 29 * mb, () => zeros(1 << 32).zeros() == 1 << 32),
    fits("loading 2^32 zeros", 29 * mb, () => BitVector.load(saved).zeros() == 1 << 32),
    fits("the opposite of 2^32 zeros", 29 * mb, () => long.opposite().ones == 1 << 32),
  ].all(did_fit => did_fit)
}

// In the last two, each stretch has 512 ones, and takes more bytes in the opposite, or fewer.
type Texture = zeros | ones | scattered(Int) | sparse_then_dense | growing | shrinking

fn row(texture: Texture, word_count: Size) -> List<u64> {
  var rng = random.new(word_count)
  List.filled_by(word_count, index => match texture {
    :zeros => 0
    :ones => u64.max_value()
    :scattered(rarity) => rare_bits(edit rng, rarity)
    :sparse_then_dense => if index < word_count / 8 * 7 { 0 } else { rng.next() }
    :growing => uneven_half(index)
    :shrinking => ~uneven_half(index)
  })
}

// Whether a way of making a vector gives these bits, within a quarter over their total, plus 4 MB.
fn keeps_limit<E: Copy>(what: Str, expected: BitVector, make: fn() -> BitVector fails E) -> Bool {
  total = expected.report().total_bytes()
  fits(what, total + total / 4 + 4 * mb, () => make().has_same_bits(expected))
}

fn every_way_fits(texture: Texture, size: Size) -> Bool {
  name = "{size} bits of {texture}"
  words = row(texture, size.ceil_div(64))
  vector = BitVector.of_words(words, size)
  (saved, opposite) = (vector.save(), vector.opposite())
  [
    keeps_limit("{name}, from words", vector, () => BitVector.of_words(words, size)),
    keeps_limit("{name}, by a builder", vector, () => by_words(words, size)),
    keeps_limit("{name}, loaded", vector, () => BitVector.load(saved)),
    keeps_limit("the opposite of {name}", opposite, () => vector.opposite()),
  ].all(did_fit => did_fit)
}

fn bools_fit(size: Size) -> Bool {
  words = row(:scattered(1), size.ceil_div(64))
  bits = List.filled_by(size, i => (words[i / 64] >> (i % 64)) & 1 == 1)
  keeps_limit("{size} Bools", BitVector.of_words(words, size), () => BitVector.of_bools(bits))
}

// Each size makes a vector of 7 MB or more, so that the 4 MB can't hide a second copy.
const least_sizes: List<(Texture, Int)> = [
  (:zeros, 1 << 31),
  (:ones, 1 << 31),
  (:scattered(10), 1 << 31),
  (:scattered(7), 1 << 29),
  (:scattered(4), 1 << 28),
  (:scattered(2), 1 << 27),
  (:scattered(1), 1 << 26),
  (:sparse_then_dense, 1 << 29),
  (:growing, 1 << 27),
  (:shrinking, 1 << 27),
]

// A list that doubles has most to spare just past a power of two. The other sizes are drawn.
fn drawn_rows_fit() -> Bool {
  var rng = random.new(2), did_all_fit = bools_fit((1 << 26) + 2560)
  for (texture, least) in least_sizes {
    for size in [least + 1025, least + rng.below(least)] {
      if not every_way_fits(texture, size) { did_all_fit = false }
    }
  }

  did_all_fit
}

fn main() -> u8 {
  if known_rows_fit() & drawn_rows_fit() { 0 } else { 1 }
}
