// Times the rows of a text index: five rows of different textures, all held at once, each built
// once and then asked a mix of questions. The optional argument is each row's size in bits. It
// prints the sums of the answers too, so that two builds can be compared.
import random
import rrr { BitVector, Builder }
import /checks/support/long_rows { rare_bits, scattered_words }

const questions_per_order = 2_000_000

type BadSize {}

BadSize is Shown {
  fn text(self) -> Text { "the size has to be a number of bits, from 10000 up" }
}

// Each bit is a one with a chance of 1 in 1,000.
fn sparse_row(size: Size) -> BitVector {
  var rng = random.new(10), builder = Builder.new()
  while builder.size < size {
    gap = (-1000.0 * (1.0 - rng.float()).ln()).to_int_clamped(0, size - builder.size)
    builder.add_run(false, gap)
    if builder.size < size { builder.add(true) }
  }

  builder.finish()
}

type Texture = long_runs | short_runs | mostly_zeros | mostly_ones | noise

// Returns a word whose runs end wherever `flips` has a one, and which carries on from `last`.
fn runs_after(last: u64, flips: u64) -> u64 {
  var word = flips ^ (last >> 63)
  for distance in [1, 2, 4, 8, 16, 32] { word ^= word <<% distance }
  word
}

// The texture changes every 2,000 to 8,000 bits. Long runs average 512 bits, and short ones 8.
fn mixed_words(size: Size) -> List<u64> {
  var rng = random.new(11), texture = Texture.noise, left = 0, word = u64(0)
  List.filled_by(size.ceil_div(64), _ => {
    if left == 0 {
      (texture, left) = (Texture.all[rng.below(5)], rng.between(31, 125))
    }

    left -= 1
    word = match texture {
      :long_runs => runs_after(word, rare_bits(edit rng, 9))
      :short_runs => runs_after(word, rare_bits(edit rng, 3))
      :mostly_zeros => rare_bits(edit rng, 5)
      :mostly_ones => ~rare_bits(edit rng, 5)
      :noise => rng.next()
    }

    word
  })
}

fn bit_by_bit(words: [u64], size: Size) -> BitVector {
  var builder = Builder.new()
  for i in 0..size { builder.add((words[i / 64] >> (i % 64)) & 1 == 1) }
  builder.finish()
}

fn timed<T>(label: Str, edit total: Duration, work: fn() -> T) -> T {
  start = Clock.monotonic()
  result = work()
  taken = Clock.monotonic() - start
  total += taken
  Console.print("{label}: {taken.ms()} ms")
  result
}

// Asks question i. `place` says how far along the row to ask, as a fraction of 2^64.
fn ask(row: BitVector, i: Size, place: u64) -> Int {
  match i % 10 {
    0 | 7 => row.rank_ones(part_of(row.size, place))
    2 | 5 => row.rank_zeros(part_of(row.size, place))
    1 | 8 => row.select_one(part_of(row.ones, place)) else -1
    3 | 6 => row.select_zero(part_of(row.zeros(), place)) else -1
    else => Int(row.get(part_of(row.size, place)) == some(true))
  }
}

fn part_of(whole: Size, fraction: u64) -> Int { Int(fraction.mul_high(u64(whole))) }

type Order = random | dependent | forward

// Returns the sum of the answers.
fn ask_many(row: BitVector, order: Order) -> Int {
  var rng = random.new(12), place = u64(0), answer = 0, sum = 0
  one_bit = u64.max_value() / u64(row.size)
  for i in 0..questions_per_order {
    place = match order {
      :random => rng.next()
      :dependent => (rng.next() ^ u64.wrap(answer)) *% 0x9e37_79b9_7f4a_7c15
      :forward => place +% one_bit *% (1 + (rng.next() >> 58))
    }

    answer = ask(row, i, place)
    sum +%= answer
  }

  sum
}

fn main() {
  var size = 200_000_000
  if Env.args().first() is some(argument) { size = argument.to_int() else fail BadSize {} }
  if size < 10_000 or size > 1 << 56 { fail BadSize {} }

  var rows = List<(Text, BitVector)>(), building: Duration = 0s, asking: Duration = 0s
  for rarity in [1, 2, 5] {
    words = scattered_words(size.ceil_div(64), rarity, seed: rarity)
    name = "1 in {1 << rarity}"
    rows.push((name, timed("{name}, built", edit building, () => BitVector.of_words(words, size))))
  }

  rows.push(("1 in 1000", timed("1 in 1000, built", edit building, () => sparse_row(size))))
  mixed = mixed_words(size)
  rows.push(("mixed", timed("mixed, built", edit building, () => bit_by_bit(mixed, size))))

  for (name, row) in rows {
    sums = Order.all.map(order => {
      timed("{name}, {order.name}", edit asking, () => ask_many(row, order))
    })

    Console.print("{name}, sums of the answers: {sums}")
  }

  var bytes = 0
  for (name, row) in rows {
    report = timed("{name}, report", edit asking, () => row.report())
    Console.print("{report}")
    bytes += report.total_bytes()
  }

  Console.print("building {building.ms()} ms, asking {asking.ms()} ms, {bytes.with_commas()} bytes")
}
