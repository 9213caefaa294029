// Makes large vectors, under limits on memory. test/making.sh runs it.
import random
import rrr { BitVector, Builder }
import tasks

const mb = 1_000_000

// Whether `work` returns true, with this much memory to itself.
fn fits<E: Copy>(what: Str, memory: Int, work: fn() -> Bool fails E) -> Bool {
  is_right = tasks.isolated(limits: tasks.Limits { memory }, () => work()) catch _ {
    Console.print("wrong: {what} didn't finish in {memory.with_commas()} bytes")
    return false
  }

  if not is_right { Console.print("wrong: {what} has other bits") }
  is_right
}

// Returns a word whose bits are ones with a chance of 1 in 2^rarity.
fn rare_bits(edit rng: random.Rng, rarity: Int) -> u64 {
  var word = u64.max_value()
  for _ in 0..rarity { word &= rng.next() }
  word
}

fn scattered(size: Size, rarity: Int) -> BitVector {
  var rng = random.new(1), builder = Builder.new()
  for _ in 0..size / 64 { builder.add_bits(rare_bits(edit rng, rarity), 64) }
  builder.finish()
}

fn zeros(size: Size) -> BitVector {
  var builder = Builder.new()
  builder.add_run(false, size)
  builder.finish()
}

fn known_rows_fit() -> Bool {
  billion = 1_000_000_000
  (sparse, long) = (scattered(billion, 4), zeros(1 << 32))
  saved = long.save()
  [
    fits("building with a one in 4", 152 * mb, () => scattered(billion, 2).size == billion),
    fits("building with a one in 2", 15 * mb, () => scattered(67_111_424, 1).size == 67_111_424),
    fits("an opposite with a one in 16", 72 * mb, () => sparse.opposite().ones == sparse.zeros()),
    fits("building 2^32 zeros", 29 * mb, () => zeros(1 << 32).zeros() == 1 << 32),
    fits("loading 2^32 zeros", 29 * mb, () => BitVector.load(saved).zeros() == 1 << 32),
    fits("the opposite of 2^32 zeros", 29 * mb, () => long.opposite().ones == 1 << 32),
  ].all(did_fit => did_fit)
}

fn main() -> u8 {
  if known_rows_fit() { 0 } else { 1 }
}
