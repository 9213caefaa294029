// Compares a report's total with the memory that the allocator has really handed out. Unlike
// `bytes.memory_size`, that includes any spare room that a list was left with.
// test/memory.sh runs it, without optimizing it.
import rrr { BitVector }
import runtime
import tasks
import ./support/checking { check }
import ./support/long_rows { by_words, scattered_words, uneven_half }

// The allocator adds a header of 32 bytes to each of a vector's five lists, and rounds it up to 8.
const headers = 5 * 32
const most_rounding = 5 * 7

// Small blocks come from pools that are counted whole, so even the hints have to be a large list.
const words = 400_003

fn memory_left() -> Int {
  runtime.read(:memory_left) else panic("memory can be measured")
}

fn check_made(what: Str, build: fn() -> BitVector) {
  before = memory_left()
  vector = build()
  taken = before - memory_left()
  compare(what, vector.report().total_bytes(), taken)
}

// Now and then during a load, the allocator gives back a few KB that earlier work had left it with.
// So a measurement only counts if dropping the vector leaves just what there was before.
fn check_loaded(saved: [u8]) {
  for _ in 0..3 {
    before = memory_left()
    (reported, left) = while_loaded(saved)
    if memory_left() == before { return compare("  loaded", reported, before - left) }
  }

  panic("wrong: the memory that's left after a load")
}

fn while_loaded(saved: [u8]) -> (Int, Int) {
  vector = BitVector.load(saved)
  left = memory_left()
  (vector.report().total_bytes(), left)
}

fn compare(what: Str, reported: Int, taken: Int) {
  Console.print("{what}: {reported} bytes reported, {taken} taken")
  check(0 <= taken - headers - reported <= most_rounding, "the report's total")
}

// Each whole stretch has 512 ones, and its opposite needs a plane fewer. The last is short, and all
// ones, so its opposite takes no bytes.
fn with_smaller_opposite() -> BitVector {
  BitVector.of_words(List.filled_by(words, index => ~uneven_half(index)), 64 * words - 37)
}

fn main() {
  // What's left is only counted exactly under a limit.
  tasks.isolated(limits: tasks.Limits { memory: 1 << 30 }, () => {
    for rarity in [1, 2, 4, 7, 10] {
      row = scattered_words(words, rarity, seed: rarity)

      // Lists are small at first, so a first build fills the pools.
      Console.print("{by_words(row, 64 * words).ones} ones")
      check_made("  from words", () => BitVector.of_words(row, 64 * words - 37))
      check_made("  by a builder", () => by_words(row, 64 * words))
      check_loaded(by_words(row, 64 * words).save())
      original = BitVector.of_words(row, 64 * words - 37)
      check_made("  its opposite", () => original.opposite())
    }

    larger = with_smaller_opposite()
    check_made("an opposite that's smaller", () => larger.opposite())
  })
}
