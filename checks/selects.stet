// Checks that selects are about as quick beyond 2^38 bits as they are at that size.
// slow/selects.sh runs it.
import random
import rrr { BitVector, Builder }
import ./support/checking { best_time, check }

const queries = 1_000_000

// Returns 1,000 evenly spaced ones, of which the first is at position 0.
fn spaced_ones(size: Size) -> BitVector {
  var builder = Builder.new()
  for _ in 0..1000 {
    builder.add(true)
    builder.add_run(false, size / 1000 - 1)
  }

  builder.add_run(false, size - builder.size)
  builder.finish()
}

// Returns the time that selects at random take, and checks each answer.
fn time_selects(vector: BitVector, bit: Bool) -> Duration {
  var rng = random.new(1)
  gap = vector.size / 1000
  asked = List.filled_by(queries, _ => rng.below(if bit { vector.ones } else { vector.zeros() }))
  expected = asked.map(n => if bit { n * gap } else { n + min(n / (gap - 1) + 1, 1000) })
  best = best_time(rounds: 5, work: () => {
    for i, n in asked {
      found = if bit { vector.select_one(n) } else { vector.select_zero(n) }
      check(found == expected[i], "a select")
    }
  })

  Console.print(
    "{vector.size} bits: finding a {Int(bit)} takes {best.micros() * 1000 / queries} ns"
  )
  best
}

fn main() {
  shorter = spaced_ones(1 << 38)
  longer = spaced_ones(274_877_907_969)
  check(longer.select_one(999) == 274_603_029_093, "the last one")
  check(longer.select_one(1000) is none, "beyond the last one")
  check(longer.select_zero(274_877_906) == 274_877_908, "the zero after the second one")

  slowed = [true, false].count(bit => time_selects(shorter, bit) * 2 < time_selects(longer, bit))
  check(slowed == 0, "the time that selects take")
}
