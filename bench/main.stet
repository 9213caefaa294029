// Times building and each query, on rows of several densities. The optional argument is the row's
// size in millions of bits.
import random
import rrr { BitVector }
import /checks/support/checking { best_time }
import /checks/support/long_rows { scattered_words }

const queries = 1_000_000

type BadSize {}

BadSize is Shown {
  fn text(self) -> Text { "the size has to be a number from 1 to 100000" }
}

// Runs of about 2,000 bits.
fn runs(words: Size) -> List<u64> {
  var rng = random.new(1), fill = u64(0)
  List.filled_by(words, _ => {
    if rng.below(32) != 0 { return fill }
    fill = ~fill
    fill ^ (u64.max_value() >> rng.below(64))
  })
}

// Returns the best of three rounds, in nanoseconds a query, for random arguments below `limit`.
fn time_queries(limit: Size, query: fn(Int) -> Int) -> Text {
  var rng = random.new(2), checksum = 0
  arguments = List.filled_by(queries, _ => rng.below(limit))
  best = best_time(() => {
    for argument in arguments { checksum +%= query(argument) }
  })

  // Using the answers keeps the compiler from dropping the work.
  if checksum < 0 { panic("a query's answer was negative") }
  cell(best.float_seconds() * 1e9 / F64(queries))
}

fn cell(value: F64) -> Text { value.to_fixed(1).pad_start(10) }

fn measure(name: Str, words: [u64]) {
  start = Clock.monotonic()
  vector = BitVector.of_words(words, 64 * words.size)
  seconds = (Clock.monotonic() - start).float_seconds()
  report = vector.report()
  cells = [
    cell(100.0 * F64(report.total_bytes()) / F64(report.uncompressed_bytes())),
    cell(F64(vector.size) / seconds / 1e9),
    time_queries(vector.size, position => Int(vector.get(position) == some(true))),
    time_queries(vector.size, position => vector.rank_ones(position)),
    time_queries(vector.ones, n => vector.select_one(n) else panic("n is below the count")),
    time_queries(vector.zeros(), n => vector.select_zero(n) else panic("n is below the count")),
  ]

  Console.print(name.pad_end(10) + cells.join(""))
}

fn main() {
  var millions = 16
  if Env.args().first() is some(argument) { millions = argument.to_int() else fail BadSize {} }
  if millions < 1 or millions > 100_000 { fail BadSize {} }

  words = millions * 1_000_000 / 64
  Console.print("ones          size %    Gbit/s    get ns   rank ns    one ns   zero ns")
  for rarity in [1, 2, 4, 7, 10] {
    measure("1 in {1 << rarity}", scattered_words(words, rarity))
  }

  measure("runs", runs(words))
}
