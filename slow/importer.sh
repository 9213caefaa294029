#!/bin/sh
# Proves a program that adds this package, and says that nothing it calls may panic. It needs a
# project of its own, since the prover takes less for granted about a package than about your code.
# Run it from the top of the package.
set -eu

package=$PWD
scratch=$(mktemp -d)
trap 'rm -rf "$scratch"' EXIT

stet new "$scratch/importer" tool empty
cd "$scratch/importer"
stet add "$package" bits/rrr

cat > src/main.stet <<'END'
must not panic
must terminate

import bits/rrr { BitVector, Builder }

// Asks every question, and relies on the package's claims for its own.
fn ask(vector: BitVector) -> Size {
  require vector.size >= 3
  claim result == vector.bits[..3].count_of(true)

  _ = (vector.get(-1), vector.select_one(7), vector.select_zero(vector.zeros() - 1))
  report = vector.report()
  _ = ("{report}", report.total_bytes(), report.uncompressed_bytes())
  _ = vector.rank_zeros(vector.size)
  vector.rank_ones(3)
}

fn save_and_load(vector: BitVector) -> Text {
  bytes = vector.save()
  loaded = BitVector.load(bytes) catch reason { return "{reason}" }
  (first, used) = BitVector.load_first(bytes) catch reason { return "{reason}" }
  "{loaded.has_same_bits(first)}, with {bytes[used..].size} left"
}

fn invert(vector: BitVector) -> BitVector {
  claim result.size == vector.size and every i in 0..vector.size { result.bits[i] != vector.bits[i] }

  vector.opposite()
}

fn main() {
  var builder = Builder.new()
  builder.add(true)
  builder.add_bits(0b101, 3)
  builder.add_run(false, 5000)
  _ = ask(builder.finish())
  _ = ask(BitVector.of_bools([false, true, true]))
  _ = ask(BitVector.of_words([0b110], 3))
  _ = ask(invert(BitVector.of_bools([false, true, true])))
  _ = save_and_load(BitVector.of_bools([false, true, true]))
}
END

stet prove
