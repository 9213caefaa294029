import rrr { BitVector, Builder, expect_same }
import ./examples { coded_row, short_row }
import ./model
import ./rows { Part, joined, row }
import ./scanning { expect_scan_agrees }

// The model is given the opposite bits, so this also checks the form of each stretch.
fn expect_opposite(bits: [Bool]) {
  vector = BitVector.of_bools(bits)
  opposite = vector.opposite()
  expect opposite.save() == model.saved(bits.map(bit => not bit))
  expect opposite.opposite().has_same_bits(vector) and vector.save() == model.saved(bits)
}

test "an opposite, worked by hand" {
  vector = BitVector.of_bools(short_row)
  opposite = vector.opposite()
  expect List.filled_by(5, i => opposite.get(i) == true) == [true, false, false, true, false]
  expect opposite.size == 5 and opposite.ones == 2 and opposite.rank_ones(3) == 1
  expect opposite.select_one(1) == 3 and opposite.select_one(2) is none
  expect opposite.select_zero(2) == 4 and opposite.get(5) is none
  expect vector.ones == 3 and vector.select_one(0) == 1
}

test "the opposite of the empty vector is empty" {
  opposite = BitVector.of_bools([]).opposite()
  expect opposite.size == 0 and opposite.select_one(0) is none and opposite.select_zero(0) is none
}

test "the opposite of coded stretches, and the opposite of that" {
  vector = BitVector.of_bools(coded_row())
  opposite = vector.opposite()
  expect opposite.ones == 1022 and opposite.rank_ones(1024) == 1021
  expect opposite.select_one(1021) == 1500 and opposite.select_one(1022) is none
  expect opposite.select_zero(2) == 159 and opposite.select_zero(3) == 1024
  expect opposite.opposite().has_same_bits(vector)
}

test "the opposite of a loaded vector" {
  bits = List.filled_by(4096, i => match i / 1024 {
    0 => i % 3 == 0
    1 => i == 1500
    2 => i % 16 == 0
    else => true
  })

  opposite = BitVector.load(BitVector.of_bools(bits).save()).opposite()
  expect opposite.ones == 2665 and opposite.rank_ones(1024) == 682
  expect opposite.select_one(0) == 1 and opposite.select_one(2664) == 3071
  expect opposite.select_one(2665) is none and opposite.select_zero(342) == 1500
  expect opposite.report().coded_stretches == 3 and opposite.report().plain_stretches == 1
}

test "an opposite saves as the opposite bits do, and the original stays as it was" (
  parts: [Part; 3],
) {
  expect_opposite(joined(parts))
}

test "an opposite matches a scan, and has the bytes, samples and hints that a builder gives" (
  parts: [Part; 3],
  has_gap: Bool,
) {
  bits = row(:zeros, 40_000 * Int(has_gap), 0) + joined(parts)
  opposite = BitVector.of_bools(bits).opposite()
  expect_same(opposite, BitVector.of_bools(bits.map(bit => not bit)))
  if not has_gap { expect_scan_agrees(opposite, bits.map(bit => not bit)) }
}

// The zeros that fill it out don't change places, so it may be coded in just one of the two.
test "the opposite of a short last stretch" {
  lead = each(0, 1024)
  for length in [1, 8, 16, 17, 64, 65, 300, 512, 513, 1000, 1020, 1023] {
    for ones in [0, 1, length / 2, length - 1, length] {
      expect_opposite(List.filled_by(lead + length, i => i < lead + ones))
    }
  }
}

// With 512 ones, it's the ones that are coded in both. The stretch after it shows where it ended.
test "the opposite of a stretch with about as many ones as zeros" {
  ones = each(511..=513)
  after = List.filled_by(1024, i => i % 16 == 0)
  expect_opposite(List.filled_by(1024, i => i < ones) + after)
  expect_opposite(List.filled_by(1024, i => i * 397 % 1024 < ones) + after)
}

// It has full blocks and no empty ones, so it needs five planes and 132 bytes, and its opposite
// needs four and 124.
test "a stretch with 512 ones can be plain while its opposite is coded" {
  counts = List.filled(10, 16) + List.filled(28, 7) + List.filled(26, 6)
  bits = List.filled_by(1024, i => i % 16 < counts[i / 16])
  vector = BitVector.of_bools(bits)
  expect vector.ones == 512 and vector.report().plain_stretches == 1
  expect vector.opposite().report().coded_stretches == 1
  expect_opposite(bits + bits)
}

// Its stretches take turns to be stored again and to keep their bytes, and the last is short.
test "the opposite of a long row is saved, loaded and turned back" {
  var builder = Builder.new()
  for _ in 0..5000 {
    builder.add_run(true, 512)
    builder.add_run(false, 512)
    builder.add(true)
    builder.add_run(false, 1023)
  }

  builder.add_run(true, 300)
  vector = builder.finish()
  bytes = vector.opposite().save()
  expect vector.save().size == 220_064 and bytes.size == 220_026

  loaded = BitVector.load(bytes)
  expect loaded.size == 10_240_300 and loaded.ones == 7_675_000
  expect loaded.select_one(7_674_999) == 10_239_999 and loaded.select_zero(2_565_000) == 10_240_000
  expect loaded.opposite().has_same_bits(vector)
}
