import rrr { BitVector }
import ./examples { short_row }
import ./rows { Part, joined, row, to_words }

fn parsed(digits: Str) -> List<Bool> { digits.bytes.map(digit => digit == '1') }

fn compare_as_same(a: [Bool], b: [Bool]) -> Bool {
  BitVector.of_bools(a).has_same_bits(BitVector.of_bools(b))
}

test "comparing, worked by hand" {
  expect compare_as_same(short_row, short_row) and compare_as_same([], [])
  expect not compare_as_same(short_row, parsed("011010"))
  expect not compare_as_same(short_row, parsed("10101"))
  expect not compare_as_same(row(:zeros, 1023, 0), row(:zeros, 1024, 0))
}

// These have the same size, the same number of ones and the same bytes.
test "vectors that differ only in their stretches' forms aren't the same" {
  (zeros, ones) = (row(:zeros, 1024, 0), row(:ones, 1024, 0))
  expect not compare_as_same(zeros + ones, ones + zeros)
}

test "a vector is the same however it's built, until a bit changes" (parts: [Part; 3], at: u16) {
  var bits = joined(parts) + [false]
  vector = BitVector.of_words(to_words(bits), bits.size)
  expect vector.has_same_bits(BitVector.of_bools(bits))

  position = Int(at) % bits.size
  bits[position] = not bits[position]
  expect not vector.has_same_bits(BitVector.of_bools(bits))
}
