// Checks a vector against a plain scan of the bits that it should hold.

import rrr { BitVector }

// Asks every question that the vector can answer, and compares the answers with a plain scan's.
pub fn expect_scan_agrees(vector: BitVector, bits: [Bool]) {
  var ones = 0, zeros = 0
  for position, bit in bits {
    expect vector.get(position) == some(bit)
    expect vector.rank_ones(position) == ones and vector.rank_zeros(position) == zeros
    expect (if bit { vector.select_one(ones) } else { vector.select_zero(zeros) }) == position
    if bit { ones += 1 } else { zeros += 1 }
  }

  expect vector.size == bits.size and vector.ones == ones and vector.zeros() == zeros
  expect vector.rank_ones(bits.size) == ones and vector.rank_zeros(bits.size) == zeros
  expect vector.get(bits.size) is none and vector.get(-1) is none
  expect vector.select_one(ones) is none and vector.select_one(-1) is none
  expect vector.select_zero(zeros) is none and vector.select_zero(-1) is none
}
