// The tests of the package's calls are in tests/, in a file for each topic. These are the helpers
// that they use to look inside a vector, since only this file sees its private fields.

// A vector has fields that only proofs can read, so `==` can't compare two whole ones.
pub fn expect_same(a: BitVector, b: BitVector) {
  expect a.size == b.size and a.ones == b.ones and a.bytes == b.bytes and a.samples == b.samples
  expect a.one_hints == b.one_hints and a.zero_hints == b.zero_hints
}

// The size of the vector's own list of bytes, plus the padding that follows its samples.
pub fn stretch_and_padding_bytes(vector: BitVector) -> Int { vector.bytes.size + samples.padding }
