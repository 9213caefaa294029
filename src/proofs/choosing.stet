// Lemmas which show that the form chosen for a stretch is its smallest.

part of stretch

// A list is no larger than one plane, and it's empty if no plane is needed.
proof fn list_is_fewest(words: Words, bit: Bool, byte_count: Int) {
  require bit == rarer_bit(words), byte_count <= 2 * count_to(words, bit, size) <= plane_bytes
  claim is_fewest(byte_count, words)

  if every b in 0..blocks { block_count(words, bit, b) == 0 } {
    empty_blocks_add_nothing(words, bit, 0, blocks)
  }
}

// The stretch can't be listed, and some count needs the last plane.
proof fn planes_are_fewest(words: Words, bit: Bool, planes: Int, byte_count: Int) {
  require bit == rarer_bit(words), 0 <= planes <= max_planes
  require count_to(words, bit, size) > max_listed
    or any b in 0..blocks { block_count(words, bit, b) > 1 }
  require planes == 0 or any b in 0..blocks { block_count(words, bit, b) > low_bits[planes - 1] }
  require byte_count <= planes * plane_bytes + (widths_to(words, bit, blocks) + 7) / 8
  claim is_fewest(byte_count, words)
}
