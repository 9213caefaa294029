// Queries on a packed stretch, whose bytes are its planes of counts and then its pattern numbers.

part of stretch

// Returns a block's bits, and the number of ones in the blocks before it, both as they're stored.
inline fn Stretch.read_block(self, index: Int) -> (u16, Int) {
  require 0 <= index < blocks
  proved require @has_planes()
  claim never panics
  claim result.0 == block_of(@words, @rare_bit(), index)
  claim result.1 == count_to(@words, @rare_bit(), 16 * index)

  // A count of 0 has a number of no bits, so the later blocks add nothing to either sum.
  counts = @counts()
  var earlier = [u8(0); blocks], total = u64(0)
  for b in 0..blocks {
    earlier[b] = if u8(b) < u8(index) { counts[b] } else { 0 }
  }

  widths = block.number_widths(earlier)
  sums = sums_of_eights(earlier, widths)
  for e in 0..8 {
    invariant total == both_totals(earlier, widths, e)

    total += sums[e]
  }

  proof {
    total_of_counts(earlier, @words, @rare_bit(), index, blocks)
    total_of_widths(widths, @words, @rare_bit(), index, blocks)
  }

  (@decode(counts[index], Int(u32.wrap(total)), proof_only(index)), Int(total >> 32))
}

inline fn Stretch.packed_select(self, bit: Bool, n: Position) -> Int {
  proved require @has_planes() and n < count_to(@words, bit, size)
  claim never panics
  claim is_nth(@words, bit, n, result)

  // The bits to count are those that equal `bit` once they're flipped back. If those are the stored
  // zeros, a count becomes 16 - count, which in a byte is ~count + 17.
  flip = broadword.filled(bit == @form.is_flipped())
  stored = @counts()
  var counts = [u8(0); blocks]
  for b in 0..blocks {
    invariant every c in 0..b { counts[c] == block_count(@words, bit, c) }

    proof block_flips(@words, @rare_bit(), bit, flip, b)
    counts[b] = (stored[b] ^ u8.wrap(flip)) +% (u8.wrap(flip) & (block.size + 1))
  }

  widths = block.number_widths(stored)
  proof total_of_counts(counts, @words, bit, blocks, blocks)
  Found { index, rest, at } = find_block(counts, widths, n)
  proof {
    total_of_counts(counts, @words, bit, blocks, index)
    block_flips(@words, @rare_bit(), bit, flip, index)
    count_of_block(@words, bit, index)
  }

  bits = @decode(stored[index], at, proof_only(index)) ^ u16.wrap(flip)
  prove bits == block_of(@words, bit, index)
  in_block = broadword.select_in_block(bits, u16(rest))
  proof {
    count_in_block(@words, bit, index, in_block)
    block_has_bit(@words, bit, index, in_block)
  }

  index * block.size + in_block
}

inline fn Stretch.counts(self) -> PerBlock {
  proved require @has_planes()
  claim never panics
  claim every b in 0..blocks { result[b] == block_count(@words, @rare_bit(), b) } by {
    planes_give_count(@bytes, @words, @rare_bit(), @form.parts(), b)
  }

  unpack_counts(@bytes, @form.parts())
}

inline fn unpack_counts(bytes: [u8], plane_count: Int) -> PerBlock {
  proved require bytes.size == padding and 0 <= plane_count <= max_planes
  claim never panics
  claim every b in 0..blocks {
    result[b] == count_from_planes(bytes, b, max_planes) & low_bits[plane_count]
  }

  planes = bytes[..max_planes * plane_bytes]
  var counts = [u8(0); blocks]
  for p in 0..max_planes {
    invariant every c in 0..blocks { counts[c] == count_from_planes(bytes, c, p) }

    plane = planes.load_le64(p * plane_bytes)
    prove plane == bytes.load_le64(p * plane_bytes)
    for b in 0..blocks {
      proof one_more_plane(bytes, b, p)
      counts[b] = if plane & (u64(1) << b) != 0 { counts[b] + (u8(1) << p) } else { counts[b] }
    }
  }

  // What was read beyond the stretch's own planes is dropped.
  for b in 0..blocks { counts[b] &= low_bits[plane_count] }
  counts
}

// Returns block `_index`, whose number starts `at` bits after the counts.
inline fn Stretch.decode(self, count: u8, at: Size, _index: ProofOnly<Int>) -> u16 {
  proved require @has_planes() and 0 <= _index < blocks
  proved require count == block_count(@words, @rare_bit(), _index)
  proved require at == widths_to(@words, @rare_bit(), _index)
  claim never panics
  claim result == block_of(@words, @rare_bit(), _index)

  proof number_reads_back(@bytes, @words, @rare_bit(), @form.parts(), _index)
  block.decode(read_code(@bytes, @form.parts(), count, at))
}

inline fn read_code(bytes: [u8], planes: Int, count: u8, at: Size) -> block.Code {
  proved require bytes.size == padding and count <= block.size
  proved require 0 <= planes and planes * plane_bytes + at / 8 <= plain_bytes
  claim never panics

  bits = bytes.load_le32(planes * plane_bytes + at / 8) >> (at % 8)
  number = bits & ((u32(1) << Int(block.number_width(count))) - 1)
  block.Code { count, number: u16(number) }
}
