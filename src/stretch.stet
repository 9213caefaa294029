// Stores a stretch of up to 32 blocks, coded if that's smaller and otherwise plain, and answers
// queries within it.
//
// A plain stretch is its bits, lowest first. A coded one has two parts:
//
//   counts   each block's count, less the least of them, in as few bits as the largest needs.
//            They're stored as planes of 4 bytes, so that vector code can unpack them all at once:
//            bit b of plane p is bit p of block b's count
//   numbers  each block's pattern number, in as many bits as its count calls for, lowest bit first
//
// Both forms are padded with zeros to a whole byte.

import ./block
import ./broadword

pub const blocks = 32
pub const size = blocks * block.size
pub const word_count = size / 64

const plane_bytes = blocks / 8
const quarter_blocks = blocks / 4
const quarter_size = size / 4

// Queries load whole quarters, so this many bytes have to follow the last stretch.
pub const padding = quarter_size / 8

pub type Length = Int where 1 <= it <= size
pub type Position = Int where 0 <= it < size
pub type Words = [u64; word_count]

// How a stretch is stored, in 32 bits that are kept beside its sampled totals. The top bit is set
// if it's coded, and then the low two bytes are its least count and its number of planes. If it's
// plain, three fields of 10 bits count the ones in each of its first three quarters.
pub type Form { bits: u32 }

type Planes = Int where 0 <= it <= 7
type QuarterOnes = Int where 0 <= it <= quarter_size

fn Form.coded(least_count: block.Count, planes: Planes) -> Form {
  tested claim result.is_coded()
    and result.least_count() == least_count
    and result.planes() == planes

  Form { bits: (1 << 31) | (u32(planes) << 8) | u32(least_count) }
}

fn Form.plain(first: QuarterOnes, second: QuarterOnes, third: QuarterOnes) -> Form {
  tested claim not result.is_coded()
  tested claim result.ones_before_quarter(0) == 0 and result.ones_before_quarter(1) == first
  tested claim result.ones_before_quarter(2) == first + second
  tested claim result.ones_before_quarter(3) == first + second + third

  Form { bits: u32(first) | (u32(second) << 10) | (u32(third) << 20) }
}

pub fn Form.is_coded(self) -> Bool { @bits >> 31 == 1 }
fn Form.least_count(self) -> u8 { u8.wrap(@bits) }
fn Form.planes(self) -> Planes { Int((@bits >> 8) & 7) }

// The size of a coded stretch's first part.
pub fn Form.count_bytes(self) -> Size { @planes() * plane_bytes }

fn Form.ones_before_quarter(self, quarter: Int) -> Int {
  require 0 <= quarter < 4

  fields = @bits & ((u32(1) << (10 * quarter)) - 1)
  Int(fields & 1023) + Int((fields >> 10) & 1023) + Int(fields >> 20)
}

// Appends the first `length` bits of `words` to `out`. The bits after those have to be zeros.
pub fn write(words: Words, length: Length, edit out: List<u8>) -> Form {
  // Eight bits for each byte written are fewer than the stretch has, so rounding can't hide a loss.
  tested claim if result.is_coded() { 8 * (out.size - old out.size) < length }
  tested claim if not result.is_coded() { out.size - old out.size == length.ceil_div(8) }

  used = words[..length.ceil_div(block.size)]
  var least: block.Count = block.size, most: block.Count = 0, number_bits = 0
  for word in used {
    least = min(least, word.count_ones())
    most = max(most, word.count_ones())
    number_bits += block.number_width(word.count_ones())
  }

  planes = u64(most - least).bit_width()
  number_bytes = number_bits.ceil_div(8)
  plain_bytes = length.ceil_div(8)
  if planes * plane_bytes + number_bytes < plain_bytes {
    write_counts(used, least, planes, edit out)
    write_bytes(pack_numbers(used), number_bytes, edit out)
    return Form.coded(least, planes)
  }

  write_bytes(words, plain_bytes, edit out)
  Form.plain(quarter_ones(words, 0), quarter_ones(words, 1), quarter_ones(words, 2))
}

fn write_counts(words: [u64], least: block.Count, planes: Planes, edit out: List<u8>) {
  tested claim out.size == old out.size + planes * plane_bytes

  for p in 0..planes {
    var plane = u32(0)
    for b, word in words { plane |= u32(((word.count_ones() - least) >> p) & 1) << b }
    out.put_le32(plane)
  }
}

fn pack_numbers(words: [u64]) -> Words {
  var packed = [u64(0); blocks], at = 0
  for word in words {
    code = block.encode(word)
    packed[at / 64] |= u64(code.number) <<% (at % 64)
    packed[at / 64 + 1] = (u64(code.number) >> 1) >> (63 - at % 64)
    at += block.number_width(code.count)
  }

  packed
}

fn write_bytes(words: Words, count: Size, edit out: List<u8>) {
  tested claim out.size == old out.size + count

  var bytes = [u8(0); size / 8]
  for b, word in words { bytes.store_le64(8 * b, word) }
  out.extend(bytes[..count])
}

fn quarter_ones(words: Words, quarter: Int) -> QuarterOnes {
  words[quarter * quarter_blocks..][..quarter_blocks].sum(word => word.count_ones())
}

// A stretch that `write` has stored. Its bytes may run on past its end, and have to by `padding`.
pub data Stretch { form: Form, bytes: [u8] }

pub inline fn Stretch.get(self, position: Position) -> Bool {
  if not @form.is_coded() { return (@bytes[position / 8] >> (position % 8)) & 1 == 1 }

  counts = @counts()
  count = counts[position / block.size]
  if block.is_uniform(count) { return count != 0 }

  (code, _) = @read_block(counts, position / block.size)
  piece = code.piece_at(position % block.size)
  (piece.bits >> (position % 16)) & 1 == 1
}

// Returns the number of ones before a position.
pub inline fn Stretch.rank(self, position: Position) -> Int {
  if not @form.is_coded() { return @plain_rank(position) }

  (code, ones_before) = @read_block(@counts(), position / block.size)
  if block.is_uniform(code.count) { return ones_before + min(code.count, position % block.size) }

  piece = code.piece_at(position % block.size)
  ones_before + piece.ones_before + broadword.rank(piece.bits, position % 16)
}

inline fn Stretch.plain_rank(self, position: Position) -> Int {
  quarter = position / quarter_size
  bytes = @quarter_bytes(quarter)
  index = position % quarter_size / 64

  // Counting every word is quicker than a loop whose end can't be predicted.
  var ones = @form.ones_before_quarter(quarter)
  for k in 0..quarter_blocks - 1 { ones += bytes.load_le64(8 * k).count_ones() * Int(k < index) }
  ones + broadword.rank(bytes.load_le64(8 * index), position % 64)
}

// Returns the position of the bit that equals `bit` and has n such bits before it. There has to be
// one in the stretch.
pub inline fn Stretch.select(self, bit: Bool, n: Position) -> Int {
  if not @form.is_coded() { return @plain_select(bit, n) }

  counts = @counts()
  index = find_block(counts, bit, n)
  (code, ones_before) = @read_block(counts, index)
  in_block = n - matching(bit, index * block.size, ones_before)
  if block.is_uniform(code.count) { return index * block.size + in_block }

  piece = code.find_piece((start, ones) => matching(bit, start, ones) <= in_block)
  in_piece = in_block - matching(bit, piece.start, piece.ones_before)
  index * block.size + piece.start + broadword.select(broadword.matches(piece.bits, bit), in_piece)
}

inline fn Stretch.plain_select(self, bit: Bool, n: Position) -> Int {
  var quarter = 0
  for q in 1..4 {
    quarter += Int(matching(bit, q * quarter_size, @form.ones_before_quarter(q)) <= n)
  }

  bytes = @quarter_bytes(quarter)
  in_quarter = n - matching(bit, quarter * quarter_size, @form.ones_before_quarter(quarter))
  var index = 0, before = 0, total = 0
  for k in 0..quarter_blocks - 1 {
    total += broadword.matches(bytes.load_le64(8 * k), bit).count_ones()
    index += Int(total <= in_quarter)
    before = if total <= in_quarter { total } else { before }
  }

  found = broadword.select(broadword.matches(bytes.load_le64(8 * index), bit), in_quarter - before)
  quarter * quarter_size + index * 64 + found
}

// Returns how many of `length` bits equal `bit`, given how many are ones.
pub inline fn matching(bit: Bool, length: Int, ones: Int) -> Int {
  if bit { ones } else { length - ones }
}

// Returns the block that holds the bit which `select` is looking for.
inline fn find_block(counts: [u8; blocks], bit: Bool, n: Position) -> Int {
  var totals = [u16(0); blocks]
  for b in 0..blocks {
    totals[b] = if bit { counts[b] } else { block.size -% counts[b] }
  }

  // Five steps turn the counts into running totals. None is over 2,048, so they never wrap.
  totals = add_earlier(add_earlier(add_earlier(totals, 1), 2), 4)
  totals = add_earlier(add_earlier(totals, 8), 16)

  var passed = u32(0)
  for b in 0..blocks {
    passed |= if totals[b] <= u16(n) { u32(1) << b } else { 0 }
  }

  passed.count_ones()
}

inline fn add_earlier(totals: [u16; blocks], distance: Int) -> [u16; blocks] {
  var sums = [u16(0); blocks]
  for b in 0..blocks {
    sums[b] = totals[b] +% (if b >= distance { totals[b - distance] } else { 0 })
  }

  sums
}

inline fn Stretch.quarter_bytes(self, quarter: Int) -> [u8] {
  @bytes[quarter * quarter_size / 8..][..quarter_size / 8]
}

inline fn Stretch.counts(self) -> [u8; blocks] {
  planes = @bytes[..7 * plane_bytes]
  var counts = [u8(0); blocks]
  for p in reverse 0..@form.planes() {
    plane = planes.load_le32(p * plane_bytes)
    for b in 0..blocks {
      counts[b] = counts[b] +% counts[b] +% (if plane & (u32(1) << b) != 0 { u8(1) } else { u8(0) })
    }
  }

  // No count is over 64, so these sums never wrap. A plain + would put a guard in the vector code.
  for b in 0..blocks { counts[b] +%= @form.least_count() }
  counts
}

// Returns a block's code, and the number of ones in the blocks before it.
inline fn Stretch.read_block(self, counts: [u8; blocks], index: Int) -> (block.Code, Int) {
  require 0 <= index < blocks

  // A count of 0 has a number of no bits, so the later blocks add nothing to either sum.
  var earlier = [u8(0); blocks]
  for b in 0..blocks {
    earlier[b] = if u8(b) < u8(index) { counts[b] } else { 0 }
  }

  widths = block.number_widths(earlier)

  var ones_before = 0, at = 8 * @form.count_bytes()
  for b in 0..blocks { ones_before += earlier[b] }
  for b in 0..blocks { at += widths[b] }

  count = Int(counts[index])
  number = read_bits(@bytes, at, block.number_width(count))
  (block.Code { count, number }, ones_before)
}

// A number has up to 61 bits and may start late in a byte, so it can reach into a ninth.
inline fn read_bits(bytes: [u8], at: Size, width: Int) -> Int {
  nine = bytes[at / 8..][..9]
  bits = (nine.load_le64(0) >> (at % 8)) | ((u64(nine[8]) << 1) <<% (63 - at % 8))
  Int(bits & ((u64(1) << width) - 1))
}
