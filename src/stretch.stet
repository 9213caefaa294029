// Stores a stretch of up to 64 blocks, coded if that's smaller and otherwise plain, and answers
// queries within it.
//
// A plain stretch is its bits, lowest first. A coded one has two parts:
//
//   counts   each block's count, in as few bits as the largest needs. They're stored as planes of
//            8 bytes, so that vector code can unpack them all at once: bit b of plane p is bit p of
//            block b's count
//   numbers  each block's pattern number, in as many bits as its count calls for, lowest bit first
//
// Where at most four blocks have a count of 1 and the rest have 0, a coded stretch just lists those
// blocks. Each takes 2 bytes: 16 times its index, plus its pattern number.
//
// Every form is padded with zeros to a whole byte. A stretch that has more ones than zeros is
// flipped before it's coded, which keeps its counts small. A short one is first filled out with
// zeros, which count toward that and are coded too.
//
// Guards aside, a query has no branch that depends on these bytes. They usually have to come from
// main memory, and the processor can only start on the next query meanwhile if it knows the way
// there.

part stretch/layout, stretch/form, stretch/choosing, stretch/writing
part stretch/expanding, stretch/inverting
part proofs/counting, proofs/choosing, proofs/writing, proofs/reading, proofs/unpacking
part proofs/one_way, proofs/expanding, proofs/inverting

import masks
import ./block
import ./broadword
import ./pile { Pile }

pub const blocks = 64
pub const size = blocks * block.size
pub const word_count = size / 64

pub const plain_bytes = size / 8
pub const plane_bytes = blocks / 8

// Queries load this many bytes from a stretch's start, however short it is, so that many have to
// follow the last stretch. They have to be zeros, since a short plain stretch is counted as if it
// were whole. The 4 is because a number is loaded as 4 bytes.
pub const padding = plain_bytes + 4

pub type Length = Int where 1 <= it <= size
pub type Position = Int where 0 <= it < size
pub type Ones = Int where 0 <= it <= size
pub type Words = [u64; word_count]

// A byte for each block.
type Row = [u8; blocks]

// Returns how many of `length` bits equal `bit`, given how many are ones.
pub inline fn matching(bit: Bool, length: Int, ones: Int) -> Int {
  if bit { ones } else { length - ones }
}

pub inline fn count_ones(words: Words) -> Ones {
  claim result == count_to(words, true, size)

  var ones = 0
  for w in 0..word_count {
    proof count_of_word(words, w)
    ones += words[w].count_ones()
  }

  ones
}

inline fn count_blocks(words: Words, is_flipped: Bool) -> Row {
  claim every b in 0..blocks { result[b] == block_count(words, not is_flipped, b) }

  stored = to_bytes(words, is_flipped)
  var counts = [u8(0); blocks]
  for b in 0..blocks { counts[b] = u8(stored.load_le16(2 * b).count_ones()) }
  counts
}

inline fn to_bytes(words: Words, is_flipped: Bool) -> [u8; plain_bytes] {
  claim every b in 0..blocks {
    result.load_le16(2 * b) == block_of(words, not is_flipped, b)
  }

  claim is_flipped or is_plain(result, words)

  flip = broadword.filled(is_flipped)
  var bytes = [u8(0); plain_bytes]
  for w in 0..word_count {
    invariant has_words(bytes, words, not is_flipped, w)

    prove words[w] ^ flip == if is_flipped { ~words[w] } else { words[w] }
    bytes.store_le64(8 * w, words[w] ^ flip)
  }

  proof words_as_bytes(bytes, words, not is_flipped)
  bytes
}

// A stretch that `write` has stored. Its bytes run on past its end, to make `padding` of them.
pub type Stretch { form: Form, ones: Int, bytes: [u8], pub readonly words: ProofOnly<Words> }
  claim @bytes.size == padding and is_stored(@bytes, @form, @words)
  claim @ones == count_to(@words, true, size)

pub inline fn Stretch.new(form: Form, ones: Int, bytes: [u8], words: ProofOnly<Words>) -> Stretch {
  proved require bytes.size == padding and is_stored(bytes, form, words)
  proved require ones == count_to(words, true, size)
  claim result.words == words

  Stretch { form, ones, bytes, words }
}

spec fn Stretch.rare_bit(self) -> Bool { @form.rare_bit() }

spec fn Stretch.has_planes(self) -> Bool {
  has_planes(@bytes, @words, @rare_bit(), @form.part_count())
}

pub inline fn Stretch.get(self, position: Position) -> Bool {
  claim never panics
  claim result == bit_of(@words, position)

  if @form.is_listed() {
    is_in_list = @listed_rank(position + 1) != @listed_rank(position)
    return is_in_list != @form.is_flipped()
  }

  if not @form.is_coded() { return (@bytes[position / 8] >> (position % 8)) & 1 == 1 }

  proof block_has_bit(@words, @rare_bit(), position / block.size, position % block.size)
  (bits, _) = @read_block(position / block.size)
  ((bits >> (position % block.size)) & 1 == 1) != @form.is_flipped()
}

// Returns the number of ones before a position.
pub inline fn Stretch.rank(self, position: Position) -> Int {
  claim never panics
  claim result == count_to(@words, true, position)

  proof counts_add_up(@words, position)

  if @form.is_listed() {
    return matching(not @form.is_flipped(), position, @listed_rank(position))
  }

  if not @form.is_coded() { return @plain_rank(position) }

  proof count_in_block(@words, @rare_bit(), position / block.size, position % block.size)
  (bits, before) = @read_block(position / block.size)
  stored = before + broadword.rank(bits, position % block.size)
  matching(not @form.is_flipped(), position, stored)
}

// Counts from whichever end is nearer, so that it loads only half of the stretch.
inline fn Stretch.plain_rank(self, position: Position) -> Int {
  proved require is_plain(@bytes, @words)
  claim never panics
  claim result == count_to(@words, true, position)

  index = position / 64
  half = @bytes[index / 8 * 64..][..64]
  spec first = index / 8 * 8
  var words = [u64(0); 8], outer_ones = 0
  for w in 0..8 {
    invariant every v in 0..w {
      words[v] == if is_outer(index, v) { plain_word(@bytes, true, first + v) } else { 0 }
    }

    proof outer_word_is_kept(index, w, half.load_le64(8 * w))
    words[w] = half.load_le64(8 * w) & outer_words[index][w]
  }

  for w in 0..8 {
    invariant outer_ones
      == if index < 8 {
        count_to(@words, true, 64 * min(w, index))
      } else {
        count_to(@words, true, 64 * max(8 + w, index)) - count_to(@words, true, 64 * index)
      }

    proof count_in_plain_word(@bytes, @words, true, first + w, 64)
    outer_ones += words[w].count_ones()
  }

  before_word = if index < 8 { outer_ones } else { @ones - outer_ones }
  proof count_in_plain_word(@bytes, @words, true, index, position % 64)
  before_word + broadword.rank(@bytes.load_le64(8 * index), position % 64)
}

// Item i masks the half of a stretch that has word i. It keeps the words between the start of that
// word and the nearer end of the stretch.
const outer_words: [[u64; 8]; word_count] = mask_outer_words()

fn mask_outer_words() -> [[u64; 8]; word_count] {
  var found = [[u64(0); 8]; word_count]
  for i in 0..word_count {
    for w in 0..8 {
      found[i][w] = broadword.filled(if i < 8 { w < i } else { 8 + w >= i })
    }
  }

  found
}

// Returns the position of the bit that equals `bit` and has n such bits before it.
pub inline fn Stretch.select(self, bit: Bool, n: Position) -> Int {
  proved require n < count_to(@words, bit, size)
  claim never panics
  claim is_nth(@words, bit, n, result)

  if @form.is_listed() { return @listed_select(bit, n) }
  if not @form.is_coded() { return @plain_select(bit, n) }
  @packed_select(bit, n)
}

inline fn Stretch.packed_select(self, bit: Bool, n: Position) -> Int {
  proved require @has_planes() and n < count_to(@words, bit, size)
  claim never panics
  claim is_nth(@words, bit, n, result)

  // The bits to count are those that equal `bit` once they're flipped back. If those are the stored
  // zeros, a count becomes 16 - count, which in a byte is ~count + 17.
  flip = broadword.filled(bit == @form.is_flipped())
  stored = @counts()
  var counts = [u8(0); blocks]
  for b in 0..blocks {
    invariant every c in 0..b { counts[c] == block_count(@words, bit, c) }

    proof block_flips(@words, @rare_bit(), bit, flip, b)
    counts[b] = (stored[b] ^ u8.wrap(flip)) +% (u8.wrap(flip) & (block.size + 1))
  }

  widths = block.number_widths(stored)
  proof total_of_counts(counts, @words, bit, blocks, blocks)
  Found { index, rest, at } = find_block(counts, widths, n)
  proof {
    total_of_counts(counts, @words, bit, blocks, index)
    block_flips(@words, @rare_bit(), bit, flip, index)
    count_of_block(@words, bit, index)
  }

  bits = @decode(stored[index], at, proof_only(index)) ^ u16.wrap(flip)
  prove bits == block_of(@words, bit, index)
  in_block = broadword.select_in_block(bits, u16(rest))
  proof {
    count_in_block(@words, bit, index, in_block)
    block_has_bit(@words, bit, index, in_block)
  }

  index * block.size + in_block
}

// A block, what's left of n after the counts before it, and the sum of the widths before it.
data Found { index: Int, rest: Int, at: Int }

// Returns the first block that takes the running total of the counts past n.
inline fn find_block(counts: Row, widths: Row, n: Position) -> Found {
  proved require n < row_total(counts, blocks)
  proved require every b in 0..blocks { counts[b] <= 16 }
  proved require every b in 0..blocks { widths[b] <= 16 }
  claim never panics
  claim 0 <= result.index < blocks and 0 <= result.rest < counts[result.index]
  claim result.rest == n - row_total(counts, result.index)
  claim result.at == row_total(widths, result.index)

  count_words = as_words(counts)
  width_words = as_words(widths)
  (eight, earlier) = find_eight(counts, widths, n)
  proof {
    totals_come_apart(earlier, row_total(counts, 8 * eight), row_total(widths, 8 * eight))
    total_in_eight(counts, eight, 8)
  }

  in_eight = n - Int(earlier >> 32)
  found = broadword.find_byte(count_words[eight], in_eight)
  proof {
    total_in_eight(counts, eight, found.start / 8)
    total_in_eight(counts, eight, found.start / 8 + 1)
    total_in_eight(widths, eight, found.start / 8)
  }

  at = Int(u32.wrap(earlier)) + broadword.sum_before(width_words[eight], found.start)
  Found { index: 8 * eight + found.start / 8, rest: in_eight - found.before, at }
}

// Returns which eight blocks have that one, and the sums of the eights before those.
inline fn find_eight(counts: Row, widths: Row, n: Position) -> (Int, u64) {
  proved require n < row_total(counts, blocks)
  claim never panics
  claim 0 <= result.0 < 8 and result.1 == both_totals(counts, widths, result.0)
  claim row_total(counts, 8 * result.0) <= n < row_total(counts, 8 * result.0 + 8)

  sums = sums_of_eights(counts, widths)
  totals = running_totals(sums)
  prove every e in 0..8 { totals[e] == both_totals(counts, widths, e + 1) }
  limit = (u64(n) << 32) | u64(u32.max_value())
  var passed = u32(0), earlier = [u64(0); 8]
  for e in 0..8 {
    invariant every f in 0..32 { has_bit32(passed, f) == (f < e and totals[f] <= limit) }

    passed |= if totals[e] <= limit { u32(1) << e } else { 0 }
  }

  for e in 0..8 { earlier[e] = totals[e] - sums[e] }

  proof broadword.leading_run(passed)
  eight = passed.count_ones()
  prove totals[eight] > limit and (eight == 0 or totals[eight - 1] <= limit)
  (eight, earlier[eight])
}

// Returns how many of the listed bits come before a position.
inline fn Stretch.listed_rank(self, position: Ones) -> Int {
  spec rare = @rare_bit()
  proved require @form.says_listed()
  claim never panics
  claim result == count_to(@words, rare, position)

  proof {
    list_gives_rank(@bytes, @words, rare, @form.parts(), position)
    count_grows(@words, rare, position, size)
  }

  @count_listed(position, false)
}

inline fn Stretch.listed_select(self, bit: Bool, n: Position) -> Int {
  proved require @form.says_listed() and n < count_to(@words, bit, size)
  claim never panics
  claim is_nth(@words, bit, n, result)

  if bit != @form.is_flipped() {
    prove n < @form.parts() and @bytes.load_le16(2 * n) == list_item(@bytes, n)
    return @bytes.load_le16(2 * n)
  }

  spec nth = find_nth(@words, bit, n, size)
  proof {
    list_gives_select(@bytes, @words, not bit, @form.parts(), n, nth)
    count_grows(@words, not bit, nth, size)
    counts_add_up(@words, nth)
  }

  // The listed bit with k before it comes first if at most n of the other bits come before it.
  n + @count_listed(n + 1, true)
}

// Returns how many items of a list are below `limit`, plus their own index if `is_rising`.
//
// A block with one one has that one's place as its pattern number, so an item is also a position
// in the stretch.
inline fn Stretch.count_listed(self, limit: Ones, is_rising: Bool) -> Int {
  proved require @form.says_listed()
  claim never panics
  claim result == items_below(@bytes, @form.parts(), limit, is_rising)

  proof list_is_compared(@bytes, @form.parts(), limit, is_rising)

  // Taking an item from 2^15 - 1 + limit leaves the top bit set if it's below the limit. The bytes
  // after the list can't affect the items, since a borrow only goes upward.
  limits = u64(0x7fff + limit) * each_item + if is_rising { item_indexes } else { 0 }
  ((limits -% @bytes.load_le64(0)) & top_of_items[@form.parts()]).count_ones()
}

const each_item: u64 = 0x0001_0001_0001_0001
const item_indexes: u64 = 0x0003_0002_0001_0000

// Item k has the top bit of each of the first k items of a list.
const top_of_items: [u64; max_listed + 1] = [
  0,
  0x8000,
  0x8000_8000,
  0x8000_8000_8000,
  0x8000_8000_8000_8000,
]

inline fn Stretch.plain_select(self, bit: Bool, n: Position) -> Int {
  proved require is_plain(@bytes, @words) and n < count_to(@words, bit, size)
  claim never panics
  claim is_nth(@words, bit, n, result)

  bytes = @bytes[..plain_bytes]
  var counts = [u32(0); word_count], passed = u32(0), earlier = [u32(0); word_count]
  for w in 0..word_count {
    invariant every v in 0..w {
      counts[v] <= 64
        and counts[v] == count_to(@words, bit, 64 * v + 64) - count_to(@words, bit, 64 * v)
    }

    proof count_in_plain_word(@bytes, @words, bit, w, 64)
    prove bytes.load_le64(8 * w) == @bytes.load_le64(8 * w)
    counts[w] = u32(broadword.matches(bytes.load_le64(8 * w), bit).count_ones())
  }

  totals = running_totals_16(counts)
  prove every w in 0..word_count { totals[w] == count_to(@words, bit, 64 * w + 64) }
  for w in 0..word_count {
    invariant every v in 0..32 { has_bit32(passed, v) == (v < w and totals[v] <= n) }

    passed |= if totals[w] <= u32(n) { u32(1) << w } else { 0 }
  }

  for w in 0..word_count {
    invariant every v in 0..w { earlier[v] == count_to(@words, bit, 64 * v) }

    earlier[w] = totals[w] - counts[w]
  }

  proof broadword.leading_run(passed)
  index = passed.count_ones()
  prove index < word_count by { prove not has_bit32(passed, word_count - 1) }
  prove totals[index] > n and (index == 0 or totals[index - 1] <= n)
  word = broadword.matches(bytes.load_le64(8 * index), bit)
  prove word == plain_word(@bytes, bit, index)
  proof count_in_plain_word(@bytes, @words, bit, index, 64)
  in_word = broadword.select(word, n - earlier[index])
  proof {
    count_in_plain_word(@bytes, @words, bit, index, in_word)
    plain_word_has_bit(@bytes, @words, bit, index, in_word)
  }

  64 * index + in_word
}

inline fn Stretch.counts(self) -> Row {
  proved require @has_planes()
  claim never panics
  claim every b in 0..blocks { result[b] == block_count(@words, @rare_bit(), b) } by {
    planes_give_count(@bytes, @words, @rare_bit(), @form.parts(), b)
  }

  unpack_counts(@bytes, @form.parts())
}

inline fn unpack_counts(bytes: [u8], plane_count: Int) -> Row {
  proved require bytes.size == padding and 0 <= plane_count <= max_planes
  claim never panics
  claim every b in 0..blocks {
    result[b] == count_from_planes(bytes, b, max_planes) & low_bits[plane_count]
  }

  planes = bytes[..max_planes * plane_bytes]
  var counts = [u8(0); blocks]
  for p in 0..max_planes {
    invariant every c in 0..blocks { counts[c] == count_from_planes(bytes, c, p) }

    plane = planes.load_le64(p * plane_bytes)
    prove plane == bytes.load_le64(p * plane_bytes)
    for b in 0..blocks {
      proof one_more_plane(bytes, b, p)
      counts[b] = if plane & (u64(1) << b) != 0 { counts[b] + (u8(1) << p) } else { counts[b] }
    }
  }

  // What was read beyond the stretch's own planes is dropped.
  for b in 0..blocks { counts[b] &= low_bits[plane_count] }
  counts
}

// Returns a block's bits, and the number of ones in the blocks before it, both as they're stored.
inline fn Stretch.read_block(self, index: Int) -> (u16, Int) {
  require 0 <= index < blocks
  proved require @has_planes()
  claim never panics
  claim result.0 == block_of(@words, @rare_bit(), index)
  claim result.1 == count_to(@words, @rare_bit(), 16 * index)

  // A count of 0 has a number of no bits, so the later blocks add nothing to either sum.
  counts = @counts()
  var earlier = [u8(0); blocks], total = u64(0)
  for b in 0..blocks {
    earlier[b] = if u8(b) < u8(index) { counts[b] } else { 0 }
  }

  widths = block.number_widths(earlier)
  sums = sums_of_eights(earlier, widths)
  for e in 0..8 {
    invariant total == both_totals(earlier, widths, e)

    total += sums[e]
  }

  proof {
    total_of_counts(earlier, @words, @rare_bit(), index, blocks)
    total_of_widths(widths, @words, @rare_bit(), index, blocks)
  }

  (@decode(counts[index], Int(u32.wrap(total)), proof_only(index)), Int(total >> 32))
}

// Returns block `_index`, whose number starts `at` bits after the counts.
inline fn Stretch.decode(self, count: u8, at: Size, _index: ProofOnly<Int>) -> u16 {
  proved require @has_planes() and 0 <= _index < blocks
  proved require count == block_count(@words, @rare_bit(), _index)
  proved require at == widths_to(@words, @rare_bit(), _index)
  claim never panics
  claim result == block_of(@words, @rare_bit(), _index)

  proof number_reads_back(@bytes, @words, @rare_bit(), @form.parts(), _index)
  block.decode(read_code(@bytes, @form.parts(), count, at))
}

inline fn read_code(bytes: [u8], planes: Int, count: u8, at: Size) -> block.Code {
  proved require bytes.size == padding and count <= block.size
  proved require 0 <= planes and planes * plane_bytes + at / 8 <= plain_bytes
  claim never panics

  bits = bytes.load_le32(planes * plane_bytes + at / 8) >> (at % 8)
  number = bits & ((u32(1) << Int(block.number_width(count))) - 1)
  block.Code { count, number: u16(number) }
}

inline fn as_words(row: Row) -> [u64; 8] {
  claim every e in 0..8 { result[e] == row.load_le64(8 * e) }

  var words = [u64(0); 8]
  for e in 0..8 { words[e] = row.load_le64(8 * e) }
  words
}

// For each eight blocks, returns the sum of their counts times 2^32, plus the sum of their widths.
inline fn sums_of_eights(counts: Row, widths: Row) -> [u64; 8] {
  claim every e in 0..8 {
    result[e] == both_totals(counts, widths, e + 1) - both_totals(counts, widths, e)
  }

  (count_words, width_words) = (as_words(counts), as_words(widths))
  var sums = [u64(0); 8]
  for e in 0..8 {
    invariant every f in 0..e {
      sums[f] == both_totals(counts, widths, f + 1) - both_totals(counts, widths, f)
    }

    proof {
      total_in_eight(counts, e, 8)
      total_in_eight(widths, e, 8)
    }

    sums[e] = (sum_of_bytes(count_words[e]) << 32) | sum_of_bytes(width_words[e])
    prove sums[e]
      == broadword.bytes_total(count_words[e], 8) * (1 << 32)
        + broadword.bytes_total(width_words[e], 8)
  }

  sums
}

// Written out like this, it's one vector instruction.
inline fn sum_of_bytes(word: u64) -> u64 {
  claim result == broadword.bytes_total(word, 8)

  (word & 255)
    + ((word >> 8) & 255)
    + ((word >> 16) & 255)
    + ((word >> 24) & 255)
    + ((word >> 32) & 255)
    + ((word >> 40) & 255)
    + ((word >> 48) & 255)
    + (word >> 56)
}

inline fn running_totals(row: [u64; 8]) -> [u64; 8] {
  proved require every k in 0..8 { row[k] < 1 << 48 }
  claim never panics
  claim result[0] == row[0]
  claim every k in 1..8 { result[k] == result[k - 1] + row[k] }

  add_earlier(add_earlier(add_earlier(row, 1), 2), 4)
}

inline fn add_earlier(row: [u64; 8], distance: Int) -> [u64; 8] {
  proved require distance > 0 and every k in 0..8 { row[k] < 1 << 62 }
  claim never panics
  claim every k in 0..8 {
    result[k] == row[k] + if k >= distance { row[k - distance] } else { 0 }
  }

  var sums = [u64(0); 8]
  for k in 0..8 {
    sums[k] = row[k] + (if k >= distance { row[k - distance] } else { 0 })
  }

  sums
}

inline fn running_totals_16(row: [u32; 16]) -> [u32; 16] {
  proved require every k in 0..16 { row[k] <= 64 }
  claim never panics
  claim result[0] == row[0]
  claim every k in 1..16 { result[k] == result[k - 1] + row[k] }

  add_earlier_16(add_earlier_16(add_earlier_16(add_earlier_16(row, 1), 2), 4), 8)
}

inline fn add_earlier_16(row: [u32; 16], distance: Int) -> [u32; 16] {
  proved require distance > 0 and every k in 0..16 { row[k] < 1 << 31 }
  claim never panics
  claim every k in 0..16 {
    result[k] == row[k] + if k >= distance { row[k - distance] } else { 0 }
  }

  var sums = [u32(0); 16]
  for k in 0..16 {
    sums[k] = row[k] + (if k >= distance { row[k - distance] } else { 0 })
  }

  sums
}
