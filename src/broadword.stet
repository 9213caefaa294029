// Rank and select within one plain word, without branches.

part proofs/broadword

pub type Position = Int where 0 <= it < 64

const each_byte: u64 = 0x0101_0101_0101_0101
const top_of_each_byte: u64 = 0x8080_8080_8080_8080

// Item k masks the first k + 1 bytes of a word, or the first k + 1 bits of a block.
const first_bytes: [u64; 8] = mask_first_bytes()
const first_bits: [u16; 16] = mask_first_bits()

// Item 8 * byte + n is the position of that byte's one that has n ones before it.
const positions_in_byte: [u8; 256 * 8] = select_in_every_byte()

// The number of ones among a word's first `count` bits, by a plain scan.
pub spec fn ones_below(word: u64, count: Int) -> Int {
  decreases count
  claim 0 <= result <= max(count, 0)

  if count <= 0 { 0 } else { ones_below(word, count - 1) + Int(has_bit(word, count - 1)) }
}

// Returns the number of ones before a position.
pub inline fn rank(word: u64, position: Position) -> Int {
  claim result == ones_below(word, position)

  proof masked_count(word, position)
  (word & ((u64(1) << position) - 1)).count_ones()
}

// Returns the position of the one that has n ones before it. There has to be one.
pub inline fn select(word: u64, n: Int) -> Int {
  proved require 0 <= n < word.count_ones()
  claim never panics
  claim has_bit(word, result) and ones_below(word, result) == n

  proof byte_masks_count(word)
  var passed = u32(0)
  for k in 0..8 {
    invariant every j in 0..32 {
      has_bit32(passed, j) == (j < k and ones_below(word, 8 * j + 8) <= n)
    }

    passed |= if (word & first_bytes[k]).count_ones() <= n { u32(1) << k } else { 0 }
  }

  proof leading_run(passed)
  start = 8 * passed.count_ones()
  proof select_in_byte(word, start, n)
  start + positions_in_byte[8 * Int(u8.wrap(word >> start)) + n - rank(word, start)]
}

// The same for 16 bits.
pub inline fn select_in_block(bits: u16, n: u16) -> Int {
  proved require n < bits.count_ones()
  claim never panics
  claim 0 <= result < 16 and has_bit(bits, result) and ones_below(bits, result) == n

  proof bit_masks_count(bits)
  var passed = u32(0)
  for k in 0..16 {
    invariant every j in 0..32 {
      has_bit32(passed, j) == (j < k and ones_below(bits, j + 1) <= n)
    }

    passed |= if u16((bits & first_bits[k]).count_ones()) <= n { u32(1) << k } else { 0 }
  }

  proof leading_run(passed)
  spec found = passed.count_ones()
  prove found < 16 and ones_below(bits, found) <= n < ones_below(bits, found + 1)
  passed.count_ones()
}

// The sum of a word's first `count` bytes.
pub spec fn bytes_total(word: u64, count: Int) -> Int {
  opaque

  claim 0 <= result <= 8 * 255

  (if count > 0 { Int(word & 255) } else { 0 })
    + (if count > 1 { Int((word >> 8) & 255) } else { 0 })
    + (if count > 2 { Int((word >> 16) & 255) } else { 0 })
    + (if count > 3 { Int((word >> 24) & 255) } else { 0 })
    + (if count > 4 { Int((word >> 32) & 255) } else { 0 })
    + (if count > 5 { Int((word >> 40) & 255) } else { 0 })
    + (if count > 6 { Int((word >> 48) & 255) } else { 0 })
    + (if count > 7 { Int(word >> 56) } else { 0 })
}

// The bit at which a byte starts in its word, and the sum of the bytes before it.
pub data Byte { start: Position, before: Int }

// Returns the first byte of `counts` that takes their running total past n. There has to be one,
// and they may add up to 128 at most.
pub inline fn find_byte(counts: u64, n: Int) -> Byte {
  require 0 <= n < 128
  proved require n < bytes_total(counts, 8) <= 128
  claim never panics
  claim result.start % 8 == 0 and result.before == bytes_total(counts, result.start / 8)
  claim result.before <= n < bytes_total(counts, result.start / 8 + 1)

  // Each byte of `totals` is the sum up to its own end. Subtracting it from 128 + n leaves the top
  // bit set just in the bytes that come before the answer.
  totals = counts *% each_byte
  proof {
    product_has_totals(counts)
    passed_bytes(totals, n)
  }

  passed = (((u64(n) * each_byte) | top_of_each_byte) - totals) & top_of_each_byte
  start = 8 * passed.count_ones()
  Byte { start, before: u8.wrap((totals <<% 8) >> start) }
}

// Returns the sum of the bytes before the one at bit `start`, which has to be under 256.
pub inline fn sum_before(bytes: u64, start: Position) -> Int {
  proved require start % 8 == 0 and bytes_total(bytes, 8) < 256
  claim result == bytes_total(bytes, start / 8)

  u8.wrap((bytes *% (each_byte <<% 8)) >> start)
}

// Returns the sum of a word's bytes. Written out like this, it's one vector instruction.
pub inline fn sum_of_bytes(word: u64) -> u64 {
  claim result == bytes_total(word, 8)

  (word & 255)
    + ((word >> 8) & 255)
    + ((word >> 16) & 255)
    + ((word >> 24) & 255)
    + ((word >> 32) & 255)
    + ((word >> 40) & 255)
    + ((word >> 48) & 255)
    + (word >> 56)
}

// Returns a word in which every bit is `bit`.
pub inline fn filled(bit: Bool) -> u64 { 0 -% u64(Int(bit)) }

// Returns a word that has a one wherever this word's bit equals `bit`.
pub inline fn matches(word: u64, bit: Bool) -> u64 {
  if bit { word } else { ~word }
}

// The rest of this file makes the tables, when the package is built.

fn mask_first_bytes() -> [u64; 8] {
  var found = [u64(0); 8]
  for k in 0..8 { found[k] = u64.max_value() >> (56 - 8 * k) }
  found
}

fn mask_first_bits() -> [u16; 16] {
  var found = [u16(0); 16]
  for k in 0..16 { found[k] = u16.max_value() >> (15 - k) }
  found
}

fn slow_select(byte: u8, n: Int) -> Int {
  var rest = byte
  for _ in 0..n { rest &= rest -% 1 }
  rest.trailing_zeros()
}

fn select_in_every_byte() -> [u8; 256 * 8] {
  var found = [u8(0); 256 * 8]
  for i in 0..256 * 8 { found[i] = u8(slow_select(u8(i / 8), i % 8)) }
  found
}
