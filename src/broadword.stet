// Rank and select within one plain word, without branches.

pub type Position = Int where 0 <= it < 64

const each_byte: u64 = 0x0101_0101_0101_0101
const top_of_each_byte: u64 = 0x8080_8080_8080_8080

// Item 8 * byte + n is the position of that byte's one that has n ones before it.
const positions_in_byte: List<u8> = List.filled_by(256 * 8, i => u8(slow_select(u8(i / 8), i % 8)))

// Returns the number of ones before a position.
pub inline fn rank(word: u64, position: Position) -> Int {
  (word & ((u64(1) << position) - 1)).count_ones()
}

// Returns the position of the one that has n ones before it. There has to be one.
pub inline fn select(word: u64, n: Position) -> Int {
  pairs = word - ((word >> 1) & 0x5555_5555_5555_5555)
  nibbles = (pairs & 0x3333_3333_3333_3333) + ((pairs >> 2) & 0x3333_3333_3333_3333)
  bytes = (nibbles + (nibbles >> 4)) & 0x0f0f_0f0f_0f0f_0f0f

  found = find_byte(bytes, n)
  found.start + select_in_byte(u8.wrap(word >> found.start), n - found.before)
}

// The same for 16 bits.
pub inline fn select_in_block(bits: u16, n: Int) -> Int {
  low = u8.wrap(bits).count_ones()
  is_high = Int(n >= low)
  8 * is_high + select_in_byte(u8.wrap(bits >> (8 * is_high)), n - low * is_high)
}

inline fn select_in_byte(byte: u8, n: Int) -> Int { positions_in_byte[8 * Int(byte) + n] }

// The bit at which a byte starts in its word, and the sum of the bytes before it.
pub data Byte { start: Position, before: Int }

// Returns the first byte of `counts` that takes their running total past n. There has to be one,
// and they may add up to 128 at most.
pub inline fn find_byte(counts: u64, n: Int) -> Byte {
  require 0 <= n < 128

  // Each byte of `totals` is the sum up to its own end. Subtracting it from 128 + n leaves the top
  // bit set just in the bytes that come before the answer.
  totals = counts *% each_byte
  passed = (((u64(n) * each_byte) | top_of_each_byte) -% totals) & top_of_each_byte
  start = 8 * passed.count_ones()
  Byte { start, before: u8.wrap((totals <<% 8) >> start) }
}

// Returns the sum of the bytes before the one at bit `start`, which has to be under 256.
pub inline fn sum_before(bytes: u64, start: Position) -> Int {
  u8.wrap((bytes *% (each_byte <<% 8)) >> start)
}

// Returns a word in which every bit is `bit`.
pub inline fn filled(bit: Bool) -> u64 { 0 -% u64(Int(bit)) }

// Returns a word that has a one wherever this word's bit equals `bit`.
pub inline fn matches(word: u64, bit: Bool) -> u64 {
  if bit { word } else { ~word }
}

fn slow_select(byte: u8, n: Int) -> Int {
  var rest = byte
  for _ in 0..n { rest &= rest -% 1 }
  rest.trailing_zeros()
}
