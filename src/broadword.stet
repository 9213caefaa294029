// Rank and select within one plain word, without branches.

pub type Position = Int where 0 <= it < 64

const each_byte: u64 = 0x0101_0101_0101_0101
const top_of_each_byte: u64 = 0x8080_8080_8080_8080

// Item 8 * byte + n is the position of that byte's one that has n ones before it.
const positions_in_byte: List<u8> = List.filled_by(256 * 8, i => u8(slow_select(u8(i / 8), i % 8)))

// Returns the number of ones before a position.
pub inline fn rank(word: u64, position: Position) -> Int {
  (word & ((u64(1) << position) - 1)).count_ones()
}

// Returns the position of the one that has n ones before it. There has to be one.
pub inline fn select(word: u64, n: Position) -> Int {
  pairs = word - ((word >> 1) & 0x5555_5555_5555_5555)
  nibbles = (pairs & 0x3333_3333_3333_3333) + ((pairs >> 2) & 0x3333_3333_3333_3333)
  bytes = (nibbles + (nibbles >> 4)) & 0x0f0f_0f0f_0f0f_0f0f

  // Each byte of `totals` counts the ones up to its own end. Subtracting it from 128 + n leaves the
  // top bit set just in the bytes that come before the answer.
  totals = bytes *% each_byte
  passed = (((u64(n) * each_byte) | top_of_each_byte) - totals) & top_of_each_byte
  start = 8 * passed.count_ones()
  in_byte = n - u8.wrap((totals <<% 8) >> start)
  start + positions_in_byte[8 * Int(u8.wrap(word >> start)) + in_byte]
}

// Returns a word that has a one wherever this word's bit equals `bit`.
pub inline fn matches(word: u64, bit: Bool) -> u64 {
  if bit { word } else { ~word }
}

fn slow_select(byte: u8, n: Int) -> Int {
  var rest = byte
  for _ in 0..n { rest &= rest -% 1 }
  rest.trailing_zeros()
}
