// Turns a block of 64 bits into its count of ones and its pattern number, and back.
//
// The number is the block's position among all blocks with that count. The usual order, by value,
// has to be decoded one bit at a time, so this uses one that can be decoded by halves. Patterns are
// ordered by the count of their low half, then by their high half's number, and then by their low
// half's. That goes down to pieces of 16 bits, which are ordered by value and looked up in a table.

pub const size = 64
const piece_size = 16

pub type Count = Int where 0 <= it <= size

pub data Code { count: Count, number: Int }

// Sixteen bits of a block, with where they start in it and how many of its ones come before them.
pub data Piece { start: Int, ones_before: Int, bits: u16 }

// choose[n][k] is the number of n-bit patterns that have k ones.
const choose: [[Int; size + 1]; size + 1] = pascals_triangle()

// How the patterns with one count share their ones between their halves.
type Splits {
  // Item j is the number of the first pattern that has j or more ones in its low half.
  firsts: [Int; size / 2 + 2],
  // Item i is the low half's count in pattern i << shift, so a search of `firsts` can start there.
  guesses: [u8; 1 << guess_bits],
  shift: Shift,
}

type Shift = Int where 0 <= it < size

const guess_bits = 7

// These have an item for each count, in patterns of 64 and of 32 bits.
const splits_64: List<Splits> = List.filled_by(65, count => splits_of(32, count))
const splits_32: List<Splits> = List.filled_by(33, count => splits_of(16, count))

// Every piece, by count and then by value. Those with k ones begin at piece_starts[k].
const pieces: List<u16> = pieces_in_order()
const piece_starts: List<Int> = List.filled_by(piece_size + 1, k => choose[piece_size][..k].sum())
const piece_numbers: List<u16> = number_pieces()

// The bits that a pattern number needs, for each count.
const widths: List<u8> = choose[size].map(patterns => u8(u64(patterns - 1).bit_width()))
const first_widths: [u8; 32] = first_32(widths)

// Whether a block is all zeros or all ones, and so needs no decoding.
pub fn is_uniform(count: Count) -> Bool { count % size == 0 }

pub fn number_width(count: Count) -> u8 { widths[count] }

// The same for 32 counts at once. Vector code needs a short table, and half of it will do: k ones
// take as many bits as k zeros, and 32 take as many as 31.
pub inline fn number_widths(counts: [u8; 32]) -> [u8; 32] {
  var found = [u8(0); 32]
  for b in 0..32 {
    found[b] = first_widths[Int(min(min(counts[b], size -% counts[b]), 31))]
  }

  found
}

pub fn encode(bits: u64) -> Code {
  tested claim 0 <= result.number < choose[size][result.count]
  tested claim decode(result) == bits

  low = encode_32(u32.wrap(bits))
  high = encode_32(u32(bits >> 32))
  count = low.count + high.count
  first = splits_64[count].firsts[low.count]
  Code { count, number: first + high.number * choose[32][low.count] + low.number }
}

inline fn encode_32(bits: u32) -> Code {
  low = encode_16(u16.wrap(bits))
  high = encode_16(u16(bits >> 16))
  count = low.count + high.count
  first = splits_32[count].firsts[low.count]
  Code { count, number: first + high.number * choose[16][low.count] + low.number }
}

inline fn encode_16(bits: u16) -> Code {
  Code { count: bits.count_ones(), number: piece_numbers[bits] }
}

// Decodes just one piece of a block: the last whose start passes `is_reached`. That's given a
// position in the block, and the number of ones before that position.
pub inline fn Code.find_piece(self, is_reached: fn(Int, Int) -> Bool) -> Piece {
  (low_32, high_32) = @split(splits_64[@count], 32)
  is_high_32 = is_reached(32, low_32.count)
  half = if is_high_32 { high_32 } else { low_32 }
  start = 32 * Int(is_high_32)
  ones_before = low_32.count * Int(is_high_32)

  (low_16, high_16) = half.split(splits_32[half.count], 16)
  is_high_16 = is_reached(start + 16, ones_before + low_16.count)
  piece = if is_high_16 { high_16 } else { low_16 }
  Piece {
    start: start + 16 * Int(is_high_16),
    ones_before: ones_before + low_16.count * Int(is_high_16),
    bits: pieces[piece_starts[piece.count] + piece.number],
  }
}

pub inline fn Code.piece_at(self, position: Int) -> Piece {
  @find_piece((start, _) => start <= position)
}

// Returns the codes of a pattern's low and high halves.
inline fn Code.split(self, splits: Splits, half_size: Int) -> (Code, Code) {
  firsts = splits.firsts

  // The guess is seldom more than one too low, so one step without a branch usually ends the
  // search.
  var low_count = Int(splits.guesses[@number >> splits.shift])
  low_count += Int(firsts[low_count + 1] <= @number)
  while firsts[low_count + 1] <= @number { low_count += 1 }

  rest = @number - firsts[low_count]
  low_patterns = choose[half_size][low_count]
  high = Code { count: @count - low_count, number: Int(u64(rest) / u64(low_patterns)) }
  (Code { count: low_count, number: rest - high.number * low_patterns }, high)
}

// Queries never need a whole block, so only the claim on `encode` and the tests use this.
fn decode(code: Code) -> u64 {
  var bits = u64(0)
  for start in 0..size by piece_size { bits |= u64(code.piece_at(start).bits) << start }
  bits
}

// The rest of this file makes the tables, when the package is built.

fn pascals_triangle() -> [[Int; size + 1]; size + 1] {
  var rows = [[0; size + 1]; size + 1]
  for n in 0..=size {
    rows[n][0] = 1
    for k in 1..=n { rows[n][k] = rows[n - 1][k - 1] + rows[n - 1][k] }
  }

  rows
}

fn splits_of(half_size: Int, count: Count) -> Splits {
  var firsts = [0; size / 2 + 2]
  for j in 0..=size / 2 {
    patterns = if j <= count { choose[half_size][j] * choose[half_size][count - j] } else { 0 }
    firsts[j + 1] = firsts[j] + patterns
  }

  last = choose[2 * half_size][count] - 1
  shift = max(u64(last).bit_width() - guess_bits, 0)
  var guesses = [u8(0); 1 << guess_bits]
  for i in 0..=last >> shift {
    guesses[i] = u8(firsts[1..].count(first => first <= i << shift))
  }

  Splits { firsts, guesses, shift }
}

fn first_32(bytes: [u8]) -> [u8; 32] {
  var first = [u8(0); 32]
  first.copy_from(bytes[..32])
  first
}

fn number_pieces() -> List<u16> {
  var seen = [u16(0); piece_size + 1], numbers = List<u16>()
  for bits in 0..1 << piece_size {
    numbers.push(seen[bits.count_ones()])
    seen[bits.count_ones()] += 1
  }

  numbers
}

fn pieces_in_order() -> List<u16> {
  var ordered = List.filled(1 << piece_size, u16(0))
  for bits, number in piece_numbers {
    ordered[piece_starts[bits.count_ones()] + number] = u16(bits)
  }

  ordered
}
