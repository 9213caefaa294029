// Turns a block of 64 bits into its count of ones and its pattern number, and back.
//
// The number is the block's position among all blocks with that count. The usual order, by value,
// has to be decoded one bit at a time, so this uses one that can be decoded by halves. Patterns are
// ordered by the count of their low half, then by their high half's number, and then by their low
// half's. That goes down to pieces of 16 bits, which are ordered by value and looked up in a table.

pub const size = 64
const piece_size = 16

pub type Count = Int where 0 <= it <= size

pub data Code { count: Count, number: Int }

// Sixteen bits of a block, with where they start in it and how many of its ones come before them.
pub data Piece { start: Int, ones_before: Int, bits: u16 }

// choose[n][k] is the number of n-bit patterns that have k ones.
const choose: [[Int; size + 1]; size + 1] = pascals_triangle()

// firsts_64[k][j] is the number of the first 64-bit pattern that has k ones, j of them in its low
// half. firsts_32 is the same for 32 bits.
const firsts_64: [[Int; 33]; 65] = first_numbers<33, 65>()
const firsts_32: [[Int; 17]; 33] = first_numbers<17, 33>()

// Every piece, by count and then by value. Those with k ones begin at piece_starts[k].
const pieces: List<u16> = pieces_in_order()
const piece_starts: List<Int> = List.filled_by(piece_size + 1, k => choose[piece_size][..k].sum())
const piece_numbers: List<u16> = number_pieces()

// The bits that a pattern number needs, for each count.
const widths: List<u8> = choose[size].map(patterns => u8(u64(patterns - 1).bit_width()))
const first_widths: [u8; 32] = first_32(widths)

pub fn number_width(count: Count) -> u8 { widths[count] }

// The same for 32 counts at once. Vector code needs a short table, and half of it will do: k ones
// take as many bits as k zeros, and 32 take as many as 31.
pub inline fn number_widths(counts: [u8; 32]) -> [u8; 32] {
  var found = [u8(0); 32]
  for b in 0..32 {
    found[b] = first_widths[Int(min(min(counts[b], size -% counts[b]), 31))]
  }

  found
}

pub fn encode(bits: u64) -> Code {
  tested claim 0 <= result.number < choose[size][result.count]
  tested claim decode(result) == bits

  low = encode_32(u32.wrap(bits))
  high = encode_32(u32(bits >> 32))
  count = low.count + high.count
  first = firsts_64[count][low.count]
  Code { count, number: first + high.number * choose[32][low.count] + low.number }
}

inline fn encode_32(bits: u32) -> Code {
  low = encode_16(u16.wrap(bits))
  high = encode_16(u16(bits >> 16))
  count = low.count + high.count
  first = firsts_32[count][low.count]
  Code { count, number: first + high.number * choose[16][low.count] + low.number }
}

inline fn encode_16(bits: u16) -> Code {
  Code { count: bits.count_ones(), number: piece_numbers[bits] }
}

// Decodes just one piece of a block: the last whose start passes `is_reached`. That's given a
// position in the block, and the number of ones before that position.
pub inline fn Code.find_piece(self, is_reached: fn(Int, Int) -> Bool) -> Piece {
  (low_32, high_32) = @split(firsts_64[@count], 32)
  is_high_32 = is_reached(32, low_32.count)
  half = if is_high_32 { high_32 } else { low_32 }
  start = 32 * Int(is_high_32)
  ones_before = low_32.count * Int(is_high_32)

  (low_16, high_16) = half.split(firsts_32[half.count], 16)
  is_high_16 = is_reached(start + 16, ones_before + low_16.count)
  piece = if is_high_16 { high_16 } else { low_16 }
  Piece {
    start: start + 16 * Int(is_high_16),
    ones_before: ones_before + low_16.count * Int(is_high_16),
    bits: pieces[piece_starts[piece.count] + piece.number],
  }
}

pub inline fn Code.piece_at(self, position: Int) -> Piece {
  @find_piece((start, _) => start <= position)
}

// Returns the codes of a pattern's low and high halves.
inline fn Code.split<n>(self, firsts: [Int; n], half_size: Int) -> (Code, Code) {
  var low_count = 0
  for j in 1..n { low_count += Int(firsts[j] <= @number) }

  rest = @number - firsts[low_count]
  low_patterns = choose[half_size][low_count]
  low = Code { count: low_count, number: rest % low_patterns }
  (low, Code { count: @count - low_count, number: rest / low_patterns })
}

// Queries never need a whole block, so only the claim on `encode` and the tests use this.
fn decode(code: Code) -> u64 {
  var bits = u64(0)
  for start in 0..size by piece_size { bits |= u64(code.piece_at(start).bits) << start }
  bits
}

// The rest of this file makes the tables, when the package is built.

fn pascals_triangle() -> [[Int; size + 1]; size + 1] {
  var rows = [[0; size + 1]; size + 1]
  for n in 0..=size {
    rows[n][0] = 1
    for k in 1..=n { rows[n][k] = rows[n - 1][k - 1] + rows[n - 1][k] }
  }

  rows
}

fn first_numbers<low_counts, counts>() -> [[Int; low_counts]; counts] {
  half_patterns = choose[low_counts - 1]
  var rows = [[0; low_counts]; counts]
  for count in 0..counts {
    for j in 0..low_counts - 1 {
      patterns = if j <= count { half_patterns[j] * half_patterns[count - j] } else { 0 }
      rows[count][j + 1] = rows[count][j] + patterns
    }
  }

  rows
}

fn first_32(bytes: [u8]) -> [u8; 32] {
  var first = [u8(0); 32]
  first.copy_from(bytes[..32])
  first
}

fn number_pieces() -> List<u16> {
  var seen = [u16(0); piece_size + 1], numbers = List<u16>()
  for bits in 0..1 << piece_size {
    numbers.push(seen[bits.count_ones()])
    seen[bits.count_ones()] += 1
  }

  numbers
}

fn pieces_in_order() -> List<u16> {
  var ordered = List.filled(1 << piece_size, u16(0))
  for bits, number in piece_numbers {
    ordered[piece_starts[bits.count_ones()] + number] = u16(bits)
  }

  ordered
}
