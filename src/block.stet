// Turns a block of 16 bits into its count of ones and its pattern number, and back.
//
// The number is the block's position among all blocks with that count, in order of value. Blocks
// are short enough for each direction to be one look in a table.

pub const size = 16

pub type Count = Int where 0 <= it <= size

pub data Code { count: Count, number: u16 }

const pattern_count = 1 << size

// Item k is the number of patterns that have k ones.
const choose: [Int; size + 1] = row_of_pascals_triangle()

// The bits that a pattern number needs, for each count.
const widths: [u8; size + 1] = widths_of_counts()

// Every pattern, by count and then by value. Those with k ones begin at starts[k].
const patterns: [u16; pattern_count] = patterns_in_order()
const starts: [u16; size + 1] = starts_of_counts()
const numbers: [u16; pattern_count] = number_patterns()

pub inline fn number_width(count: u8) -> u8 { widths[count] }

// The same for a row of counts. Vector code wants a table of 16 bytes, which will do, since a count
// of 16 takes no bits, just like a count of 0.
pub inline fn number_widths<n>(counts: [u8; n]) -> [u8; n] {
  var found = [u8(0); n]
  for b in 0..n { found[b] = short_widths[counts[b] % size] }
  found
}

const short_widths: [u8; size] = first_widths()

pub inline fn encode(bits: u16) -> Code {
  tested claim result.number < choose[result.count]
  tested claim decode(result) == bits

  Code { count: bits.count_ones(), number: numbers[bits] }
}

pub inline fn decode(code: Code) -> u16 { patterns[Int(starts[code.count]) + code.number] }

// The rest of this file makes the tables, when the package is built.

fn row_of_pascals_triangle() -> [Int; size + 1] {
  var row = [1; size + 1]
  for k in 1..=size { row[k] = row[k - 1] * (size + 1 - k) / k }
  row
}

fn widths_of_counts() -> [u8; size + 1] {
  var found = [u8(0); size + 1]
  for k in 0..=size { found[k] = u8(u64(choose[k] - 1).bit_width()) }
  found
}

fn first_widths() -> [u8; size] {
  var first = [u8(0); size]
  first.copy_from(widths[..size])
  first
}

fn starts_of_counts() -> [u16; size + 1] {
  var found = [u16(0); size + 1]
  for k in 0..=size { found[k] = u16(choose[..k].sum()) }
  found
}

fn number_patterns() -> [u16; pattern_count] {
  var seen = [u16(0); size + 1], found = [u16(0); pattern_count]
  for bits in 0..pattern_count {
    found[bits] = seen[bits.count_ones()]
    seen[bits.count_ones()] += 1
  }

  found
}

fn patterns_in_order() -> [u16; pattern_count] {
  var ordered = [u16(0); pattern_count]
  for bits, number in numbers { ordered[starts[bits.count_ones()] + number] = u16(bits) }
  ordered
}
