// Turns a block of 16 bits into its count of ones and its pattern number, and back.
//
// The number is the block's position among all blocks with that count, in order of value. Blocks
// are short enough for each direction to be one look in a table.

pub const size = 16

pub type Count = Int where 0 <= it <= size

pub data Code { count: Count, number: u16 }

const pattern_count = 1 << size

// Item k is the number of patterns that have k ones.
const choose: [Int; size + 1] = count_patterns()

// The bits that a pattern number needs, for each count.
const widths: [u8; size + 1] = widths_of_counts()

// Among all patterns, by count and then by value, those with k ones begin at starts[k].
const starts: [u16; size + 1] = starts_of_counts()

type Table = [u16; pattern_count]

// Each block's number, and every pattern in that order. A proof can't look through tables this
// large, so the build tries every block, and proofs rely on its verdict.
type Tables { numbers: Table, patterns: Table, are_right: Bool }
  claim if @are_right {
    every bits: u16 { is_coded_well(@numbers, @patterns, bits) }
  }

const tables: Tables = Tables.new()

// The same tables, as other modules' proofs see them.
pub spec fn width_of(count: Int) -> Int {
  opaque

  claim 0 <= result <= 14
  claim if count == 0 { result == 0 }

  if 0 <= count <= size { widths[count] } else { 0 }
}

pub spec fn number_of(bits: u16) -> u16 {
  opaque
  tables.numbers[bits]
}

pub proof fn number_fits(bits: u16) {
  claim number_of(bits) < 1 << width_of(bits.count_ones())
  claim if bits.count_ones() == 1 { number_of(bits) < size and bits == 1 << number_of(bits) }

  prove is_coded_well(tables.numbers, tables.patterns, bits)
}

pub inline fn number_width(count: u8) -> u8 {
  proved require count <= size
  claim result == width_of(count)

  widths[count]
}

// The same for an array of counts. Vector code wants a table of 16 bytes, which will do, since a
// count of 16 takes no bits, just like a count of 0.
pub inline fn number_widths<n>(counts: [u8; n]) -> [u8; n] {
  proved require every b in 0..n { counts[b] <= size }
  claim every b in 0..n { result[b] == width_of(counts[b]) }

  var found = [u8(0); n]
  for b in 0..n { found[b] = short_widths[counts[b] % size] }
  found
}

const short_widths: [u8; size] = first_widths()

pub inline fn encode(bits: u16) -> Code {
  claim is_code_of(result, bits)
  claim result.number < choose[result.count]
  claim decode(result) == bits

  prove is_coded_well(tables.numbers, tables.patterns, bits)
  Code { count: bits.count_ones(), number: tables.numbers[bits] }
}

pub spec fn is_code_of(code: Code, bits: u16) -> Bool {
  code.count == bits.count_ones() and code.number == number_of(bits)
}

pub inline fn decode(code: Code) -> u16 {
  proved require any bits: u16 { is_code_of(code, bits) }
  claim never panics
  claim every bits: u16 {
    if is_code_of(code, bits) { result == bits }
  }

  prove every bits: u16 {
    if is_code_of(code, bits) { is_coded_well(tables.numbers, tables.patterns, bits) }
  }

  tables.patterns[Int(starts[code.count]) + code.number]
}

// The same for a code from outside. Returns none if no block has it.
pub inline fn try_decode(code: Code) -> u16? {
  claim never panics
  claim every bits: u16 {
    if is_code_of(code, bits) { result == bits }
  } by {
    prove is_coded_well(tables.numbers, tables.patterns, bits)
  }

  if code.number >= choose[code.count] { return none }
  tables.patterns[Int(starts[code.count]) + code.number]
}

// The rest of this file makes the tables, when the package is built.

fn Tables.new() -> Tables {
  numbers = number_patterns()
  patterns = patterns_in_order(numbers)
  for bits in 0..pattern_count {
    // Every block so far has passed.
    invariant every earlier: u16 { earlier >= bits or is_coded_well(numbers, patterns, earlier) }

    if not is_coded_well(numbers, patterns, u16(bits)) {
      return Tables { numbers, patterns, are_right: false }
    }
  }

  Tables { numbers, patterns, are_right: true }
}

// A block's number is in range, and leads back to it. A lone one's number is its place.
fn is_coded_well(numbers: Table, patterns: Table, bits: u16) -> Bool {
  (count, number) = (bits.count_ones(), Int(numbers[bits]))
  place = Int(starts[count]) + number
  number < choose[count]
    and place < pattern_count
    and patterns[place] == bits
    and (count != 1 or (number < size and bits == 1 << number))
}

fn count_patterns() -> [Int; size + 1] {
  var found = [1; size + 1]
  for k in 1..=size { found[k] = found[k - 1] * (size + 1 - k) / k }
  found
}

fn widths_of_counts() -> [u8; size + 1] {
  var found = [u8(0); size + 1]
  for k in 0..=size { found[k] = u8(u64(choose[k] - 1).bit_width()) }
  found
}

fn first_widths() -> [u8; size] {
  var first = [u8(0); size]
  first.copy_from(widths[..size])
  first
}

fn starts_of_counts() -> [u16; size + 1] {
  var found = [u16(0); size + 1]
  for k in 0..=size { found[k] = u16(choose[..k].sum()) }
  found
}

fn number_patterns() -> Table {
  var seen = [u16(0); size + 1], found = [u16(0); pattern_count]
  for bits in 0..pattern_count {
    found[bits] = seen[bits.count_ones()]
    seen[bits.count_ones()] += 1
  }

  found
}

fn patterns_in_order(numbers: Table) -> Table {
  var ordered = [u16(0); pattern_count]
  for bits, number in numbers {
    // A block that was left out would fail the trial in `Tables.new`.
    if starts[bits.count_ones()].checked_add(number) is some(place) { ordered[place] = u16(bits) }
  }

  ordered
}
