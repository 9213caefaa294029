// Lemmas that tie the tricks on words to a plain scan.

part of broadword

proof fn one_more_bit(word: u64, count: Int) {
  require 0 <= count < 64
  claim (word & (u64.max_value() >> (63 - count))).count_ones()
    == (word & ((u64(1) << count) - 1)).count_ones() + Int(has_bit(word, count))
}

proof fn masked_count(word: u64, count: Int) {
  require 0 <= count < 64
  decreases count
  claim (word & ((u64(1) << count) - 1)).count_ones() == ones_below(word, count)
  claim (word & (u64.max_value() >> (63 - count))).count_ones() == ones_below(word, count + 1)

  if count > 0 {
    masked_count(word, count - 1)
    prove (u64(1) << count) - 1 == u64.max_value() >> (63 - (count - 1)) by bits
  }

  one_more_bit(word, count)
}

pub proof fn word_count(word: u64) { claim word.count_ones() == ones_below(word, 64) }

// A search compares some rising totals with a limit, and gets a mask of those that passed. They
// all come first, so counting them finds the first that didn't.
pub proof fn leading_run(mask: u32) {
  require every k in 1..32 {
    if has_bit32(mask, k) { has_bit32(mask, k - 1) }
  }

  claim every k in 0..32 { has_bit32(mask, k) == (k < mask.count_ones()) } by bits
}

proof fn byte_masks_count(word: u64) {
  claim every k in 0..8 {
    (word & first_bytes[k]).count_ones() == ones_below(word, 8 * k + 8)
  }

  claim every k in 0..8 { ones_below(word, 8 * k) <= ones_below(word, 8 * k + 8) }

  claim word.count_ones() == ones_below(word, 64)
}

proof fn bit_masks_count(bits: u16) {
  claim every k in 0..16 {
    (bits & first_bits[k]).count_ones() == ones_below(bits, k + 1)
  }

  claim bits.count_ones() == ones_below(bits, 16)
}

proof fn byte_table_is_right(byte: u8, n: Int) {
  require 0 <= n < byte.count_ones()

  spec place = Int(positions_in_byte[8 * Int(byte) + n])
  claim place < 8
    and has_bit(byte, place)
    and (u64(byte) & ((u64(1) << place) - 1)).count_ones() == n by bits
}

proof fn ones_in_byte(word: u64, start: Int, count: Int) {
  require 0 <= start <= 56, 0 <= count <= 8
  decreases count

  spec byte = u8.wrap(word >> start)
  claim ones_below(word, start + count) == ones_below(word, start) + ones_below(byte, count)
  claim if count < 8 { has_bit(word, start + count) == has_bit(byte, count) } by bits

  if count > 0 { ones_in_byte(word, start, count - 1) }
}

proof fn select_in_byte(word: u64, start: Int, n: Int) {
  require 0 <= start <= 56, ones_below(word, start) <= n < ones_below(word, start + 8)

  spec byte = u8.wrap(word >> start)
  spec rest = n - ones_below(word, start)
  claim rest < 8
  claim has_bit(word, start + positions_in_byte[8 * Int(byte) + rest])
  claim ones_below(word, start + positions_in_byte[8 * Int(byte) + rest]) == n

  ones_in_byte(word, start, 8)
  masked_count(byte, 8)
  byte_table_is_right(byte, rest)
  spec place = Int(positions_in_byte[8 * Int(byte) + rest])
  masked_count(byte, place)
  ones_in_byte(word, start, place)
}

// Multiplying by `each_byte` gives the bytes' running totals, since none of them carries.
proof fn product_has_totals(word: u64) {
  require bytes_total(word, 8) < 256
  claim every k in 0..8 { byte_of(word *% each_byte, k) == bytes_total(word, k + 1) }

  spec totals = word *% each_byte
  prove u8.wrap(totals) == bytes_total(word, 1)
  prove u8.wrap(totals >> 8) == bytes_total(word, 2)
  prove u8.wrap(totals >> 16) == bytes_total(word, 3)
  prove u8.wrap(totals >> 24) == bytes_total(word, 4)
  prove u8.wrap(totals >> 32) == bytes_total(word, 5)
  prove u8.wrap(totals >> 40) == bytes_total(word, 6)
  prove u8.wrap(totals >> 48) == bytes_total(word, 7)
  top_byte_has_total(word)
}

proof fn passed_bytes(totals: u64, n: Int) {
  require 0 <= n < 128, n < byte_of(totals, 7)
  require every k in 0..8 { byte_of(totals, k) <= 128 }
  require every k in 1..8 { byte_of(totals, k - 1) <= byte_of(totals, k) }

  spec limits = (u64(n) *% each_byte) | top_of_each_byte
  spec passed = (limits -% totals) & top_of_each_byte
  spec found = passed.count_ones()
  claim totals <= limits by bits
  claim found < 8 and u8.wrap((totals <<% 8) >> (8 * found)) <= n < byte_of(totals, found)
  claim u8.wrap((totals <<% 8) >> (8 * found))
    == if found == 0 { 0 } else { byte_of(totals, found - 1) }

  prove every k in 0..8 { has_bit(passed, 8 * k + 7) == (byte_of(totals, k) <= n) } by bits
  leading_bytes(passed)
  prove found < 8
  prove every k in 0..8 {
    u8.wrap((totals <<% 8) >> (8 * k)) == if k == 0 { 0 } else { byte_of(totals, k - 1) }
  } by bits
}

proof fn leading_bytes(mask: u64) {
  require mask & ~top_of_each_byte == 0
  require every k in 1..8 {
    if has_bit(mask, 8 * k + 7) { has_bit(mask, 8 * (k - 1) + 7) }
  }

  claim every k in 0..8 { has_bit(mask, 8 * k + 7) == (k < mask.count_ones()) } by bits
}

// The whole product has the running totals in its low word, and what's left of them in its high.
proof fn top_byte_has_total(word: u64) {
  require bytes_total(word, 8) < 256
  claim u8.wrap((word *% each_byte) >> 56) == bytes_total(word, 8)

  spec all = bytes_total(word, 8)
  spec low = bytes_total(word, 1)
    + (bytes_total(word, 2) << 8)
    + (bytes_total(word, 3) << 16)
    + (bytes_total(word, 4) << 24)
    + (bytes_total(word, 5) << 32)
    + (bytes_total(word, 6) << 40)
    + (bytes_total(word, 7) << 48)
  spec high = all * 0x01_0101_0101_0101 - low
  prove 0 <= low < 1 << 56
  prove Int(word) * Int(each_byte) == low + (all << 56) + high * (1 << 64)
  prove Int(word *% each_byte) == low + (all << 56)
}
