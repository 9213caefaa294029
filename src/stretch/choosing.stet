// Chooses the form in which a stretch takes the fewest bytes.

part of stretch

// How a stretch is to be stored, and the number of bytes that it will take.
pub data Plan { form: Form, byte_count: Size }

// Chooses a form for the first `length` bits of `words`.
pub inline fn plan(words: Words, length: Length) -> Plan {
  claim never panics
  claim if result.form.is_coded() {
    can_code(result.form, words)
      and result.byte_count == bytes_in(result.form, words)
      and 8 * result.byte_count < length
  } else {
    result.byte_count == (length + 7) / 8
  }

  claim is_fewest(result.byte_count, words)
  claim is_preferred(result.form, words)

  ones = count_ones(words)
  is_flipped = ones > size / 2
  counts = count_blocks(words, is_flipped)
  var all_counts = u8(0), number_bits = 0
  for b in 0..blocks {
    invariant all_counts < 32 and every c in 0..b { counts[c] <= all_counts }
    invariant every p in 0..=max_planes {
      all_counts <= low_bits[p] or any c in 0..b { counts[c] > low_bits[p] }
    }

    all_counts |= counts[b]
  }

  proof counts_add_up(words, size)
  listed = matching(not is_flipped, size, ones)
  if all_counts <= 1 and listed <= max_listed {
    proof list_is_fewest(words, not is_flipped, min(2 * listed, (length + 7) / 8))
    return or_plain(Plan { form: Form.listed(is_flipped, listed), byte_count: 2 * listed }, length)
  }

  widths = block.number_widths(counts)
  for b in 0..blocks {
    invariant number_bits == widths_to(words, not is_flipped, b)

    number_bits += widths[b]
  }

  planes = u64(all_counts).bit_width()
  byte_count = planes * plane_bytes + (number_bits + 7) / 8
  proof planes_are_fewest(words, not is_flipped, planes, min(byte_count, (length + 7) / 8))
  or_plain(Plan { form: Form.with_planes(is_flipped, planes), byte_count }, length)
}

// A stretch is coded only if that saves a byte.
inline fn or_plain(coded: Plan, length: Length) -> Plan {
  byte_count = (length + 7) / 8
  if coded.byte_count < byte_count { coded } else { Plan { form: plain_form, byte_count } }
}
