// Turns a stretch's words into its bytes.

part of stretch

// Appends the first `length` bits of `words` to `out`, in the form that `plan` chooses.
pub inline fn write(words: Words, length: Length, edit out: Pile<u8>) -> Form {
  spec before = old out.items
  proved require is_zeros_from(words, length)
  claim never panics
  claim before.is_prefix_of(out.items)
  claim is_written(out.items[before.size..], result, words, length)

  Plan { form, byte_count } = plan(words, length)
  if form.is_listed() {
    write_list(words, form.is_flipped(), form.parts(), edit out)
  } else if form.is_coded() {
    packed = pack(words, form.is_flipped(), form.parts())
    proof stays_stored(packed, packed[..byte_count], form, words)
    proof end_stays_clear(packed, packed[..byte_count], form, words)
    out.extend(packed[..byte_count])
  } else {
    bytes = to_bytes(words, false)
    out.extend(bytes[..byte_count])
  }

  form
}

inline fn write_list(words: Words, is_flipped: Bool, listed: Listed, edit out: Pile<u8>) {
  spec bit = not is_flipped
  spec before = old out.items
  proved require listed == count_to(words, bit, size)
  proved require every b in 0..blocks { block_count(words, bit, b) <= 1 }
  claim never panics
  claim out.items.size == before.size + 2 * listed
  claim before.is_prefix_of(out.items) and is_list(out.items[before.size..], words, bit, listed)

  stored = to_bytes(words, is_flipped)
  var rest = masks.bitmask_x64(b => stored.load_le16(2 * b) != 0)
  spec var done = 0
  spec var list: [u8] = []
  for _k in 0..listed {
    invariant 0 <= done <= blocks and count_to(words, bit, 16 * done) == _k

    // What's been written lists the rare bits of the blocks that are done.
    invariant out.items == before + list and list.size == 2 * _k and is_list(list, words, bit, _k)

    index = masks.first_set_bit(rest)
    proof next_listed_block(words, bit, rest, done, index)
    item = u16(index * block.size) + block.encode(stored.load_le16(2 * index)).number
    proof list_grows(list, words, bit, _k, item)
    out.extend(item.le_bytes())
    rest = masks.clear_first_set_bit(rest)
    spec list = list + [u8.wrap(item), u8.wrap(item >> 8)]
    spec done = index + 1
  }
}

// Planes and numbers, with room to store a whole word at their end.
type Packed = [u8; plain_bytes + 8]

// Returns a stretch's counts and numbers.
inline fn pack(words: Words, is_flipped: Bool, planes: Planes) -> Packed {
  spec bit = not is_flipped
  spec end = blocks * planes + widths_to(words, bit, blocks)
  proved require end <= size
  claim never panics
  claim is_packed(result, words, bit, planes, end) and is_filled_out(result, end)

  stored = to_bytes(words, is_flipped)
  counts = count_blocks(words, is_flipped)
  widths = block.number_widths(counts)
  var packed = [u8(0); plain_bytes + 8]
  for p in 0..max_planes {
    invariant is_packed(packed, words, bit, planes, blocks * min(p, planes))

    spec before = packed
    plane = masks.bitmask_x64(b => counts[b] & (u8(1) << p) != 0)
    store_word(edit packed, p * plane_bytes, plane)
    proof plane_is_stored(before, packed, plane, words, bit, planes, p)
  }

  // Four numbers have at most 56 bits, so they fit in a word with what's left of the last byte.
  var at = 8 * planes * plane_bytes, rest = u64(0)
  for w in 0..word_count {
    invariant at == blocks * planes + widths_to(words, bit, 4 * w)
    invariant is_packed(packed, words, bit, planes, at)
    invariant is_filled_out(packed, at)
    invariant is_buffer(rest, words, bit, planes, at / 8 * 8, at % 8)

    var width = at % 8
    for b in 4 * w..4 * w + 4 {
      invariant 0 <= width <= 7 + 14 * (b - 4 * w)
      invariant at / 8 * 8 + width == blocks * planes + widths_to(words, bit, b)
      invariant is_buffer(rest, words, bit, planes, at / 8 * 8, width)

      proof buffer_takes_number(rest, words, bit, planes, at / 8 * 8, width, b)
      rest |= u64(block.encode(stored.load_le16(2 * b)).number) << width
      width += widths[b]
    }

    spec before = packed
    proof widths_grow(words, bit, 4 * w, blocks)
    store_word(edit packed, at / 8, rest)
    proof buffer_is_stored(before, packed, rest, words, bit, planes, at / 8, width)
    proof buffer_fills_out(before, packed, rest, words, bit, planes, at / 8, width)
    rest >>= width / 8 * 8
    at = at / 8 * 8 + width
  }

  packed
}

inline fn store_word(edit packed: Packed, at: Int, word: u64) {
  proved require 0 <= at <= plain_bytes
  claim never panics
  claim has_stored(old packed, packed, at, word)

  packed.store_le64(at, word)
}
