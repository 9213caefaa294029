// Turns a saved stretch back into its words. Unlike a query, this can't trust the bytes.

part of stretch

// A stretch's blocks, before they're flipped back.
type Blocks = [u8; plain_bytes]

// Undoes `write`, for the stretch at the front of some bytes. For any bytes that `write` wouldn't
// have written, it returns none or words that mean nothing, so write those again and compare.
pub simd fn expand(bytes: [u8], form: Form, length: Length) -> Words? {
  claim never panics
  claim terminates
  claim if result is some(found) { is_zeros_from(found, length) }
  claim every original: Words {
    if begins_with(bytes, form, original, length) { result == original }
  }

  // A short plain stretch has to be followed by zeros.
  own = bytes.first_items((length + 7) / 8)
  var padded = [u8(0); padding]
  padded[..own.size].copy_from(own)

  prove every original: Words {
    if begins_with(bytes, form, original, length) { is_stored(padded, form, original) }
  } by {
    padding_keeps_stretch(bytes, padded, form, original, length)
  }

  words = try expand_whole(padded, form)
  for position in length..size {
    if (words[position / 64] >> (position % 64)) & 1 == 1 { return none }
  }

  words
}

inline fn expand_whole(bytes: [u8], form: Form) -> Words? {
  require bytes.size == padding
  claim never panics
  claim every original: Words {
    if is_stored(bytes, form, original) { result == original }
  }

  if not form.is_coded() { return from_bytes(bytes, false) }
  stored = if form.is_listed() {
    try expand_list(bytes, try Listed.of(form.parts()), proof_only(form.rare_bit()))
  } else {
    try unpack(bytes, try Planes.of(form.parts()), proof_only(form.rare_bit()))
  }

  from_bytes(stored, form.is_flipped())
}

inline fn from_bytes(bytes: [u8], is_flipped: Bool) -> Words {
  require bytes.size >= plain_bytes
  claim never panics
  claim every original: Words {
    if marks(bytes, original, not is_flipped) { result == original }
  } by {
    marks_give_words(bytes, not is_flipped, result, original)
  }

  var words = [u64(0); word_count]
  for w in 0..word_count {
    words[w] = broadword.matches(bytes.load_le64(8 * w), not is_flipped)
  }

  words
}

inline fn expand_list(bytes: [u8], listed: Listed, _bit: ProofOnly<Bool>) -> Blocks? {
  require bytes.size == padding
  claim never panics
  claim every original: Words {
    if is_whole_list(bytes, original, _bit, listed) {
      result is some(found) and marks(found, original, _bit)
    }
  }

  var stored = [u8(0); plain_bytes]
  for k in 0..listed {
    // So far, there's a one just at each of the first k positions in the list.
    invariant marks_items(stored, bytes, k)

    position = try Position.of(bytes.load_le16(2 * k))
    stored[position / 8] |= u8(1) << (position % 8)
  }

  prove every original: Words {
    if is_whole_list(bytes, original, _bit, listed) { marks(stored, original, _bit) }
  } by {
    items_mark_words(stored, bytes, original, _bit, listed)
  }

  stored
}

inline fn unpack(bytes: [u8], planes: Planes, _bit: ProofOnly<Bool>) -> Blocks? {
  require bytes.size == padding
  claim never panics
  claim every original: Words {
    if has_planes(bytes, original, _bit, planes) {
      result is some(found) and marks(found, original, _bit)
    }
  }

  counts = unpack_counts(bytes, planes)
  var stored = [u8(0); plain_bytes], at = 0
  for b in 0..blocks {
    invariant every original: Words {
      if has_planes(bytes, original, _bit, planes) {
        at == widths_to(original, _bit, b) and has_blocks(stored, original, _bit, b)
      }
    }

    count = counts[b]
    prove every original: Words {
      if has_planes(bytes, original, _bit, planes) {
        is_next_block(bytes, planes, count, at, original, _bit, b)
      }
    } by {
      planes_give_block(bytes, original, _bit, planes, b)
    }

    if count > block.size or blocks * planes + at > size { return none }
    stored.store_le16(2 * b, try block.try_decode(read_code(bytes, planes, count, at)))
    at += block.number_width(count)
  }

  prove every original: Words {
    if has_planes(bytes, original, _bit, planes) { marks(stored, original, _bit) }
  } by {
    blocks_mark_words(stored, original, _bit)
  }

  stored
}
