// Turns a saved stretch back into its words. Unlike a query, this can't trust the bytes.

part of stretch

// A stretch's blocks, before they're flipped back.
type Blocks = [u8; plain_bytes]

// Undoes `write`, for the stretch at the front of some bytes. For any bytes that `write` wouldn't
// have written, it returns none or words that mean nothing, so write those again and compare.
pub simd fn expand(bytes: [u8], form: Form, length: Length) -> Words? {
  claim never panics

  // A short plain stretch has to be followed by zeros.
  own = bytes.first_items((length + 7) / 8)
  var padded = [u8(0); padding]
  padded[..own.size].copy_from(own)

  words = try expand_whole(padded, form)
  for position in length..size {
    if (words[position / 64] >> (position % 64)) & 1 == 1 { return none }
  }

  words
}

inline fn expand_whole(bytes: [u8], form: Form) -> Words? {
  require bytes.size == padding
  claim never panics

  if not form.is_coded() { return from_bytes(bytes, false) }
  stored = if form.is_listed() {
    try expand_list(bytes, try Listed.of(form.parts()))
  } else {
    try unpack(bytes, try Planes.of(form.parts()))
  }

  from_bytes(stored, form.is_flipped())
}

inline fn from_bytes(bytes: [u8], is_flipped: Bool) -> Words {
  require bytes.size >= plain_bytes
  claim never panics

  var words = [u64(0); word_count]
  for w in 0..word_count {
    words[w] = broadword.matches(bytes.load_le64(8 * w), not is_flipped)
  }

  words
}

inline fn expand_list(bytes: [u8], listed: Listed) -> Blocks? {
  require bytes.size == padding
  claim never panics

  var stored = [u8(0); plain_bytes]
  for k in 0..listed {
    position = try Position.of(bytes.load_le16(2 * k))
    stored[position / 8] |= u8(1) << (position % 8)
  }

  stored
}

inline fn unpack(bytes: [u8], planes: Planes) -> Blocks? {
  require bytes.size == padding
  claim never panics

  counts = unpack_counts(bytes, planes)
  var stored = [u8(0); plain_bytes], at = 0
  for b in 0..blocks {
    count = counts[b]
    if count > block.size or blocks * planes + at > size { return none }
    stored.store_le16(2 * b, try block.try_decode(read_code(bytes, planes, count, at)))
    at += block.number_width(count)
  }

  stored
}
