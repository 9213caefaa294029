// Lemmas about two frames whose bytes are alike.

part of frame

// What follows a frame makes no difference to it.
pub proof fn stays_intact(a: [u8], b: [u8]) {
  require is_intact(a), a.is_prefix_of(b), b.size <= 1 << 48
  claim is_intact(b) and length_in(b) == length_in(a) and size_in(b) == size_in(a)
  claim forms_in(b) == forms_in(a) and stretches_in(b) == stretches_in(a)
}

pub proof fn framed_one_way(a: [u8], b: [u8]) {
  require is_intact(a), is_intact(b), size_in(a) == size_in(b)
  require forms_in(a) == forms_in(b), stretches_in(a) == stretches_in(b)
  claim a[..length_in(a)] == b[..length_in(b)]

  spec end = length_in(a) - checksum_bytes
  loads_same(a, size_at, b, size_at)

  // The header, the forms and the stretches are the same, and so the checksum is too.
  prove a[..end] == b[..end]
}

// The checksum catches any change of one byte, except perhaps in the length, which moves it.
pub proof fn only_length_can_change(a: [u8], b: [u8], at: Int) {
  require is_intact(a), is_intact(b), 0 <= at < a.size, length_in(a) == a.size, a.size <= b.size
  require every i in 0..a.size { (a[i] != b[i]) == (i == at) }
  claim length_in(a) != length_in(b) and size_in(a) == size_in(b) and forms_in(a) == forms_in(b)
  claim stretches_in(a).is_prefix_of(stretches_in(b))
    or stretches_in(b).is_prefix_of(stretches_in(a))

  spec end = a.size - checksum_bytes
  loads_same(a, size_at, b, size_at)
  if length_in(a) == length_in(b) {
    if at < end { crc.crc32_shows_change(0, a[..end], at, b[at]) }
  }

  prove length_at <= at < size_at
}
